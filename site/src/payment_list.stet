// Returned amounts, each with how far it has got.
import icons { Icon }
import time { Date }
import ../../share/wording
import ../../src/standing { ShownPayment, Standing }
import ./parts { Deadline }

// `actions` draws what goes at the end of a row.
pub view PaymentList(payments: List<ShownPayment>, current: Standing, actions: view(ShownPayment)) {
  <ul class="payments">
    for payment in payments {
      terms = payment.last_return.terms
      is_back = current.back_after_acceptance.has(payment.id)
      <li>
        <div class="two-lines">
          <b class="amount">{wording.dollars(terms.amount)}</b>
          <small>"Payday {wording.day(terms.payday)}"</small>
        </div>
        <Track steps={steps(payment, has_details: current.move == :payroll, is_back: is_back)}/>
        <div class="deadline">
          if is_back {
            <span>{wording.day(terms.deadline)}</span>
          } else if payment.progress is :accepted(_, accepted_on) {
            <Arrival deadline={terms.deadline} accepted_on={accepted_on}/>
          } else {
            <Deadline deadline={terms.deadline} today={current.today}/>
          }
        </div>
        <div class="actions">actions(payment)</div>

        // The details on the screen may not be where this money went.
        if payment.progress is :with_fund(sending) | :accepted(sending, _)
            and sending.details != current.latest.details() {
          <small class="sent-to muted">
            "Sent to earlier details: {sending.details.summary()}"
          </small>
        }
      </li>
    }
  </ul>
}

view Arrival(deadline: Date, accepted_on: Date) {
  live days_late = time.days_between(deadline, accepted_on)

  <div class="two-lines">
    <span>{wording.day(deadline)}</span>
    <small>
      if @days_late > 0 {
        "Accepted {@days_late.with_noun("day", "days")} late"
      } else {
        "Accepted in time"
      }
    </small>
  </div>
}

data Step { key label: Text, is_done: Bool, day: Date? = none }

fn steps(payment: ShownPayment, has_details: Bool = false, is_back: Bool = false) -> List<Step> {
  (sent_on, accepted_on): (Date?, Date?) = match payment.progress {
    :returned | :struck_out => (none, none)
    :with_fund(sending) => (sending.sent_on, none)
    :accepted(sending, day) => (sending.sent_on, day)
  }

  times = if payment.times_returned > 1 { " ×{payment.times_returned}" } else { "" }
  [
    Step { label: "Came back{times}", is_done: true, day: payment.last_return.bounce.returned_on },
    Step { label: "Corrected", is_done: has_details or sent_on is not none },
    Step { label: "Resent", is_done: sent_on is not none, day: sent_on },
    if is_back {
      Step { label: wording.back_after_acceptance, is_done: true }
    } else {
      Step { label: "Accepted", is_done: accepted_on is not none, day: accepted_on }
    },
  ]
}

view Track(steps: List<Step>) {
  live next = steps.find_where(step => not step.is_done)

  <ol class="track">
    for i, step in steps {
      <li class.done={step.is_done} aria-current={if @next == i { "step" }}>
        <span class="dot">
          if step.is_done { <Icon name={icons.check}/> }
        </span>
        <span>{step.label}</span>
        if step.day is some(day) { <small>{wording.short_day(day)}</small> }
        if not step.is_done { <span class="sr-only">"not yet"</span> }
      </li>
    }
  </ol>
}
