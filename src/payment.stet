// One returned contribution, and how far it has got since.
import calls
import time { Date }
import ../share/funds { Details, Identity }
import ../share/payments { Amount, Bounce, Contribution, Progress, Return, Sending, Terms }
import ../share/wording
import ./dates

// `amount` is how much was sent, which the first release didn't save.
pub data FailedResend { sending: Sending, bounce: Bounce, amount: Amount? = none }

pub data Payment {
  id: Text,
  original: Return,
  failed_resends: List<FailedResend> = [],  // oldest first
  progress: Progress = :returned,
}

pub fn Payment.is_outstanding(self) -> Bool { @progress.is_outstanding() }

pub fn Payment.contribution(self) -> Contribution { @original.terms.contribution() }

// Accepted money can come back once more. But that can't be before it was sent, or on a day or from
// details that it has already come back on or from. Earlier releases let money be resent to details
// that now count as bounced, and it may well come back from just those.
pub fn Payment.is_same_return(self, other: Return) -> Bool {
  if @contribution() != other.terms.contribution() { return false }
  :accepted(sending, _) = @progress else return @is_outstanding()

  day = other.bounce.returned_on
  day < sending.sent_on
    or @original.bounce.returned_on == day
    or @failed_resends.any(failed => failed.bounce.returned_on == day)
    or (other.paid_to != sending.details and @bounced_from(other.paid_to.identity()))
}

// Whether this payment has ever come back from these details, or from their numbers for a reason
// that no name can mend.
pub fn Payment.bounced_from(self, identity: Identity) -> Bool {
  @bars_numbers_of(identity) or @has_bounce((paid_to, _) => paid_to.identity() == identity)
}

pub fn Payment.bars_numbers_of(self, identity: Identity) -> Bool {
  @has_bounce((paid_to, bounce) => bounce.reason.bars_numbers(paid_to, identity))
}

pub fn Payment.has_bounce(self, is_match: pure fn(Details, Bounce) -> Bool) -> Bool {
  if @progress is :struck_out { return false }

  is_match(@original.paid_to, @original.bounce)
    or @failed_resends.any(failed => is_match(failed.sending.details, failed.bounce))
}

pub fn Payment.was_resent_to(self, identity: Identity) -> Bool {
  (@progress is :with_fund(sending) | :accepted(sending, _)
      and sending.details.identity() == identity)
    or @failed_resends.any(failed => failed.sending.details.identity() == identity)
}

// The details that it last came back from, and why.
pub fn Payment.last_return(self) -> Return {
  failed = @failed_resends.last() else return @original
  Return { terms: @original.terms, paid_to: failed.sending.details, bounce: failed.bounce }
}

// The resend that the fund has yet to answer.
fn Payment.open_sending(self) -> Sending {
  match @progress {
    :with_fund(sending) => sending
    :returned =>
      fail calls.invalid("That amount hasn't been resent, so the fund can't have answered.")
    :accepted(_, _) => fail calls.invalid("That amount has already been accepted.")
    :struck_out => fail calls.invalid("That amount has been struck out.")
  }
}

// The fund can only accept or return money from the day that it was resent, up to today.
pub fn Payment.check_answered_on(self, day: Date, today: Date, field: Str) {
  dates.check_between(day, @open_sending().sent_on, today, field)
}

pub fn Payment.accept(edit self, accepted_on: Date) {
  claim succeeds == (old @progress is :with_fund(_))
  claim if old @progress is :with_fund(sending) {
    self == Payment { ..old self, progress: :accepted(sending, accepted_on) }
  }

  @progress = :accepted(@open_sending(), accepted_on)
}

pub fn Payment.bounce(edit self, bounce: Bounce) {
  // The details that it was resent to count as bounced from then on.
  claim if old @progress is :with_fund(sending) {
    succeeds and @progress is :returned and @bounced_from(sending.details.identity())
  } else {
    fails
  }

  claim if old @progress is :with_fund(sending) {
    @failed_resends
      == old @failed_resends + [FailedResend { sending, bounce, amount: @original.terms.amount }]
  }

  claim @id == old @id and @original == old @original

  @failed_resends.push(FailedResend {
    sending: @open_sending(),
    bounce,
    amount: @original.terms.amount,
  })

  @progress = :returned
}

// The ids of the accepted amounts whose money has come back since. `payments` are one person's, in
// the order that they were recorded.
pub fn came_back_after_acceptance(payments: [Payment]) -> Set<Text> {
  claim every id: Text {
    result.has(id) == any i, payment in payments { payment.id == id and has_come_back(payments, i) }
  }

  // No contribution is left to be counted as accepted twice.
  claim every i, a in payments {
    every j, b in payments {
      if i < j
          and a.progress is :accepted(_, _)
          and b.progress is :accepted(_, _)
          and has_sum_and_payday_of(b, a.original.terms) {
        result.has(a.id)
      }
    }
  }

  var ids = Set<Text>(), recorded_later = Set<Contribution>()
  for at, payment in reverse payments {
    invariant every it: Contribution {
      recorded_later.has(it) == any i, later in payments {
        i >= at and later.progress is not :struck_out and later.contribution() == it
      }
    }

    invariant every id: Text {
      ids.has(id)
        == any i, done in payments { i >= at and done.id == id and has_come_back(payments, i) }
    }

    contribution = payment.contribution()
    if payment.progress is :accepted(_, _) and recorded_later.has(contribution) {
      ids.add(payment.id)
    }

    if payment.progress is not :struck_out { recorded_later.add(contribution) }
  }

  ids
}

spec fn has_come_back(payments: [Payment], at: Int) -> Bool {
  payments.get(at) is some(payment)
    and payment.progress is :accepted(_, _)
    and any i, later in payments {
      i > at
        and later.progress is not :struck_out
        and has_sum_and_payday_of(later, payment.original.terms)
    }
}

// This says what comparing contributions should mean, without doing so.
pub spec fn has_sum_and_payday_of(payment: Payment, terms: Terms) -> Bool {
  payment.original.terms.amount == terms.amount and payment.original.terms.payday == terms.payday
}

// ## Putting mistakes right

pub fn Payment.amend(edit self, terms: Terms) {
  claim succeeds
    == (old @progress is :returned
      or (old @progress is :with_fund(_) and terms.amount == old @original.terms.amount))

  // It can't change where the money went, or what came back from where.
  claim if succeeds {
    self == Payment { ..old self, original: Return { ..old @original, terms } }
  }

  if not @is_outstanding() {
    fail calls.invalid("That amount is no longer outstanding, so it can't be changed.")
  }

  if @progress is :with_fund(_) and terms.amount != @original.terms.amount {
    fail calls.invalid(
      "This can't change while it's with the fund. If it was mistyped, take back the resend first.",
      field: "amount",
    )
  }

  @original.terms = terms
}

// Undoes the last resend, acceptance or further return.
pub fn Payment.take_back(edit self) {
  claim succeeds
    == (old @progress is :with_fund(_) | :accepted(_, _)
      or (old @progress is :returned
        and old @failed_resends.last() is some(last)
        and (last.amount is none or last.amount == old @original.terms.amount)))

  // It can reopen a case, but never closes one.
  claim if succeeds { @is_outstanding() }

  @progress = match @progress {
    :accepted(sending, _) => :with_fund(sending)
    :with_fund(_) => :returned
    :returned => {
      failed = copy @failed_resends.last() else fail calls.invalid(nothing_to_take_back)
      if failed.amount is some(sent) and sent != @original.terms.amount {
        fail calls.invalid(
          "That resend was for {wording.dollars(sent)}, and the amount has changed since. Change it back first."
        )
      }

      _ = @failed_resends.pop()
      :with_fund(failed.sending)
    }
    :struck_out => fail calls.invalid(nothing_to_take_back)
  }
}

const nothing_to_take_back = "There's nothing to take back."

// Taking a step back leaves the payment exactly as it was before that step. Nothing calls this.
pub fn take_back_undoes_each_step(
  was: Payment,
  sending: Sending,
  on: Date,
  bounce: Bounce,
) -> Bool {
  claim succeeds and result

  returned = Payment { ..was, progress: :returned }
  sent = Payment { ..was, progress: :with_fund(sending) }
  var resent = copy sent, accepted = copy sent, bounced = copy sent
  accepted.accept(on)
  bounced.bounce(bounce)

  resent.take_back()
  accepted.take_back()
  bounced.take_back()
  resent == returned and accepted == sent and bounced == sent
}

pub fn Payment.strike_out(edit self) {
  claim succeeds == (old @progress is :returned and old @failed_resends.is_empty())
  claim if succeeds { self == Payment { ..old self, progress: :struck_out } }

  if @progress is :struck_out {
    fail calls.invalid("That amount has been struck out already.")
  }

  if @progress is not :returned or not @failed_resends.is_empty() {
    fail calls.invalid("That amount has been resent, so it can't be struck out.")
  }

  @progress = :struck_out
}
