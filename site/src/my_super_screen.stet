// An employee's own returned super, and the form in which they correct their details.
import calls
import icons { Icon }
import widgets/toasts
import ../../share/wording
import ../../src/cases
import ../../src/corrections
import ../../src/standing { Standing }
import ./details_cards { DetailsCards }
import ./details_fields { CorrectionFields }
import ./layout { Shell }
import ./parts { Banner }
import ./payment_list { PaymentList }

view MySuperScreen() at "/my-super" in Shell {
  live mine = await Server.cases.mine()

  <title>"Your returned super"</title>
  <main class="flow reading">
    <h1>"Your returned super"</h1>
    if @mine.payments.is_empty() {
      <div class="empty">
        <Icon name={icons.circle_check_big}/>
        <h2>"Nothing to fix"</h2>
        <p>"If your fund ever sends a payment back, you'll see it here."</p>
      </div>
    } else {
      <Headline mine={@mine}/>
      <section>
        <h2>"Your fund details"</h2>
        <div class="correcting">
          <DetailsCards current={@mine}/>
          if @mine.move is some(move) { <Correcting mine={@mine} is_needed={move is :employee}/> }
        </div>
      </section>
      <section aria-label="Payments">
        <h2>"Payments and their deadlines"</h2>
        <PaymentList payments={@mine.payments} current={@mine}/>
      </section>
    }
    if not @mine.earlier_payments.is_empty() {
      <section aria-label="Earlier payments">
        <h2>"Earlier payments"</h2>
        <PaymentList payments={@mine.earlier_payments} current={@mine}/>
      </section>
    }
  </main>
}

view Headline(mine: Standing) {
  live owed = wording.dollars(mine.outstanding)

  match mine.move {
    some(:employee) => <Banner
      move={:employee}
      title="Your move: payroll needs your correct fund details"
    >
      <p>
        "{@owed} of your super hasn't reached your fund. It's still yours, and payroll will send what came back once you've corrected the details below."
      </p>
    </Banner>
    some(:payroll) => <Banner move={:payroll} title="Payroll's move: they have your new details">
      <p>"There's nothing for you to do. {@owed} has yet to reach your fund."</p>
    </Banner>
    some(:fund) => <Banner move={:fund} title="Your fund's move: the money has been sent again">
      <p>"There's nothing for you to do. {@owed} is waiting for your fund to accept it."</p>
    </Banner>
    none => <Banner move={none} title="All done: your fund has accepted every payment">
      <p>"Nothing is outstanding."</p>
    </Banner>
  }
}

// The form is open while details are needed, and otherwise behind a button.
view Correcting(mine: Standing, is_needed: Bool) {
  live decision = calls.deciding_on(mine.revision)
  var is_changing = false

  if is_needed or @is_changing {
    // This may be a shared computer at work, so bank details mustn't be left on it.
    <form
      class="card"
      aria-label="Correct your details"
      data-never-store=""
      on.submit={
        await Server.corrections.give(@decision.seen, form)
        @is_changing = false
        toasts.show("Payroll has your new details.", kind: :success)
      }
    >
      <h3>"Correct your details"</h3>
      <p class="muted">
        "Check each of these against your fund's app or latest statement, and change what's wrong."
      </p>
      <CorrectionFields current={mine}/>
      <footer>
        if not is_needed {
          <button type="button" on.click={@is_changing = false}>"Cancel"</button>
        }
        <button class="primary">"Send to payroll"</button>
      </footer>
    </form>
  } else {
    <div><button on.click={@is_changing = true}>"Change my details"</button></div>
  }
}
