// The details that a payment came back from, beside those that have been given since.
import icons { Icon }
import widgets/toasts
import ../../share/funds { Details, Line }
import ../../share/latest_details { ShownCorrection }
import ../../share/payments { Return }
import ../../share/wording
import ../../src/standing { Standing }

pub view DetailsCards(current: Standing, is_for_payroll: Bool = false) {
  <div class="details-cards">
    if current.last_return is some(returned) { <BouncedCard returned={returned}/> }

    if current.latest is :turned_down(objection) {
      <article class="card stack">
        <header class="row">
          <h3>"The last correction"</h3><span class="badge danger end">"Turned down"</span>
        </header>
        <p>"Payroll said: “{objection}”"</p>
      </article>
    }

    // If they're the ones that came back, the first card has them already.
    if current.latest is :given(correction) and correction.details != current.last_return?.paid_to {
      <CorrectionCard
        correction={correction}
        bounced={current.last_return?.paid_to}
        is_for_payroll={is_for_payroll}
      />
    }
  </div>
}

view BouncedCard(returned: Return) {
  <article class="card stack" aria-label="Details that came back">
    <header class="row">
      <h3>"Came back from"</h3><span class="badge danger end">"Can't be used"</span>
    </header>
    <DetailsList details={returned.paid_to}/>
    <p class="muted">
      "{returned.bounce.reason.label}, on {wording.day(returned.bounce.returned_on)}."
      if not returned.bounce.message.is_blank() {
        " The fund said: “{returned.bounce.message.trim()}”"
      }
    </p>
  </article>
}

view CorrectionCard(correction: ShownCorrection, bounced: Details?, is_for_payroll: Bool) {
  live giver = if is_for_payroll { "the employee" } else { "you" }
  live can_copy = is_for_payroll and correction.proof is not :bounced

  <article class="card stack" aria-label="Corrected details">
    <header class="row">
      <h3>"Corrected to"</h3>
      <span class="badge {correction.proof.tone} end">{correction.proof.label}</span>
    </header>
    <DetailsList details={correction.details} compared_with={bounced} can_copy={@can_copy}/>
    <p class="muted">
      if correction.carried_from is some(accepted_on) {
        "{wording.carried_over(accepted_on)}."
      } else {
        if correction.is_from_payroll { "Entered by payroll" } else { "Given by {@giver}" }
        " on {wording.day(correction.given_on)}."
      }
    </p>
  </article>
}

// What differs from `compared_with` is highlighted.
pub view DetailsList(details: Details, compared_with: Details? = none, can_copy: Bool = false) {
  <dl class="details">
    for line in details.lines() {
      <div>
        <dt>{line.label}</dt>
        <dd>
          if line.value.is_blank() {
            <span class="muted">"Not given"</span>
          } else if compared_with is some(other) and not other.lines().has(line) {
            <mark>{line.value}</mark>
          } else {
            <span>{line.value}</span>
          }
          if can_copy { <CopyButton line={line}/> }
        </dd>
      </div>
    }
  </dl>
}

// Retyping a number into the clearing house is one more chance to get it wrong.
view CopyButton(line: Line) {
  <button
    type="button"
    class="ghost icon small"
    aria-label="Copy {line.label}"
    on.click={
      if await Clipboard.write(line.value.trim()) {
        toasts.show("Copied {line.value.trim()}")
      } else {
        toasts.show("Your browser wouldn't copy it.", kind: :error)
      }
    }
  >
    <Icon name={icons.clipboard_copy}/>
  </button>
}
