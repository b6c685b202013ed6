// The fields for a set of fund details, for a form that's sent with `form`.
import ../../share/funds { Details, Regulated, SelfManaged }
import ../../src/standing { Standing }
import ./layout { Field }

// These start with the case's latest details. An amount that's struck out may have been a
// colleague's, and so may the details that they were filled in with. So they're filled in afresh
// after a strike-out or a withdrawal, if that would give other details.
pub view CorrectionFields(current: Standing) {
  var filled_from = current
  live start = @filled_from.latest.details() else @filled_from.last_return?.paid_to

  task drop_what_has_gone {
    restart on current

    if @filled_from.revision.withdrawn != current.revision.withdrawn
        or @filled_from.payments.any(was => current.payments.all(now => now.id != was.id)) {
      @filled_from = current
    }
  }

  <DetailsFields start={@start} key={@start}/>
}

// Each field's name begins with `prefix`. They start as `start`, so that only what's wrong has to
// be retyped.
pub view DetailsFields(start: Details?, prefix: Literal = "") {
  // A field that's untouched follows its value, so a later `start` would change it unnoticed.
  var first = start
  var is_self_managed = start?.account is some(:self_managed(_))

  <fieldset class="row" aria-label="Kind of fund">
    <label>
      <input
        type="radio"
        name="{prefix}account"
        value="regulated"
        checked={not @is_self_managed}
        on.change={@is_self_managed = false}
      />
      "Industry or retail fund"
    </label>
    <label>
      <input
        type="radio"
        name="{prefix}account"
        value="self_managed"
        checked={@is_self_managed}
        on.change={@is_self_managed = true}
      />
      "Self-managed fund"
    </label>
  </fieldset>
  <div class="fields">
    <Field
      label="Fund name"
      name="{prefix}fund_name"
      value={@first?.fund_name else ""}
      required
      autocomplete="off"
    />
    <Field
      label="Name on account"
      name="{prefix}member_name"
      value={@first?.member_name else ""}
      hint="Exactly as the fund has it."
      autocomplete="off"
    />
    if @is_self_managed {
      <SelfManagedFields
        prefix={prefix}
        start={if @first?.account is some(:self_managed(fund)) { fund } else { none }}
      />
    } else {
      <RegulatedFields
        prefix={prefix}
        start={if @first?.account is some(:regulated(fund)) { fund } else { none }}
      />
    }
  </div>
}

view RegulatedFields(prefix: Literal, start: Regulated?) {
  <Field
    label="Fund identifier (USI)"
    name="{prefix}account.regulated.usi"
    value={start?.usi else ""}
    hint="It's on the fund's website."
    required
    autocomplete="off"
  />
  <Field
    label="Member number"
    name="{prefix}account.regulated.member_number"
    value={start?.member_number else ""}
    hint="It's on a statement, or in myGov."
    autocomplete="off"
  />
}

view SelfManagedFields(prefix: Literal, start: SelfManaged?) {
  <Field
    label="ABN"
    name="{prefix}account.self_managed.abn"
    value={start?.abn else ""}
    inputmode="numeric"
    required
    autocomplete="off"
  />
  <Field
    label="Electronic service address"
    name="{prefix}account.self_managed.esa"
    value={start?.esa else ""}
    autocomplete="off"
  />
  <Field
    label="BSB"
    name="{prefix}account.self_managed.bsb"
    value={start?.bsb else ""}
    inputmode="numeric"
    autocomplete="off"
  />
  <Field
    label="Account number"
    name="{prefix}account.self_managed.account_number"
    value={start?.account_number else ""}
    inputmode="numeric"
    autocomplete="off"
  />
}
