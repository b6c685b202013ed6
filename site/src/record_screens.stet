// Recording a return takes two screens: whose it was, and then what came back.
import router
import text_search
import widgets/combobox
import ../../share/funds { Details }
import ../../src/cases
import ../../src/people { Person }
import ../../src/returns
import ../../src/standing { Standing }
import ./details_fields { DetailsFields }
import ./layout { Field, Shell }
import ./resend_dialogs { BounceFields }

view WhoseReturnScreen() at "/cases/new" in Shell {
  live everyone = await Server.people.list()
  var typed = ""
  live options =
    @everyone.map(option_for).filter(option => text_search.contains(option.label, @typed))

  <title>"Record a return"</title>
  <main class="flow reading narrower">
    <h1>"Whose payment came back?"</h1>
    <form class="card" on.submit={go_on(form)}>
      <h2>"Someone who's here already"</h2>
      <div>
        <label>
          "Employee"
          <combobox.SearchableSelect
            name="employee_id"
            options={@options}
            on.search={@typed = value}
            no_options="Nobody matches. Add them below."
            placeholder="Type a name or an email address"
            required
          />
        </label>
      </div>
      <footer><button class="primary">"Continue"</button></footer>
    </form>
    <form
      class="card"
      on.submit={
        id = await Server.people.invite(form)
        go_on(id)
      }
    >
      <hgroup>
        <h2>"Someone new"</h2>
        <p>
          "They're emailed a link to choose a password. Check the address, since whoever gets it can see their case."
        </p>
      </hgroup>
      <div class="fields">
        <Field label="Their name" name="name" required autocomplete="off"/>
        <Field label="Their email" name="email" type="email" required autocomplete="off"/>
      </div>
      <input type="hidden" name="role" value="employee"/>
      <footer><button>"Invite and continue"</button></footer>
    </form>
  </main>
}

// Two people may share a name, so the label has the address too.
fn option_for(person: Person) -> combobox.Option {
  combobox.Option { value: person.id, label: "{person.name} ({person.email})" }
}

fn go_on(employee_id: Text) { router.push("/cases/{employee_id}/return") }

view RecordScreen(id: Text) at "/cases/{id}/return" in Shell {
  live found = await Server.cases.one(id)

  <title>"Record a return for {@found.name}"</title>
  <main class="flow reading narrower">
    <hgroup><h1>"Record a return for {@found.name}"</h1><p>{@found.email}</p></hgroup>
    <form
      data-never-store=""
      on.submit={
        // allow(unchecked-edit): it adds a return, and replaces nothing.
        await Server.returns.record(id, form)
        router.replace("/cases/{id}")
      }
    >
      <div class="card stack">
        <h2>"The contribution"</h2>
        <div class="fields three">
          <Field
            label="Amount ($)"
            name="terms.amount"
            inputmode="decimal"
            required
            autocomplete="off"
            autofocus
          />
          <Field label="Payday" name="terms.payday" type="date" required/>
          <Field
            label="Deadline"
            name="terms.deadline"
            type="date"
            hint="For the fund to receive it."
            required
          />
        </div>
      </div>
      <div class="card stack">
        <h2>"The return"</h2><BounceFields today={@found.standing.today}/>
      </div>
      <PaidTo known={known_details(@found.standing)}/>
      <footer>
        <button type="button" on.click={router.return_to("/cases/{id}")}>"Cancel"</button>
        <button class="primary">"Record the return"</button>
      </footer>
    </form>
  </main>
}

data Known { label: Text, details: Details }

// Nothing is filled in until the clerk chooses, since a wrong default would bar good details.
view PaidTo(known: List<Known>) {
  var chosen: Details? = none

  <div class="card stack">
    <hgroup>
      <h2>"Where it was paid"</h2>
      <p>"Copy the details that bounced, mistakes and all. Nobody can use them again."</p>
    </hgroup>
    if not known.is_empty() {
      <div class="row">
        <span class="muted">"Fill in from:"</span>
        for i, it in known key i {
          <button type="button" class="small" on.click={@chosen = it.details}>{it.label}</button>
        }
      </div>
    }
    <DetailsFields prefix="paid_to." start={@chosen} key={@chosen}/>
  </div>
}

fn known_details(current: Standing) -> List<Known> {
  var known = List<Known>()
  if current.last_return is some(returned) {
    known.push(Known { label: "The details that last came back", details: returned.paid_to })
  }

  if current.latest is :given(correction) and correction.details != current.last_return?.paid_to {
    known.push(Known { label: "The corrected details", details: correction.details })
  }

  known
}
