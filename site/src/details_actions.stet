// What a clerk can do about the fund details in an open case.
import calls { Seen }
import ../../src/corrections
import ../../src/revisions { DetailsRevision, EntryRevision }
import ../../src/standing { Standing }
import ./details_fields { CorrectionFields }
import ./details_watch { details_watch }
import ./form_dialog { Buttons, FormDialog }
import ./layout { Field }

type Form = enter | turn_down

pub view DetailsActions(
  id: Text,
  current: Standing,
  entry_revision: EntryRevision,
  watch: details_watch,
) {
  // These are here, and not in the dialogs, so that they notice a change from before those opened.
  live entering = calls.deciding_on(entry_revision)
  live turning_down = calls.deciding_on(current.revision)
  var form_open: Form? = none

  if current.move is some(move) {
    <div class="row end">
      if move is :payroll {
        <button class="small" on.click={@form_open = :turn_down}>"Turn down details"</button>
      }
      <button class="small" on.click={@form_open = :enter}>"Enter their details"</button>
    </div>
  }
  match @form_open {
    some(:enter) => <DetailsDialog
      id={id}
      current={current}
      seen={@entering.seen}
      watch={watch}
      on.close={@form_open = none}
    />
    some(:turn_down) => <TurnDownDialog
      id={id}
      current={current}
      seen={@turning_down.seen}
      watch={watch}
      on.close={@form_open = none}
    />
    none => {}
  }
}

view DetailsDialog(
  id: Text,
  current: Standing,
  seen: Seen<EntryRevision>,
  watch: details_watch,
  on.close,
) {
  <FormDialog title="Enter their details" on.close={on.close()}>
    <p class="muted">
      "These replace any that were given before. The employee is emailed to say that you've entered them."
    </p>
    <form
      data-never-store=""
      on.submit={
        await Server.corrections.enter(id, seen, form)
        watch.note_entry(current)
        await on.close()
      }
    >
      <CorrectionFields current={current}/>
      <Buttons accept="Save details" on.cancel={on.close()}/>
    </form>
  </FormDialog>
}

view TurnDownDialog(
  id: Text,
  current: Standing,
  seen: Seen<DetailsRevision>,
  watch: details_watch,
  on.close,
) {
  <FormDialog title="Turn down these details" on.close={on.close()}>
    <p class="muted">"Nothing can be marked as resent until new details are given."</p>
    <form
      on.submit={
        await Server.corrections.turn_down(id, seen, form)
        watch.note_removal(current)
        await on.close()
      }
    >
      <Field
        label="What's wrong with them"
        name="objection"
        hint="The employee sees this when they sign in."
        required
        autocomplete="off"
      />
      <Buttons accept="Ask for others" on.cancel={on.close()}/>
    </form>
  </FormDialog>
}
