// What a clerk records while they're chasing someone for details.
import calls
import time { Date }
import ../../src/corrections
import ../../src/history { Channel }
import ../../src/reminders
import ../../src/standing { Standing }
import ./details_fields { DetailsFields }
import ./form_dialog { Buttons, FormDialog }
import ./layout { Field }

pub view ReminderDialog(id: Text, today: Date, on.close) {
  <FormDialog title="Log a reminder" on.close={on.close()}>
    <form
      on.submit={
        // allow(unchecked-edit): it adds a reminder, and only suggests today's date.
        await Server.reminders.log(id, form)
        await on.close()
      }
    >
      <div class="fields">
        <label>
          "How"
          <select name="reminder.channel">
            for channel in Channel.all { <option value={channel.name}>{channel.label}</option> }
          </select>
        </label>
        <Field label="When" name="reminder.on" type="date" value={today} required/>
      </div>
      <div><label>"What was said (optional)" <textarea name="note"></textarea></label></div>
      <Buttons accept="Log it" on.cancel={on.close()}/>
    </form>
  </FormDialog>
}

pub view DetailsDialog(id: Text, current: Standing, on.close) {
  live decision = calls.deciding_on(current.correction_count)

  <FormDialog title="Enter their details" on.close={on.close()}>
    <p class="muted">
      "These replace any that were given before. The employee is emailed to say that you've entered them."
    </p>
    <form
      data-never-store=""
      on.submit={
        await Server.corrections.enter(id, @decision.seen, form)
        await on.close()
      }
    >
      <DetailsFields start={current.correction?.details else current.last_return?.paid_to}/>
      <Buttons accept="Save details" on.cancel={on.close()}/>
    </form>
  </FormDialog>
}

pub view TurnDownDialog(id: Text, current: Standing, on.close) {
  live decision = calls.deciding_on(current.correction_count)

  <FormDialog title="Turn down these details" on.close={on.close()}>
    <p class="muted">"Nothing can be marked as resent until new details are given."</p>
    <form
      on.submit={
        await Server.corrections.turn_down(id, @decision.seen, form)
        await on.close()
      }
    >
      <Field
        label="What's wrong with them"
        name="objection"
        hint="The employee sees this when they sign in."
        required
        autocomplete="off"
      />
      <Buttons accept="Ask for others" on.cancel={on.close()}/>
    </form>
  </FormDialog>
}
