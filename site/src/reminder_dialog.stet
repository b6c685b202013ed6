// Logs a reminder that a clerk gave outside this app.
import time { Date }
import ../../src/history { Channel }
import ../../src/reminders
import ./form_dialog { Buttons, FormDialog }
import ./layout { Field }

pub view ReminderDialog(id: Text, today: Date, on.close) {
  <FormDialog title="Log a reminder" on.close={on.close()}>
    <form
      on.submit={
        // allow(unchecked-edit): it adds a reminder, and only suggests today's date.
        await Server.reminders.log(id, form)
        await on.close()
      }
    >
      <div class="fields">
        <label>
          "How"
          <select name="reminder.channel">
            for channel in Channel.all { <option value={channel.name}>{channel.label}</option> }
          </select>
        </label>
        <Field label="When" name="reminder.on" type="date" value={today} required/>
      </div>
      <div><label>"What was said (optional)" <textarea name="note"></textarea></label></div>
      <Buttons accept="Log it" on.cancel={on.close()}/>
    </form>
  </FormDialog>
}
