// Chasing an employee for their details, and payroll's own notes.
import calls
import time { Date }
import server/backend { After, Staff, Tx }
import server/members
import server/password_reset
import ../share/payments { Note }
import ../share/wording
import ./access
import ./account_mail
import ./dates
import ./filing
import ./history { Entry, Reminder }
import ./notices
import ./standing { Standing }
import ./state { database, State }

// The current case's reminders since details were last given.
pub data Chasing { count: Int, last_on: Date?, is_due: Bool }

const days_between_reminders = 3

// `entries` are the current case's, oldest first.
pub fn chasing(entries: [Entry], current: Standing) -> Chasing {
  days = unanswered(entries).map(reminder => reminder.on)
  is_recent = days.any(day => time.days_between(day, current.today) < days_between_reminders)
  Chasing {
    count: days.size,
    last_on: days.max(),
    is_due: current.move == :employee and not is_recent,
  }
}

fn unanswered(entries: [Entry]) -> List<Reminder> {
  answered = entries.find_last_where(entry => entry.kind is :corrected) else 0
  entries[answered..].filter_map(entry => if entry.kind is :reminded(reminder) {
    reminder
  } else {
    none
  })
}

// For a reminder that the clerk gave outside this app.
export mutation log(
  staff: Staff,
  edit db: State,
  edit tx: Tx,
  employee_id: Text,
  reminder: Reminder,
  note: Note,
) {
  current = awaiting_details(db, staff, tx, employee_id)
  opened_on = access.file_for_payroll(db, staff, employee_id).current.opened_on()
    else panic("the case is open")
  dates.check_between(reminder.on, opened_on, current.today, "reminder.on")
  text = "Reminded {reminder.channel.phrase} on {wording.day(reminder.on)}."
  filing.add_entry(edit db, edit tx, employee_id, :reminded(reminder), text, note)
}

// Checking the mail settings needs a port, which a transaction can't use, so that comes first.
export mutation email(_: Staff, employee_id: Text) -> After<EmailedReminder, ()> {
  account_mail.check_can_send()
  After(EmailedReminder { employee_id })
}

data EmailedReminder { employee_id: Text }

EmailedReminder is backend.Change {
  fn save(self, staff: Staff, edit db: State, edit tx: Tx) {
    current = awaiting_details(db, staff, tx, @employee_id)
    reminder = Reminder { channel: :email, on: current.today }

    // This limit is for the person, so it goes by their whole history.
    if unanswered(access.history(db, staff, @employee_id)).has(reminder) {
      fail calls.invalid("They've already been emailed today.")
    }

    member = tx.members.get(@employee_id) else fail calls.not_found()
    if member.disabled {
      fail calls.invalid(
        "Their account is disabled, so they couldn't sign in. Reach them another way."
      )
    }

    // A reminder is no use to someone whose invitation has been lost or has expired.
    if member.invited and member.role < staff.role {
      _ = password_reset.invite(edit tx, member.name, members.as_staff(staff), database)
    }

    notices.remind(
      edit tx,
      @employee_id,
      current.deadline else panic("the case is open"),
      current.today,
    )
    filing.add_entry(
      edit db,
      edit tx,
      @employee_id,
      :reminded(reminder),
      "Emailed a reminder to {member.name}.",
      "",
    )
  }
}

fn awaiting_details(db: State, staff: Staff, tx: Tx, employee_id: Str) -> Standing {
  current = standing.of(access.file_for_payroll(db, staff, employee_id), dates.today(tx.now))
  if current.move != :employee {
    fail calls.invalid("It's no longer their move, so there's nothing to remind them of.")
  }

  current
}

export mutation add_note(staff: Staff, edit db: State, edit tx: Tx, employee_id: Text, note: Note) {
  if access.history(db, staff, employee_id).is_empty() {
    fail calls.not_found("They have no case to add a note to.")
  }

  if note.is_blank() { fail calls.invalid("Write a note first.", field: "note") }
  filing.add_entry(edit db, edit tx, employee_id, :noted, "Added a note.", note)
}
