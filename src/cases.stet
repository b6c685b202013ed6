// One person's case, as they see it and as payroll does.
import calls
import server/backend { Now, Request, Staff, User }
import ./access
import ./account
import ./dates
import ./history { Kind }
import ./people { Access }
import ./reminders { Chasing }
import ./revisions { EntryRevision }
import ./standing { Standing }
import ./state { database, State }
import ./withdrawals

// There's no id to pass, so there's nobody else to ask about.
export query mine(user: User, db: State, now: Now) -> Standing {
  standing.of(access.own_file(db, user), dates.today(now))
}

pub data PayrollCase {
  name: Text,
  email: Text,
  access: Access,
  standing: Standing,
  chasing: Chasing,
  entry_revision: EntryRevision,
  take_back_withdraws: Set<Text>,  // the ids of the amounts whose take-back withdraws details
}

export query one(staff: Staff, request: Request, now: Now, employee_id: Text) -> PayrollCase {
  member =
    database.members().get(employee_id) else fail calls.not_found("There's no such employee.")
  database.read(request, db => {
    file = access.file_for_payroll(db, staff, employee_id)
    current = standing.of(file, dates.today(now))
    PayrollCase {
      name: account.name_of(db, employee_id),
      email: member.name,
      access: people.access_of(member),
      chasing: reminders.chasing(
        access.case_history(db, staff, employee_id, file.current),
        current,
      ),
      standing: current,
      entry_revision: revisions.for_entry(file),
      take_back_withdraws: withdrawals.take_back_withdraws(file),
    }
  })
}

pub data ShownEntry { at: Moment, author: Text, kind: Kind, text: Text, note: Text }

// Newest first.
export query history(staff: Staff, db: State, employee_id: Text) -> List<ShownEntry> {
  access.history(db, staff, employee_id).reversed().map(entry => ShownEntry {
    at: entry.at,
    author: account.name_of(db, entry.author_id),
    kind: entry.kind,
    text: entry.text,
    note: entry.note,
  })
}
