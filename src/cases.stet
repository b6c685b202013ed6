// One person's case, as they see it and as payroll does.
import server/backend { Now, Staff, User }
import ./access
import ./account
import ./dates
import ./history { Kind }
import ./standing { Standing }
import ./state { State }

// There's no id to pass, so there's nobody else to ask about.
export query mine(user: User, db: State, now: Now) -> Standing {
  standing.of(access.own_file(db, user), dates.today(now))
}

export query one(staff: Staff, db: State, now: Now, employee_id: Text) -> Standing {
  standing.of(access.file_for_payroll(db, staff, employee_id), dates.today(now))
}

pub data ShownEntry { at: Moment, author: Text, kind: Kind, text: Text, note: Text }

// Newest first.
export query history(staff: Staff, db: State, employee_id: Text) -> List<ShownEntry> {
  access.history(db, staff, employee_id).reversed().map(entry => ShownEntry {
    at: entry.at,
    author: account.name_of(db, entry.author_id),
    kind: entry.kind,
    text: entry.text,
    note: entry.note,
  })
}
