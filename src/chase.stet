// The chase list: one row for each person who has an amount outstanding.
import fields
import time { Date }
import unicode
import server/backend { Now, Staff }
import ../share/payments { Dollars, Move }
import ./access
import ./account
import ./dates
import ./reminders { Chasing }
import ./standing { Standing }
import ./state { State }

pub data ChaseRow {
  key id: Text,
  name: Text,
  move: Move,
  deadline: Date,
  outstanding: Dollars,
  overdue: Dollars,  // the part of `outstanding` whose deadline has passed
  payment_count: Int,
  reason: Text,
  chasing: Chasing,
}

pub ChaseRow is fields.Fields

pub data ChaseList { today: Date, rows: List<ChaseRow> }

export query list(staff: Staff, db: State, now: Now) -> ChaseList {
  today = dates.today(now)
  var rows = List<ChaseRow>()
  for (id, file) in access.all_files(db, staff) {
    current = standing.of(file, today)
    if current.move is none { continue }
    chasing = reminders.chasing(access.history(db, staff, id), current)
    rows.push(row(id, account.name_of(db, id), current, chasing))
  }

  ChaseList { today, rows: in_chase_order(rows) }
}

fn row(id: Str, name: Str, current: Standing, chasing: Chasing) -> ChaseRow {
  owed = current.payments
    .filter(payment => payment.progress.is_outstanding())
    .map(payment => payment.last_return.terms)
  ChaseRow {
    id,
    name,
    move: current.move else panic("the case is open"),
    deadline: current.deadline else panic("the case is open"),
    outstanding: current.outstanding,
    overdue: owed.filter(terms => terms.deadline < current.today).sum(terms => terms.amount),
    payment_count: owed.size,
    reason: current.last_return?.bounce.reason.label else panic("the case is open"),
    chasing,
  }
}

// People with the same deadline are listed by name.
pub fn in_chase_order(rows: [ChaseRow]) -> List<ChaseRow> {
  claim is_permutation(result, rows)
  claim every i in 1..result.size {
    result[i - 1].deadline.day_number() <= result[i].deadline.day_number()
  }

  rows.sorted_by(row => unicode.name_key(row.name)).sorted_by(row => row.deadline.day_number())
}
