// The chase list: one row for each person who has an amount outstanding.
import fields
import time { Date }
import unicode
import server/backend { Now, Staff }
import ../share/payments { Dollars, Move }
import ./access
import ./account
import ./dates
import ./employee_file { EmployeeFile }
import ./reminders { Chasing }
import ./standing { Standing }
import ./state { State, saved_file }

pub data ChaseRow {
  key id: Text,
  name: Text,
  move: Move,
  deadline: Date,
  outstanding: Dollars,
  overdue: Dollars,  // the part of `outstanding` whose deadline has passed
  payment_count: Int,
  reason: Text,
  chasing: Chasing,
}

pub ChaseRow is fields.Fields

pub data ChaseList { today: Date, rows: List<ChaseRow> }

export query list(staff: Staff, db: State, now: Now) -> ChaseList {
  // Each person with an amount outstanding is listed once, and nobody else is.
  claim if succeeds {
    every id: Text {
      result.rows.count(row => row.id == id)
        == if saved_file(db, id).current.is_open() { 1 } else { 0 }
    }
  }

  claim if succeeds {
    every row in result.rows { is_true_of(row, saved_file(db, row.id)) }
  }

  claim if succeeds {
    every i in 1..result.rows.size { result.rows[i - 1].deadline <= result.rows[i].deadline }
  }

  today = dates.today(now)
  var rows = List<ChaseRow>()
  files = access.all_files(db, staff)
  for at, (id, file) in files {
    invariant every person: Text {
      rows.count(row => row.id == person)
        == if saved_file(db, person).current.is_open() {
          files[..at].count(it => it.0 == person)
        } else {
          0
        }
    }

    invariant every row in rows { is_true_of(row, saved_file(db, row.id)) }

    current = standing.of(file, today)
    if current.move is none { continue }
    chasing = reminders.chasing(access.case_history(db, staff, id, file.current), current)
    rows.push(row(id, account.name_of(db, id), current, chasing))
  }

  ChaseList { today, rows: in_chase_order(rows) }
}

spec fn is_true_of(row: ChaseRow, file: EmployeeFile) -> Bool {
  standing.whose_move(file) == row.move
    and standing.earliest_deadline(file.current) == row.deadline
    and standing.outstanding(file.current) == row.outstanding
}

fn row(id: Str, name: Str, current: Standing, chasing: Chasing) -> ChaseRow {
  owed = current.payments
    .filter(payment => payment.progress.is_outstanding())
    .map(payment => payment.last_return.terms)
  ChaseRow {
    id,
    name,
    move: current.move else panic("the case is open"),
    deadline: current.deadline else panic("the case is open"),
    outstanding: current.outstanding,
    overdue: owed.filter(terms => terms.deadline < current.today).sum(terms => terms.amount),
    payment_count: owed.size,
    reason: current.last_return?.bounce.reason.label else panic("the case is open"),
    chasing,
  }
}

// People with the same deadline are listed by name.
pub fn in_chase_order(rows: [ChaseRow]) -> List<ChaseRow> {
  claim is_permutation(result, rows)
  claim every i in 1..result.size {
    result[i - 1].deadline.day_number() <= result[i].deadline.day_number()
  }

  rows.sorted_by(row => unicode.name_key(row.name)).sorted_by(row => row.deadline.day_number())
}
