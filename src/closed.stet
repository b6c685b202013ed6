// The cases in which every returned amount has been accepted.
import fields
import time { Date }
import server/backend { Staff }
import ../share/payments { Dollars }
import ./access
import ./account
import ./employee_file { Case }
import ./state { State }

pub data ClosedCase {
  key id: Text,
  employee_id: Text,
  name: Text,
  closed_on: Date,
  paid_to: Text,  // where the last amount was accepted
  total: Dollars,
  payment_count: Int,
  late_count: Int,
}

pub ClosedCase is fields.Fields

export query list(staff: Staff, db: State) -> List<ClosedCase> {
  var closed = List<ClosedCase>()
  for (id, file) in access.all_files(db, staff) {
    for one in file.earlier + [file.current] {
      if summary(id, account.name_of(db, id), one) is some(row) { closed.push(row) }
    }
  }

  closed
}

data Acceptance { payment_id: Text, amount: Dollars, on: Date, is_late: Bool, paid_to: Text }

// A case whose every payment was struck out never really opened, and isn't listed.
fn summary(employee_id: Str, name: Str, one: Case) -> ClosedCase? {
  claim if result is not none { not one.is_open() }

  if one.is_open() { return none }
  accepted = acceptances(one)
  last = try accepted.max_by(it => it.on)
  ClosedCase {
    id: last.payment_id,
    employee_id,
    name,
    closed_on: last.on,
    paid_to: last.paid_to,
    total: accepted.sum(it => it.amount),
    payment_count: accepted.size,
    late_count: accepted.count(it => it.is_late),
  }
}

fn acceptances(one: Case) -> List<Acceptance> {
  one.payments.filter_map(payment => {
    :accepted(sending, on) = payment.progress else return none
    terms = payment.original.terms
    Acceptance {
      payment_id: payment.id,
      amount: terms.amount,
      on,
      is_late: on > terms.deadline,
      paid_to: sending.details.summary(),
    }
  })
}
