// The cases in which every returned amount has been accepted.
import fields
import time { Date }
import server/backend { Staff }
import ../share/payments { Dollars }
import ./access
import ./account
import ./employee_file { Case }
import ./payment { Payment }
import ./state { State }

pub data ClosedCase {
  key id: Text,
  employee_id: Text,
  name: Text,
  closed_on: Date,
  paid_to: Text,  // where the last amount that counts was accepted
  total: Dollars,
  payment_count: Int,
  late_count: Int,
}

pub ClosedCase is fields.Fields

export query list(staff: Staff, db: State) -> List<ClosedCase> {
  var closed = List<ClosedCase>()
  for (id, file) in access.all_files(db, staff) {
    came_back = file.back_after_acceptance()
    for one in file.earlier + [file.current] {
      if summary(id, account.name_of(db, id), one, came_back) is some(row) { closed.push(row) }
    }
  }

  closed
}

data Acceptance { payment_id: Text, amount: Dollars, on: Date, is_late: Bool, paid_to: Text }

// A case isn't listed if every payment was struck out, or has come back since it was accepted.
fn summary(employee_id: Str, name: Str, one: Case, came_back: Set<Text>) -> ClosedCase? {
  spec held =
    one.payments.filter(it => not came_back.has(it.id)).filter(it => it.progress is :accepted(_, _))
  claim (result is not none) == (not one.is_open() and held.size > 0)
  claim if result is some(row) {
    row.payment_count == held.size
      and row.total.units == held.sum(it => it.original.terms.amount.units)
  }

  if one.is_open() { return none }
  accepted = acceptances(one.payments.filter(it => not came_back.has(it.id)))
  last = try accepted.max_by(it => it.on)
  ClosedCase {
    id: last.payment_id,
    employee_id,
    name,
    closed_on: try acceptances(one.payments).map(it => it.on).max(),
    paid_to: last.paid_to,
    total: accepted.sum(it => it.amount),
    payment_count: accepted.size,
    late_count: accepted.count(it => it.is_late),
  }
}

fn acceptances(payments: [Payment]) -> List<Acceptance> {
  spec accepted = payments.filter(it => it.progress is :accepted(_, _))
  claim result.size == accepted.size
  claim result.sum(it => it.amount.units) == accepted.sum(it => it.original.terms.amount.units)

  payments.filter_map(payment => {
    :accepted(sending, on) = payment.progress else return none
    terms = payment.original.terms
    Acceptance {
      payment_id: payment.id,
      amount: terms.amount,
      on,
      is_late: on > terms.deadline,
      paid_to: sending.details.summary(),
    }
  })
}
