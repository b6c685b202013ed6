// What each of one person's lines does to their file. Nothing here is saved.
import calls { CallError }
import time { Date }
import ../share/funds { Details, Identity }
import ../share/payments { Bounce, Contribution, Return, Terms }
import ../share/report { Column }
import ../share/spelling { name_key }
import ./dates
import ./employee_file { EmployeeFile }
import ./former_reading
import ./import_proof
import ./payment { Payment }
import ./report_line { Answer, Line }
import ./returns
import ./state { UserName }

pub table Outcome  | label: Str         | tone: Literal | is_saved: Bool {
  problem          | "Problem"          | "danger"      | false
  new_return       | "New return"       | "warning"     | true
  came_back_again  | "Came back again"  | "hue-1"       | true
  accepted         | "Accepted"         | "success"     | true
  already_recorded | "Already recorded" | "muted"       | false
  not_being_chased | "Not being chased" | "muted"       | false
}

// A line that an import has applied, and the amount that it was applied to.
pub data Applied { answer: Answer, payment_id: Text }

// A payment is given by its position in the current case.
pub type Step = record(Return) | accept(Size, Date) | bounce(Size, Bounce)

pub type Decision = already_recorded | not_being_chased | change(Step)

pub table Decision.outcome(self) -> Outcome {
  :already_recorded      => :already_recorded
  :not_being_chased      => :not_being_chased
  :change(:record(_))    => :new_return
  :change(:accept(_, _)) => :accepted
  :change(:bounce(_, _)) => :came_back_again
}

// The first outcome that fits. It fails with the reason if the line is a problem.
pub fn decide(file: EmployeeFile, applied: [Applied], line: Line) -> Decision {
  // No line is applied twice, whatever has happened to the file since.
  claim if succeeds and result is :change(_) {
    every earlier in applied { not says_the_same(earlier.answer, line.answer) }
  }

  claim if succeeds and result is :change(step) { does_as_it_says(file, step, line) }

  // An acceptance of money that's still owed isn't passed over.
  claim if succeeds and result is :not_being_chased {
    line.answer.is_accepted and every payment in file.current.payments {
      not (payment.is_outstanding() and has_sum_and_payday(payment.original.terms, line.answer))
    }
  }

  answer = line.answer
  if applied.first_where(it => it.answer.is_same(answer)) is some(earlier) {
    check_still_stands(file, earlier)
    return :already_recorded
  }

  if is_recorded(file, answer) { return :already_recorded }

  payments = file.current.payments
  if payments.find_where(payment => is_waiting_for(payment, answer)) is some(at) {
    return :change(
      if answer.is_accepted { :accept(at, answer.on) } else { :bounce(at, line.bounce()) }
    )
  }

  if not answer.is_accepted {
    deadline = line.deadline else fail report_line.bad_date(:deadline)
    terms = Terms { amount: answer.amount, payday: answer.payday, deadline }
    return :change(:record(Return { terms, paid_to: answer.details, bounce: line.bounce() }))
  }

  owed = payments.first_where(
    it => it.is_outstanding() and it.contribution() == answer.contribution()
  ) else return :not_being_chased
  fail calls.invalid(
    if owed.progress is :with_fund(sending) {
      "That amount was resent to other details: {sending.details.summary()}."
    } else {
      "That amount isn't marked as resent, so the fund can't have accepted it."
    }
  )
}

fn is_waiting_for(payment: Payment, answer: Answer) -> Bool {
  payment.contribution() == answer.contribution()
    and payment.progress is :with_fund(sending)
    and sending.details.identity() == answer.details.identity()
}

pub fn is_recorded(file: EmployeeFile, answer: Answer) -> Bool {
  contribution = answer.contribution()
  file.has_payment(it => it.contribution() == contribution and has_had(it, answer, on: none))
}

// Whether it has had this result at these details, on the given day or with none on any.
fn has_had(payment: Payment, answer: Answer, on: Date?) -> Bool {
  if answer.is_accepted {
    payment.progress is :accepted(sending, day) and fits(answer, on, sending.details, day)
  } else {
    payment.has_bounce((paid_to, bounce) => fits(answer, on, paid_to, bounce.returned_on))
  }
}

fn fits(answer: Answer, on: Date?, details: Details, day: Date) -> Bool {
  (on is none or on == day) and details.identity() == answer.details.identity()
}

pub fn check_still_stands(file: EmployeeFile, earlier: Applied) {
  Applied { answer, payment_id } = earlier
  if not file.has_payment(payment => payment.id == payment_id) {
    fail calls.invalid(
      "This line was imported before, for someone whose address has changed since."
    )
  }

  stands = file.has_payment(it => {
    it.id == payment_id
      and it.contribution() == answer.contribution()
      and has_had(it, answer, on: answer.on)
  })

  if not stands {
    fail calls.invalid(
      "This line was imported before, and has since been struck out, taken back or changed. If it's right, enter it by hand."
    )
  }
}

// Takes a step with the checks that a clerk's own would get. `new_id` is for a new return.
pub fn take_step(edit file: EmployeeFile, step: Step, new_id: Str, today: Date) {
  claim if fails { file == old file }
  claim if succeeds { import_proof.takes_one(old file, file, step, new_id, today) }

  match step {
    :record(returned) => {
      returns.check(file, returned, today)
      file.record(new_id, returned, today)
    }
    :accept(at, on) => {
      file.current.payments[at].check_answered_on(on, today, "date")
      file.current.payments[at].accept(on)
    }
    :bounce(at, bounce) => {
      file.current.payments[at].check_answered_on(bounce.returned_on, today, "date")
      file.current.payments[at].bounce(bounce)
    }
  }
}

// A person's file as their lines so far would leave it. `name` is none until they'd be invited.
pub data Trial {
  name: UserName?,
  file: EmployeeFile = EmployeeFile {},
  applied: List<Applied> = [],
  returns_seen: Map<(Contribution, Identity), Int> = Map(),  // each one's line number
}

// A new return only gets its id when it's saved. In a trial they can all share one, since amounts
// are only looked up by id once they've been imported before or accepted, and a new one is neither.
const trial_id = ""

// Fails with the reason if the line is a problem, which leaves the file and the name as they were.
pub fn Trial.try_line(edit self, line: Line, today: Date, can_invite: Bool) -> Decision {
  claim if succeeds and result is :change(_) {
    @name is some(name)
      and name_key(name) == name_key(line.name)
      and (old @name is none or @name == old @name)
  } else {
    @file == old @file and @name == old @name
  }

  // A line isn't applied twice even if an earlier release read it differently.
  claim if succeeds and result is :change(_) { former_reading.was_never_applied(@applied, line) }

  if not line.answer.is_accepted { @check_first_of_its_kind(line) }
  decision = former_reading.decide(@file, @applied, line) else decide(@file, @applied, line)
  :change(step) = decision else return decision

  name = @name else name_to_invite(line, can_invite)
  if name_key(name) != name_key(line.name) {
    fail report_line.refusal(:name, "That address is {name}'s, but the line has \"{line.name}\".")
  }

  take_step(edit @file, step, trial_id, today) catch refusal { fail with_heading(refusal) }
  @name = name
  decision
}

fn Trial.check_first_of_its_kind(edit self, line: Line) {
  kind = (line.answer.contribution(), line.answer.details.identity())
  if @returns_seen.get(kind) is some(number) {
    fail calls.invalid(
      "Line {number} has the same return. If this is a second contribution, add it to that amount by hand."
    )
  }

  @returns_seen[kind] = line.number
}

fn name_to_invite(line: Line, can_invite: Bool) -> UserName {
  if not can_invite {
    fail calls.invalid("This site can't send email yet, so they can't be invited.")
  }

  UserName.of(line.name)
    else fail report_line.refusal(:name, "It needs one of up to 100 characters.")
}

// A form would show each refusal at its field, which has much the same name as the column.
fn with_heading(refusal: CallError) -> CallError {
  path = refusal.field else return refusal
  field = path.cut_last('.').1 else path
  column = if field == "returned_on" { some(Column.date) } else { Column.from_name(field) }
  column.map(it => report_line.refusal(it, refusal.message)) else refusal
}

// ## What `decide` should mean, without using its helpers

pub spec fn says_the_same(a: Answer, b: Answer) -> Bool {
  a == Answer { ..b, details: a.details } and a.details.identity() == b.details.identity()
}

spec fn has_sum_and_payday(terms: Terms, answer: Answer) -> Bool {
  terms.amount == answer.amount and terms.payday == answer.payday
}

spec fn does_as_it_says(file: EmployeeFile, step: Step, line: Line) -> Bool {
  said = line.answer
  came_back = Bounce { returned_on: said.on, reason: line.reason, message: line.message }
  match step {
    :record(returned) => not said.is_accepted
      and has_sum_and_payday(returned.terms, said)
      and line.deadline == returned.terms.deadline
      and returned.paid_to == said.details
      and returned.bounce == came_back
    :accept(at, on) => said.is_accepted and on == said.on and was_sent_there(file, at, said)
    :bounce(at, bounce) =>
      not said.is_accepted and bounce == came_back and was_sent_there(file, at, said)
  }
}

spec fn was_sent_there(file: EmployeeFile, at: Size, said: Answer) -> Bool {
  file.current.payments.get(at) is some(payment)
    and has_sum_and_payday(payment.original.terms, said)
    and payment.progress is :with_fund(sending)
    and sending.details.identity() == said.details.identity()
}
