// Proves that what an employee is sent depends on nothing of anyone else's, and on nothing in
// payroll's history. Nothing calls this code. Add each new export that takes a `User` and the
// State.
import calls { CallError, Seen }
import error
import time { Date }
import server/backend { Now, Staff, Tx, User }
import ../share/funds { Details }
import ../share/payments { Explanation }
import ./account
import ./cases
import ./corrections
import ./employee_file { EmployeeFile }
import ./history { Reminder }
import ./mistakes
import ./reminders
import ./revisions { DetailsRevision }
import ./standing { ShownPayment }
import ./state { State }

// Two stores that agree on this person's own file and name, and may differ in everything else.
spec fn agree_on(a: State, b: State, id: Str) -> Bool {
  a.files.row(id) == b.files.row(id) and a.names.row(id) == b.names.row(id)
}

// A refusal could give something away too, so it's compared along with the replies.
type Outcome<T> = replied(T) | refused(CallError) | failed(error.Error)

fn outcome<T>(call: fn() -> T fails CallError | error.Error) -> Outcome<T> {
  reply = call() catch failure {
    return match failure {
      CallError(refusal) => :refused(refusal)
      error.Error(other) => :failed(other)
    }
  }

  :replied(reply)
}

pub fn reads_show_only_own(a: State, b: State, user: User, now: Now) -> ProofOnly<Bool>
    fails nothing {
  claim result

  (case_a, case_b) =
    (outcome(() => cases.mine(user, a, now)), outcome(() => cases.mine(user, b, now)))
  (me_a, me_b) = (outcome(() => account.me(user, a)), outcome(() => account.me(user, b)))
  proof_only(if agree_on(a, b, user.id) { identical(case_a, case_b) and identical(me_a, me_b) })
}

// So an employee can't try a colleague's details to learn whether they've bounced.
pub fn correcting_shows_only_own(
  edit a: State,
  edit b: State,
  user: User,
  edit tx: Tx,
  seen: Seen<DetailsRevision>,
  details: Details,
) -> ProofOnly<Bool> fails nothing {
  claim result

  in_a = outcome(() => corrections.give(user, edit a, edit tx, seen, details))
  in_b = outcome(() => corrections.give(user, edit b, edit tx, seen, details))
  proof_only(
    if agree_on(old a, old b, user.id) { identical(in_a, in_b) and agree_on(a, b, user.id) }
  )
}

// Withdrawn details, and any objection to them, could be anything else and the case would be shown
// just the same.
pub fn withdrawn_details_are_not_shown(
  file: EmployeeFile,
  at: Size,
  details: Details,
  objection: Text?,
  today: Date,
) -> ProofOnly<Bool> {
  require at < file.current.corrections.size and file.current.corrections[at].is_withdrawn

  claim result

  var other = copy file
  other.current.corrections[at].details = details
  other.current.corrections[at].objection = objection
  (shown, shown_for_other) = (standing.of(file, today), standing.of(other, today))
  proof_only(identical(shown, shown_for_other))
}

// What payroll writes for its own history, with the call that it's part of.
pub type Remark =
  | note
  | reminder(Reminder)
  | take_back(Seen<ShownPayment>, Seen<Bool>)
  | strike_out(Seen<ShownPayment>)

fn remark_on(
  staff: Staff,
  edit db: State,
  edit tx: Tx,
  id: Text,
  remark: Remark,
  text: Explanation,
) {
  match remark {
    :note => reminders.add_note(staff, edit db, edit tx, id, text)
    :reminder(reminder) => reminders.log(staff, edit db, edit tx, id, reminder, text)
    :take_back(seen, withdraws) =>
      mistakes.take_back(staff, edit db, edit tx, id, seen, withdraws, text)
    :strike_out(seen) => mistakes.strike_out(staff, edit db, edit tx, id, seen, text)
  }
}

// Its words don't reach anyone's file or name, and so by the proofs above no employee is sent them.
pub fn remarks_stay_in_the_history(
  staff: Staff,
  db: State,
  edit tx: Tx,
  id: Text,
  remark: Remark,
  texts: (Explanation, Explanation),
  reader_id: Text,
) -> ProofOnly<Bool> {
  claim if succeeds { result }

  var a = copy db, b = copy db

  // allow(lost-edit): a trial run, which is only compared
  remark_on(staff, edit a, edit tx, id, remark, texts.0)

  // allow(lost-edit): a trial run, which is only compared
  remark_on(staff, edit b, edit tx, id, remark, texts.1)
  proof_only(agree_on(a, b, reader_id))
}
