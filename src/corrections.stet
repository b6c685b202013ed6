// New fund details, from the employee or from a clerk who has spoken to them. `seen` is the
// revision that the screen had, so that a late save can't replace a newer one.
import calls { Seen }
import server/backend { Staff, Tx, User }
import ../share/funds { Details }
import ../share/payments { Explanation }
import ./access
import ./dates
import ./employee_file { Correction, EmployeeFile }
import ./file_rules
import ./filing
import ./notices
import ./revisions { DetailsRevision, EntryRevision }
import ./state { State }
import ./typos

// Each one is kept for good, so this stops one account from filling the server.
const max_own_corrections = 30

export mutation give(
  user: User,
  edit db: State,
  edit tx: Tx,
  seen: Seen<DetailsRevision>,
  details: Details,
) {
  file = access.own_file(db, user)
  if file.current.corrections.size >= max_own_corrections {
    fail calls.invalid(
      "These details have been changed many times. Please give them to payroll directly."
    )
  }

  check_is_latest(file, seen)
  correction = Correction { details, given_on: dates.today(tx.now), is_from_payroll: false }
  save(edit db, edit tx, user.id, file, correction)
}

export mutation enter(
  staff: Staff,
  edit db: State,
  edit tx: Tx,
  employee_id: Text,
  seen: Seen<EntryRevision>,
  details: Details,
) {
  file = access.file_for_payroll(db, staff, employee_id)
  seen.check_unchanged(
    revisions.for_entry(file),
    message: "Newer details have just been saved, the last ones withdrawn, or an amount struck out. Check the case first.",
  )

  correction = Correction { details, given_on: dates.today(tx.now), is_from_payroll: true }
  save(edit db, edit tx, employee_id, file, correction)
  notices.details_were_entered(edit tx, employee_id)
}

// The employee sees `objection`, and is asked for details again.
export mutation turn_down(
  staff: Staff,
  edit db: State,
  edit tx: Tx,
  employee_id: Text,
  seen: Seen<DetailsRevision>,
  objection: Explanation,
) {
  var file = access.file_for_payroll(db, staff, employee_id)
  check_is_latest(file, seen)
  file.turn_down(objection.trim())
  filing.save(
    edit db,
    edit tx,
    employee_id,
    file,
    :amended,
    "Turned down the details, and asked for others.",
    objection,
  )
}

fn check_is_latest(file: EmployeeFile, seen: Seen<DetailsRevision>) {
  seen.check_unchanged(
    revisions.of_details(file),
    message: "Newer details have just been saved, or the last ones withdrawn. Check them first.",
  )
}

fn save(
  edit db: State,
  edit tx: Tx,
  employee_id: Str,
  take file: EmployeeFile,
  correction: Correction,
) {
  proved require file == state.saved_file(db, employee_id)
  claim if succeeds {
    db.files.differs_only_at(old db.files, employee_id)
      and file_rules.is_fair_change(
        state.saved_file(old db, employee_id),
        state.saved_file(db, employee_id),
      )
  }

  claim if succeeds and correction.objection is none and not correction.is_from_payroll {
    file_rules.only_adds_own_correction(
      state.saved_file(old db, employee_id),
      state.saved_file(db, employee_id),
    )
  }

  typos.check(correction.details)
  if file.usable_details() == correction.details {
    fail calls.invalid("Payroll already has exactly these details.")
  }

  file.correct(correction)
  source = if correction.is_from_payroll { "entered by payroll" } else { "from the employee" }
  text = "New details {source}: {correction.details.summary()}."
  in_full = correction.details.lines().map(line => "{line.label}: {line.value}").join("\n")
  filing.save(edit db, edit tx, employee_id, file, :corrected, text, in_full)
}
