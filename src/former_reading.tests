import ../share/funds { Account, Regulated }
import ../share/payments { Sending }
import ./employee_file { Correction }
import ./outcomes { Trial }
import ./sample_lines { at_family_fund, row, tried }
import ./samples { day, family_fund, first_of_march, returned, sent_to }

// An earlier release imported Ann's $100, back from her family fund on the 24th, as from member
// N/A.
fn imported_earlier() -> Trial {
  account: Account = :regulated(Regulated { usi: "N/A", member_number: "N/A" })
  details = Details { ..family_fund("12345678"), account }
  var file = EmployeeFile {}
  file.record("a", returned(100.00, paid_to: details), first_of_march)
  answer = Answer { ..report_line.read(row()).answer, details }
  Trial { name: "Ann Lee", file, applied: [Applied { answer, payment_id: "a" }] }
}

fn resend_to_family_fund(edit trial: Trial, account_number: Str) {
  details = family_fund(account_number, esa: "FLOW")
  trial.file.correct(Correction { details, given_on: first_of_march, is_from_payroll: false })
  trial.file.resend(0, Sending { ..sent_to(details), sent_on: day("2027-02-24") })
}

type Since = nothing | resent_there | accepted_elsewhere | struck_out | given_another_sum

test "a line that an earlier release read as from member N/A isn't applied again" {
  var trial = imported_earlier()
  since = each(Since.all)
  match since {
    :nothing => {}
    :resent_there => resend_to_family_fund(edit trial, "12345678")
    :accepted_elsewhere => {
      resend_to_family_fund(edit trial, "87654321")
      trial.file.current.payments[0].accept(first_of_march)
    }
    :struck_out => trial.file.strike_out(0)
    :given_another_sum => trial.file.amend(0, returned(120.00).terms)
  }

  var restated = copy trial
  outcome = tried(edit trial, at_family_fund("12345678") + [(:date, "24/2/2027")])
  if since is :struck_out | :given_another_sum {
    expect outcome.starts_with("This line was imported before, and has since")
  } else {
    expect outcome == "Already recorded"
  }

  if since is :nothing | :accepted_elsewhere {
    expect tried(edit restated, at_family_fund("12345678")).contains("may be this same return")
  }
}

test "with another Date, it's a problem before its Deadline is read, unless it's recorded by hand" {
  var trial = imported_earlier()
  is_recorded_by_hand = each(false, true)
  if is_recorded_by_hand {
    trial.file.record(
      "b",
      returned(100.00, paid_to: family_fund("12345678", esa: "FLOW")),
      first_of_march,
    )
  }

  outcome = tried(edit trial, at_family_fund("12345678") + [(:deadline, "")])
  expect if is_recorded_by_hand {
    outcome == "Already recorded"
  } else {
    outcome.contains("may be this same return")
  }
}

test "a line that was applied under both readings goes by the first" {
  var trial = imported_earlier()
  line = at_family_fund("12345678") + [(:date, "24/2/2027")]
  undone = Applied { answer: report_line.read(row(line)).answer, payment_id: "gone" }
  is_undone_first = each(false, true)
  trial.applied.insert(if is_undone_first { 0 } else { 1 }, undone)
  expect tried(edit trial, line)
    .starts_with(if is_undone_first { "This line was imported before" } else { "Already recorded" })
}

test "money that was resent since then can still come back, even after acceptance" {
  var trial = imported_earlier()
  (account_number, is_accepted) = (each("12345678", "87654321"), each(false, true))
  resend_to_family_fund(edit trial, account_number)
  if is_accepted { trial.file.current.payments[0].accept(day("2027-02-26")) }
  expect tried(edit trial, at_family_fund(account_number))
    == if is_accepted { "New return" } else { "Came back again" }
}
