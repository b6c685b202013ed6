// How the server tells that a screen is behind. A screen sends back the counts that it was drawn
// from, and its call is refused if they've moved. They only ever go up, and cover all of a person's
// cases, so that a screen from one case can't seem up to date in the next.
//
// Each decision depends on a little more than the last, and has a type of its own.
import ./employee_file { Case, EmployeeFile }

// For a resend: how often details have been given, entered or carried over.
pub type TimesGiven = distinct Int

// For giving details or turning them down. A screen that still has withdrawn ones is behind too.
pub data DetailsRevision { given: TimesGiven, withdrawn: Int }

// For entering details, which a clerk may have meant for an amount that has just been struck out.
pub data EntryRevision { details: DetailsRevision, struck_out: Int }

pub fn times_given(file: EmployeeFile) -> TimesGiven {
  TimesGiven(total(file, it => it.corrections.size))
}

pub fn of_details(file: EmployeeFile) -> DetailsRevision {
  withdrawn = total(file, it => it.corrections.count(given => given.is_withdrawn))
  DetailsRevision { given: times_given(file), withdrawn }
}

pub fn for_entry(file: EmployeeFile) -> EntryRevision {
  struck_out = total(file, it => it.payments.count(payment => payment.progress is :struck_out))
  EntryRevision { details: of_details(file), struck_out }
}

fn total(file: EmployeeFile, count_in: pure fn(Case) -> Int) -> Int {
  file.earlier.sum(count_in) + count_in(file.current)
}
