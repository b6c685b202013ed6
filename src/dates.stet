// Today's date, and the checks on dates that a clerk types.
import calls
import time { Date }
import tzdata
import ../share/payments { Terms }
import ../share/wording

// No mainland state is ahead of Sydney, so a clerk's today is never refused as being in the future.
pub fn today(now: Moment) -> Date {
  sydney = tzdata.load("Australia/Sydney") else panic("the zone is built in")
  sydney.to_local(now).date
}

// Refuses a day that hasn't come yet, or that's before the step which had to come first.
pub fn check_between(day: Date, earliest: Date, today: Date, field: Str) {
  claim succeeds == (earliest <= day <= today)

  if day > today {
    fail calls.invalid("That day hasn't come yet.", field: field)
  }

  if day < earliest {
    fail calls.invalid("This can't have been before {wording.day(earliest)}.", field: field)
  }
}

// Compulsory super began on this day, so an earlier payday is a slip in the year.
const first_payday = Date { year: 1992, month: 7, day: 1 }

pub fn check_payday(payday: Date, field: Str) {
  if payday < first_payday {
    fail calls.invalid(
      "The payday can't be before {wording.day(first_payday)}. Check the year.",
      field: field,
    )
  }
}

// A deadline may have passed. But one in the wrong year would sink to the bottom of the chase list.
pub fn check_deadline(terms: Terms, today: Date, field: Str) {
  if terms.deadline < terms.payday {
    fail calls.invalid("The deadline can't be before the payday.", field: field)
  }

  if time.days_between(today, terms.deadline) > max_days_ahead {
    fail calls.invalid("That's more than six months away. Check the year.", field: field)
  }
}

const max_days_ahead = 184
