// Catches fund details that can't be right, before a payment has to bounce to show it. Only the
// form of each number is checked. Whether the fund knows it is found out by paying.
import calls { CallError }
import unicode
import ../share/funds { Details, Regulated, SelfManaged }
import ../share/spelling { compact }

// Refuses with a message at each field that's wrong.
pub fn check(details: Details) {
  problems = problems_in(details)
  if not problems.is_empty() { fail calls.invalid_fields(problems) }
}

fn problems_in(details: Details) -> List<CallError> {
  var problems = match details.account {
    :regulated(fund) => regulated_problems(fund)
    :self_managed(fund) => self_managed_problems(fund)
  }

  if spelling.is_unseen(details.member_name) {
    problems.push(calls.invalid("Enter the name that the fund has.", field: "member_name"))
  }

  problems
}

fn regulated_problems(fund: Regulated) -> List<CallError> {
  var problems = List<CallError>()
  if not is_usi(compact(fund.usi)) {
    message = "That isn't a valid USI. It's 14 digits, or a code like ABC0100AU."
    problems.push(calls.invalid(message, field: "account.regulated.usi"))
  }

  field = "account.regulated.member_number"
  if has_foreign_letter(fund.member_number) {
    problems.push(calls.invalid(plain_letters_only, field: field))
  } else if compact(fund.member_number).is_empty() {
    problems.push(calls.invalid("Enter the member number.", field: field))
  }

  problems
}

fn self_managed_problems(fund: SelfManaged) -> List<CallError> {
  checks = [
    ("abn", is_abn(compact(fund.abn)), "That isn't a valid ABN. Check its 11 digits."),
    ("esa", not compact(fund.esa).is_empty(), "Enter the electronic service address."),
    ("esa", not has_foreign_letter(fund.esa), plain_letters_only),
    ("bsb", is_digits(compact(fund.bsb), 6, 6), "A BSB has 6 digits."),
    (
      "account_number",
      is_digits(compact(fund.account_number), 4, 10)
        and not has_foreign_letter(fund.account_number),
      "An account number has 4 to 10 digits.",
    ),
  ]

  var problems = List<CallError>()
  for (field, is_right, message) in checks {
    if not is_right {
      problems.push(calls.invalid(message, field: "account.self_managed.{field}"))
    }
  }

  problems
}

const plain_letters_only = "Use only the letters A to Z and the digits 0 to 9."

// `compact` would drop a Cyrillic А, so a number that had bounced could pass for a new one. This
// only matters to the numbers that have no fixed length.
fn has_foreign_letter(number: Str) -> Bool {
  for c in unicode.nfkd(number).chars {
    if Int(c) > 127 and (unicode.is_letter(c) or unicode.is_digit(c)) { return true }
  }

  false
}

// Details that bounced may be wrong in any way. But if the clerk skipped a field, filling it in
// would make the same details pass for new ones.
pub fn check_none_skipped(paid_to: Details) {
  numbers: List<(Text, Text)> = match paid_to.account {
    :regulated(fund) => [
      ("regulated.usi", fund.usi),
      ("regulated.member_number", fund.member_number),
    ]
    :self_managed(fund) => [
      ("self_managed.abn", fund.abn),
      ("self_managed.esa", fund.esa),
      ("self_managed.bsb", fund.bsb),
      ("self_managed.account_number", fund.account_number),
    ]
  }

  var problems = List<CallError>()
  if spelling.is_unseen(paid_to.member_name) {
    problems.push(
      calls.invalid("Enter the name that it was paid under.", field: "paid_to.member_name")
    )
  }

  for (field, number) in numbers {
    if spelling.is_unseen(number) {
      message = "Enter what the payment had here, or a dash if it had nothing."
      problems.push(calls.invalid(message, field: "paid_to.account.{field}"))
    }
  }

  if not problems.is_empty() { fail calls.invalid_fields(problems) }
}

fn is_digits(text: Str, fewest: Int, most: Int) -> Bool {
  fewest <= text.size <= most and text.bytes.all(byte => byte.is_digit())
}

// A USI is either the fund's ABN and three more digits, or an older product code.
fn is_usi(usi: Str) -> Bool {
  if is_digits(usi, 14, 14) { return is_abn(usi[..11]) }

  usi.size == 9
    and usi.bytes[..3].all(byte => byte is 'A'..='Z')
    and usi.bytes[3..7].all(byte => byte.is_digit())
    and usi.ends_with("AU")
}

const abn_weights = [10, 1, 3, 5, 7, 9, 11, 13, 15, 17, 19]

// The Australian Business Register's check: take 1 from the first digit, and the weighted sum of
// the digits is then a multiple of 89.
fn is_abn(abn: Str) -> Bool {
  if not is_digits(abn, 11, 11) { return false }
  var sum = -abn_weights[0]
  for i, weight in abn_weights { sum += Int(abn[i] - '0') * weight }
  sum % 89 == 0
}
