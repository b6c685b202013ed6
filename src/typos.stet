// Catches fund details that can't be right, before a payment has to bounce to show it. Only the
// form of each number is checked. Whether the fund knows it is found out by paying.
import calls { CallError }
import unicode
import ../share/funds { Account, Details }
import ../share/spelling { compact }

// Refuses with a message at each field that's wrong.
pub fn check(details: Details) {
  problems = problems_in(details)
  if not problems.is_empty() { fail calls.invalid_fields(problems) }
}

fn problems_in(details: Details) -> List<CallError> {
  var problems = List<CallError>()
  for number in numbers_of(details.account) {
    field = "account.{number.field}"
    if has_foreign_letter(number.typed) {
      problems.push(
        calls.invalid("Use only the letters A to Z and the digits 0 to 9.", field: field)
      )
    } else if not number.is_well_formed {
      problems.push(calls.invalid(number.advice, field: field))
    }
  }

  if spelling.is_no_name(details.member_name) {
    problems.push(calls.invalid("Enter the name that the fund has.", field: "member_name"))
  }

  problems
}

// Details that bounced may be wrong in any way. But if the clerk skipped a field, filling it in
// would make the same details pass for new ones.
pub fn check_none_skipped(paid_to: Details) {
  var problems = List<CallError>()
  for number in numbers_of(paid_to.account) {
    if spelling.is_unseen(number.typed) {
      message = "Enter what the payment had here, or a dash if it had nothing."
      problems.push(calls.invalid(message, field: "paid_to.account.{number.field}"))
    }
  }

  if spelling.is_no_name(paid_to.member_name) {
    message = "Enter the name that it was paid under."
    problems.push(calls.invalid(message, field: "paid_to.member_name"))
  }

  if not problems.is_empty() { fail calls.invalid_fields(problems) }
}

data Number { field: Text, typed: Text, is_well_formed: Bool, advice: Text }

fn numbers_of(account: Account) -> List<Number> {
  match account {
    :regulated(fund) => [
      Number(
        "regulated.usi",
        fund.usi,
        is_usi,
        "That isn't a valid USI. It's 14 digits, or a code like ABC0100AU.",
      ),
      Number("regulated.member_number", fund.member_number, is_given, "Enter the member number."),
    ]
    :self_managed(fund) => [
      Number("self_managed.abn", fund.abn, is_abn, "That isn't a valid ABN. Check its 11 digits."),
      Number("self_managed.esa", fund.esa, is_given, "Enter the electronic service address."),
      Number("self_managed.bsb", fund.bsb, it => is_digits(it, 6, 6), "A BSB has 6 digits."),
      Number(
        "self_managed.account_number",
        fund.account_number,
        it => is_digits(it, 4, 10),
        "An account number has 4 to 10 digits.",
      ),
    ]
  }
}

fn Number.new(field: Str, typed: Str, has_form: fn(Str) -> Bool, advice: Str) -> Number {
  Number { field, typed, is_well_formed: has_form(compact(typed)), advice }
}

// `compact` would drop a Cyrillic А. So a number with one could pass for a new one, or for a valid
// one.
fn has_foreign_letter(number: Str) -> Bool {
  for c in unicode.nfkd(number).chars {
    if Int(c) > 127 and (unicode.is_letter(c) or unicode.is_digit(c)) { return true }
  }

  false
}

fn is_given(text: Str) -> Bool { not text.is_empty() }

fn is_digits(text: Str, fewest: Int, most: Int) -> Bool {
  fewest <= text.size <= most and text.bytes.all(byte => byte.is_digit())
}

// A USI is either the fund's ABN and three more digits, or an older product code.
pub fn is_usi(usi: Str) -> Bool {
  if is_digits(usi, 14, 14) { return is_abn(usi[..11]) }

  usi.size == 9
    and usi.bytes[..3].all(byte => byte is 'A'..='Z')
    and usi.bytes[3..7].all(byte => byte.is_digit())
    and usi.ends_with("AU")
}

const abn_weights = [10, 1, 3, 5, 7, 9, 11, 13, 15, 17, 19]

// The Australian Business Register's check: take 1 from the first digit, and the weighted sum of
// the digits is then a multiple of 89.
fn is_abn(abn: Str) -> Bool {
  if not is_digits(abn, 11, 11) { return false }
  var sum = -abn_weights[0]
  for i, weight in abn_weights { sum += Int(abn[i] - '0') * weight }
  sum % 89 == 0
}
