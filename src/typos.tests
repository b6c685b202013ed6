import ../share/funds { Regulated, SelfManaged }
import ./samples { member }

// This is the example that the Australian Business Register gives.
const good_abn = "51824753556"

expect is_abn(good_abn) and is_usi("{good_abn}001") and is_usi("WAT0100AU")
expect not is_usi(each("", good_abn, "51824753557001", "WAT0100NZ", "WA10100AU", "WATT100AU"))

test "any one wrong digit in an ABN is caught" {
  (at, digit) = (each(0..11), each(0..10))
  typed = "{good_abn[..at]}{digit}{good_abn[at + 1..]}"
  expect is_abn(typed) == (typed == good_abn)
}

fn wrong_fields(account: funds.Account, name: Str = "Ann Lee") -> List<Text> {
  details = Details { fund_name: "A fund", member_name: name, account }
  problems_in(details)
    .map(problem => Text((problem.field else "").split('.').list().last() else ""))
}

test "each field that can't be right is named" {
  expect problems_in(member("12-34 A")).is_empty()
  expect wrong_fields(:regulated(Regulated { usi: "Wattle", member_number: " - " }), name: " ")
    == ["usi", "member_number", "member_name"]

  right = SelfManaged {
    abn: "51 824 753 556",
    esa: "smsfflow",
    bsb: "062-000",
    account_number: "1234 5678",
  }

  expect wrong_fields(:self_managed(right)).is_empty()
  wrong = SelfManaged { abn: "51 824 753 565", esa: "", bsb: "62-000", account_number: "12A45" }
  expect wrong_fields(:self_managed(wrong)) == ["abn", "esa", "bsb", "account_number"]
}

test "a name that can't be seen, or a number in another alphabet, is refused" {
  expect wrong_fields(member("1").account, name: "\u{200b}\u{a0}") == ["member_name"]
  expect wrong_fields(member(each("\u{410}B123", "\u{661}11")).account) == ["member_number"]
  foreign = SelfManaged {
    abn: good_abn,
    esa: "SMSFFL\u{39f}W",
    bsb: "062000",
    account_number: "1\u{41e}234",
  }

  expect wrong_fields(:self_managed(foreign)) == ["esa", "account_number"]
}

test "a USI with a stray letter from another alphabet is refused" {
  expect wrong_fields(:regulated(Regulated { usi: "WAT0100AU\u{416}", member_number: "1" }))
    == ["usi"]
}

test "no number can have a letter or a digit from another alphabet added to it" {
  field = each("usi", "member_number", "abn", "esa", "bsb", "account_number")
  (stray, at) = (each("\u{41e}", "\u{663}", "李"), each(0, 3, 6))
  expect wrong_fields(account_with(field, number => "{number[..at]}{stray}{number[at..]}"))
    == [field]
}

// A good account, apart from what `spoil` does to one field.
fn account_with(field: Str, spoil: fn(Str) -> Text) -> funds.Account {
  var fund = Regulated { usi: "WAT0100AU", member_number: "123456" }
  var own = SelfManaged { abn: good_abn, esa: "SMSFFLOW", bsb: "062000", account_number: "123456" }
  match field {
    "usi" => fund.usi = spoil(fund.usi)
    "member_number" => fund.member_number = spoil(fund.member_number)
    "abn" => own.abn = spoil(own.abn)
    "esa" => own.esa = spoil(own.esa)
    "bsb" => own.bsb = spoil(own.bsb)
    else => own.account_number = spoil(own.account_number)
  }

  if field is "usi" | "member_number" { :regulated(fund) } else { :self_managed(own) }
}

test "any details can be checked" (details: Details) { _ = problems_in(details) }
