// Made-up values that the tests share. A scene starts on the evening of 1 March 2027, in Sydney.
import time { Date }
import ../share/funds { Details, Regulated, SelfManaged }
import ../share/payments { Amount, Bounce, Return, Sending, Terms }

pub fn day(text: Str) -> Date { Date.parse(text) else panic("that isn't a date") }

pub const first_of_march = Date { year: 2027, month: 3, day: 1 }

pub fn member(number: Str) -> Details {
  Details {
    fund_name: "Wattle Super",
    member_name: "Ann Lee",
    account: :regulated(Regulated { usi: "WAT0100AU", member_number: number }),
  }
}

pub fn named(member_name: Str, number: Str) -> Details { Details { ..member(number), member_name } }

pub fn family_fund(account_number: Str, esa: Str = "SMSFFLOW") -> Details {
  account = SelfManaged { abn: "51 824 753 556", esa, bsb: "062-000", account_number }
  Details { fund_name: "Lee Family Fund", member_name: "Ann Lee", account: :self_managed(account) }
}

pub fn bounce(returned_on: Str = "2027-02-24") -> Bounce {
  Bounce { returned_on: day(returned_on), reason: :member_not_found, message: "" }
}

// By default it was paid to member number 111.
pub fn returned(
  amount: Amount,
  deadline: Str = "2027-03-10",
  paid_to: Details = member("111"),
) -> Return {
  Return {
    terms: Terms { amount, payday: day("2027-02-12"), deadline: day(deadline) },
    paid_to,
    bounce: bounce(),
  }
}

pub fn sent_to(details: Details) -> Sending {
  Sending { details, sent_on: day("2027-02-26"), reference: "" }
}
