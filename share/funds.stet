// Where an employee's super is paid.
import ./spelling { compact }

pub type FundName = Text
  where not it.is_blank() and it.char_count() <= 100,
    "Enter the fund's name, in up to 100 characters."

// Details that have bounced may be wrong in any way, and still have to be recorded.
pub type Detail = Text where it.char_count() <= 100, "Keep this to 100 characters."

// An industry or retail fund, which is found by its unique superannuation identifier.
pub data Regulated { usi: Detail, member_number: Detail }

// A self-managed fund. `esa` is the electronic service address that gets the payment's message.
pub data SelfManaged { abn: Detail, esa: Detail, bsb: Detail, account_number: Detail }

pub type Account = regulated(Regulated) | self_managed(SelfManaged)

pub data Details { fund_name: FundName, member_name: Detail, account: Account }

// What a payment is matched by. Details with the same identity would bounce in the same way, so
// retyping a number with other spaces, punctuation or capitals doesn't change it. Nor does the
// fund's name, which is only for people to read. `numbers` say which account it is, and
// `service_address` only how a self-managed fund is reached.
pub data Identity { member_name: Text, numbers: List<Text>, service_address: Text }

pub fn Details.identity(self) -> Identity {
  numbers: List<Text> = match @account {
    :regulated(fund) => [compact(fund.usi), compact(fund.member_number)]
    :self_managed(fund) => [compact(fund.abn), compact(fund.bsb), compact(fund.account_number)]
  }

  service_address: Text = if @account is :self_managed(fund) { compact(fund.esa) } else { "" }
  Identity { member_name: spelling.name_key(@member_name), numbers, service_address }
}

// The rules on saves and the claims about bounces all rest on `identity`, so this says what it
// means: every number counts, and so does the name on the account, and nothing else does.
pub proof fn identity_is_the_name_and_numbers(a: Details, b: Details) {
  claim (a.identity() == b.identity())
    == (spelling.name_key(a.member_name) == spelling.name_key(b.member_name)
      and have_same_numbers(a.account, b.account)
      and have_same_service_address(a.account, b.account))
  claim (a.identity().numbers == b.identity().numbers) == have_same_numbers(a.account, b.account)
}

spec fn have_same_service_address(a: Account, b: Account) -> Bool {
  if (a, b) is (:self_managed(x), :self_managed(y)) { compact(x.esa) == compact(y.esa) }
}

spec fn have_same_numbers(a: Account, b: Account) -> Bool {
  match (a, b) {
    (:regulated(x), :regulated(y)) =>
      compact(x.usi) == compact(y.usi) and compact(x.member_number) == compact(y.member_number)
    (:self_managed(x), :self_managed(y)) => compact(x.abn) == compact(y.abn)
      and compact(x.bsb) == compact(y.bsb)
      and compact(x.account_number) == compact(y.account_number)
    else => false
  }
}

pub data Line { key label: Text, value: Text }

// The details as they're listed on a screen.
pub fn Details.lines(self) -> List<Line> {
  var lines: List<Line> = [Line { label: "Fund", value: @fund_name }]
  match @account {
    :regulated(fund) => {
      lines.push(Line { label: "USI", value: fund.usi })
      lines.push(Line { label: "Member number", value: fund.member_number })
    }
    :self_managed(fund) => {
      lines.push(Line { label: "ABN", value: fund.abn })
      lines.push(Line { label: "Service address", value: fund.esa })
      lines.push(Line { label: "BSB", value: fund.bsb })
      lines.push(Line { label: "Account number", value: fund.account_number })
    }
  }

  lines.push(Line { label: "Name on account", value: @member_name })
  lines
}

// Names the details in a sentence, as in "Wattle Super, member 4471".
pub fn Details.summary(self) -> Text {
  (noun, number) = match @account {
    :regulated(fund) => ("member", fund.member_number.trim())
    :self_managed(fund) => ("account", fund.account_number.trim())
  }

  if number.is_empty() { "{@fund_name}, no {noun} number" } else { "{@fund_name}, {noun} {number}" }
}
