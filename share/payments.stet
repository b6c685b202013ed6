// What a returned contribution was for, and why it came back.
import time { Date }
import ./funds { Detail, Details, Identity }

pub type Dollars = Decimal(2)

// The limit is far above the yearly cap on contributions, so it only catches a slip of the keys.
pub type Amount = Dollars where 0.01 <= it <= 1_000_000, "Enter an amount from $0.01 to $1,000,000."

pub type Note = Text where it.char_count() <= 500, "Keep this to 500 characters."

pub type Explanation = Text
  where not it.is_blank() and it.char_count() <= 500, "Say why, in up to 500 characters."

// `deadline` is the last day on which the fund can receive the money on time.
pub data Terms { amount: Amount, payday: Date, deadline: Date }

// Amounts of one person's with the same sum and payday are taken for the same money.
pub data Contribution { amount: Amount, payday: Date }

pub fn Terms.contribution(self) -> Contribution {
  Contribution { amount: @amount, payday: @payday }
}

pub table Reason   | label: Str {
  member_not_found | "Member number not found"
  name_mismatch    | "Name doesn't match the fund's records"
  account_closed   | "Account closed"
  fund_not_found   | "Fund not found, or merged"
  bank_account     | "Bank account rejected"
  other            | "Another reason"
}

// Whether a payment to `next` would come back as the one to `bounced` did, under any name. A new
// service address may find a fund, but can't reopen an account.
pub fn Reason.bars_numbers(self, bounced: Details, next: Identity) -> Bool {
  if self is not :account_closed | :fund_not_found { return false }

  was = bounced.identity()
  was.numbers == next.numbers
    and (self is :account_closed or was.service_address == next.service_address)
}

// `message` is what the fund said, which the employee sees too.
pub data Bounce { returned_on: Date, reason: Reason, message: Note }

// A contribution as it first came back, with the details that it had been paid to.
pub data Return { terms: Terms, paid_to: Details, bounce: Bounce }

// A payment that was sent again. `reference` is the clearing house's, if the clerk noted it.
pub data Sending { details: Details, sent_on: Date, reference: Detail }

pub type Progress =
  | returned  // The money is back with the employer.
  | with_fund(Sending)
  | accepted(Sending, Date)
  | struck_out  // It was recorded in error, and so isn't a returned amount at all.

pub fn Progress.is_outstanding(self) -> Bool { self is :returned | :with_fund(_) }

// Who has to act next in an open case.
pub table Move | label: Str            | tone: Literal {
  payroll      | "Payroll to resend"   | "primary"
  employee     | "Employee to correct" | "warning"
  fund         | "Fund to answer"      | "hue-1"
}
