// What one line of the clearing house's report says.
import calls { CallError }
import time { Date }
import server/account
import ../share/funds { Account, Detail, Details, FundName, Regulated, SelfManaged }
import ../share/payments { Amount, Bounce, Contribution, Dollars, Note, Reason }
import ../share/report { Column, Row }
import ../share/spelling { compact, name_key }
import ./addresses { address_key }
import ./former_reading
import ./typos

// What became of an amount that was paid to these details, and when.
pub data Answer { amount: Amount, payday: Date, is_accepted: Bool, details: Details, on: Date }

pub fn Answer.contribution(self) -> Contribution {
  Contribution { amount: @amount, payday: @payday }
}

pub fn Answer.is_same(self, other: Answer) -> Bool {
  (@contribution(), @is_accepted, @on) == (other.contribution(), other.is_accepted, other.on)
    and @details.identity() == other.details.identity()
}

pub data Line {
  number: Int,
  email: Text,
  name: Text,
  answer: Answer,
  deadline: Date?,  // none if it can't be read, since only a new return needs one
  reason: Reason,
  message: Note,
  former_answer: Answer?,  // only for former_reading.stet
}

pub fn Line.address(self) -> Text { address_key(@email) }

pub fn Line.bounce(self) -> Bounce {
  Bounce { returned_on: @answer.on, reason: @reason, message: @message }
}

// A refusal begins with the heading of the first cell that can't be read.
pub fn read(row: Row) -> Line {
  if row.has_extra_cells {
    fail calls.invalid("It has more cells than there are headings, so some may be out of place.")
  }

  email = row.cell(:email)
  if not account.is_email(email) { fail refusal(:email, "That isn't an email address.") }
  answer = Answer {
    amount: amount_in(row.cell(:amount))
      else fail refusal(:amount, "Write it as $1,250.00, from $0.01 to $1,000,000."),
    payday: date_in(row.cell(:payday)) else fail bad_date(:payday),
    is_accepted: is_accepted(row.cell(:result)),
    on: date_in(row.cell(:date)) else fail bad_date(:date),
    details: details_in(row),
  }

  (reason, message) = if answer.is_accepted { (Reason.other, Note("")) } else { reason_in(row) }
  Line {
    number: row.number,
    email,
    name: row.cell(:name),
    answer,
    deadline: date_in(row.cell(:deadline)),
    reason,
    message,
    former_answer: former_reading.answer_in(row, answer),
  }
}

pub fn refusal(column: Column, why: Str) -> CallError { calls.invalid("{column.heading}: {why}") }

pub fn bad_date(column: Column) -> CallError {
  refusal(column, "It needs a real date, written as 2027-02-12 or 12/2/2027.")
}

fn is_accepted(result: Str) -> Bool {
  match result.lower_ascii() {
    "accepted" => true
    "returned" => false
    else => fail refusal(:result, "It has to be Returned or Accepted.")
  }
}

// Commas have to set off thousands, so that 412,50 isn't taken for $41,250.
pub fn amount_in(cell: Str) -> Amount? {
  figures = (cell.strip_prefix("$") else cell).trim()
  (whole, cents) = figures.cut('.')
  groups = whole.split(',').list()
  for i, group in groups {
    if not is_digits(group) { return none }
    if groups.size > 1 and (group.size > 3 or (i > 0 and group.size < 3)) { return none }
  }

  if not is_digits(cents else "0") { return none }
  Amount.of(try Dollars.read(figures.replace(",", "")))
}

fn date_in(cell: Str) -> Date? {
  [day, month, year] = cell.split('/').list()[..] else return Date.parse(cell)
  Date.parse("{year}-{month.pad_start(2, fill: '0')}-{day.pad_start(2, fill: '0')}")
}

fn is_digits(text: Str) -> Bool {
  not text.is_empty() and text.bytes.all(byte => byte.is_digit())
}

fn reason_in(row: Row) -> (Reason, Note) {
  words = row.cell(:reason)
  if words.is_empty() { fail refusal(:reason, "A return needs one.") }
  key = name_key(words)
  if Reason.all.first_where(it => name_key(it.label) == key) is some(known) { return (known, "") }
  (:other, Note.of(words) else fail refusal(:reason, "Keep this to 500 characters."))
}

fn details_in(row: Row) -> Details {
  fund_name = FundName.of(row.cell(:fund_name))
    else fail refusal(:fund_name, "It needs the fund's name, in up to 100 characters.")
  paid_into: Account = if is_self_managed(row) {
    :self_managed(SelfManaged {
      abn: detail(row, :abn),
      esa: detail(row, :esa),
      bsb: detail(row, :bsb),
      account_number: detail(row, :account_number),
    })
  } else {
    regulated_in(row)
  }

  Details { fund_name, member_name: detail(row, :member_name), account: paid_into }
}

// A report may have "N/A" or the like in the cells of the other kind of fund. A number that bounced
// may be wrong in any way, so it only takes a digit to count as one.
fn is_self_managed(row: Row) -> Bool {
  usi = compact(row.cell(:usi))
  if usi.is_empty() { return not compact(row.cell(:abn)).is_empty() }

  has_numbers = [Column.abn, :bsb, :account_number].all(
    column => compact(row.cell(column)).bytes.any(byte => byte.is_digit())
  )
  has_numbers and not typos.is_usi(usi) and not is_cut_short(row.cell(:usi))
}

pub fn regulated_in(row: Row) -> Account {
  :regulated(Regulated { usi: detail(row, :usi), member_number: detail(row, :member_number) })
}

// Excel saves a 14-digit USI as 5.18248E+13. Barring that would leave the real one unbarred.
fn is_cut_short(cell: Str) -> Bool {
  cell.cut_text("E+") is (figures, some(power))
    and is_digits(figures.replace(".", ""))
    and is_digits(power)
}

fn detail(row: Row, column: Column) -> Detail {
  cell = row.cell(column)
  if is_cut_short(cell) {
    fail refusal(column, "Excel has cut this number short. Take it from the original report.")
  }

  Detail.of(cell) else fail refusal(column, "Keep this to 100 characters.")
}
