// Where an employee's super is paid.

pub type FundName = Text
  where not it.is_blank() and it.char_count() <= 100,
    "Enter the fund's name, in up to 100 characters."

// Details that have bounced may be wrong in any way, or blank, and still have to be recorded.
pub type Detail = Text where it.char_count() <= 100, "Keep this to 100 characters."

// An industry or retail fund, which is found by its unique superannuation identifier.
pub data Regulated { usi: Detail, member_number: Detail }

// A self-managed fund. `esa` is the electronic service address that gets the payment's message.
pub data SelfManaged { abn: Detail, esa: Detail, bsb: Detail, account_number: Detail }

pub type Account = regulated(Regulated) | self_managed(SelfManaged)

pub data Details { fund_name: FundName, member_name: Detail, account: Account }
