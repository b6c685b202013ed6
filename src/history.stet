// Payroll's record of who did what in each case. Entries are only ever added.
import time { Date }

// The owner of every entry. No account has this id, so no employee can open one.
pub const owner = "payroll"

pub table Channel | label: Str     | phrase: Str {
  phone           | "Phone call"   | "by phone"
  text_message    | "Text message" | "by text message"
  in_person       | "In person"    | "in person"
  email           | "Email"        | "by email"
  letter          | "Letter"       | "by letter"
}

pub data Reminder { channel: Channel, on: Date }

pub type Kind = returned | corrected | resent | accepted | reminded(Reminder) | noted | amended

// `text` is written once, so that it goes on saying what was true at the time.
pub data Entry { at: Moment, author_id: Text, kind: Kind, text: Text, note: Text = "" }
