// Payroll's record of who did what in each case. Entries are only ever added.

// The owner of every entry. No account has this id, so no employee can open one.
pub const owner = "payroll"

pub type Kind = returned | corrected | resent | accepted

// `text` is written once, so that it goes on saying what was true at the time.
pub data Entry { at: Moment, author_id: Text, kind: Kind, text: Text, note: Text = "" }
