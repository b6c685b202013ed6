// What the server saves, and the rules that it follows. Rows are held in memory, and each change is
// synced to a log on disk before the reply is sent.
import server/members
import server/private_rows { Private }
import server/saved_state
import server/store
import ./dates
import ./employee_file { EmployeeFile }
import ./file_rules
import ./history { Entry }
import ./outcomes { Applied }
import ./roles { Role }

// A form shows the message that follows each `where`.
pub type UserName = Text
  where not it.is_blank() and it.char_count() <= 100, "Enter a name of up to 100 characters."

pub type State {
  pub names: store.Table<Text, UserName> = store.Table(),               // by user id
  pub files: store.Table<Text, Private<EmployeeFile>> = store.Table(),  // by user id

  // Each file's history, by user id and then oldest first.
  pub entries: store.Table<(Text, Text), Private<Entry>> = store.Table(),

  // The lines that imports have applied, by user id and then oldest first.
  pub imported: store.Table<(Text, Text), Imported, store.InMemory, ImportedBy> = store.Table(),

  // The ids of those who had an address until it was mended, by `addresses.address_key`.
  pub mended: store.Table<Text, Set<Text>> = store.Table(),
}

pub State is store.Tables

// An invitation's address can be mended, so a line is also found by the one that it had.
pub data Imported { address: Text, applied: Private<Applied> }
pub data ImportedBy { address: store.Index<Text> }

pub ImportedBy is store.Indexes<(Text, Text), Imported> {
  fn add_keys(edit self, _key: (Text, Text), line: Imported) { @address.add(line.address) }
}

pub const database = saved_state.Database<State>.new()

// Users sign in with an email address that they've shown is theirs. Their session is in a cookie.
pub const store_options: saved_state.Options = saved_state.Options {
  members: members.Options {
    token_transport: :cookie,
    names: :confirmed_emails,
    // So that an admin who leaves can be removed by another.
    top_role: Role.admin.rank(),
  },
}

pub State is saved_state.Stored {
  keeps_members = true
  keeps_jobs = true
  staff_role = Role.clerk.rank()  // The lowest rank for an export that takes `Staff`.

  // This runs after every change, whichever mutation or job made it, and nothing is saved if a rule
  // is broken. Each is also proved never to be broken, by its `proved require`.
  fn rules(before: State, after: State, edit tx: saved_state.Tx) {
    State { names, files, entries, imported, mended } = after
    is_payroll = tx.role >= Role.clerk.rank()

    only_own_name = names.all_changes(before.names, (id, _, _) => id == tx.user_id)
    kept_only_own_name =
      tx.keeps_rule("only payroll can set someone else's name", only_own_name or is_payroll)
    proved require kept_only_own_name

    is_owners = files.all_changes(before.files, (id, _, file) => file?.owner == id)
    kept_is_owners =
      tx.keeps_rule("a file belongs to its employee, and is never removed", is_owners)
    proved require kept_is_owners

    only_own_file = is_payroll or files.all_changes(before.files, (id, _, _) => id == tx.user_id)
    kept_only_own_file = tx.keeps_rule("only payroll can change someone else's file", only_own_file)
    proved require kept_only_own_file

    is_entered = files.all_changes(before.files, (id, _, _) => {
      entries.count_under(id) > before.entries.count_under(id)
    })

    kept_is_entered = tx.keeps_rule("each change to a file adds to its history", is_entered)
    proved require kept_is_entered

    is_fixed = entries.all_old_rows(before.entries, _ => false)
    kept_is_fixed = tx.keeps_rule("the history is never altered", is_fixed)
    proved require kept_is_fixed

    remembers = imported.all_old_rows(before.imported, _ => false)
    kept_remembers = tx.keeps_rule("an imported line is never forgotten", remembers)
    proved require kept_remembers

    stays_mended = mended.all_changes(before.mended, (_, _, ids) => ids is not none)
    kept_stays_mended = tx.keeps_rule("a mended address is never forgotten", stays_mended)
    proved require kept_stays_mended

    only_corrects = is_payroll or all_files_obey(before, after, file_rules.only_adds_own_correction)
    kept_only_corrects = tx.keeps_rule("an employee can only correct their details", only_corrects)
    proved require kept_only_corrects

    good_details = all_files_obey(before, after, file_rules.resends_use_good_details)
    kept_good_details = tx.keeps_rule(
      "a payment is only resent to the latest details, and not if they've bounced",
      good_details,
    )
    proved require kept_good_details

    one_step = all_files_obey(before, after, file_rules.amounts_move_one_step)
    kept_one_step =
      tx.keeps_rule("an amount is never dropped, and moves one step at a time", one_step)
    proved require kept_one_step

    as_sent = all_files_obey(before, after, file_rules.fund_has_what_was_sent)
    kept_as_sent = tx.keeps_rule("the fund only has or accepts the sum that was resent", as_sent)
    proved require kept_as_sent

    filed_settled = all_files_obey(before, after, file_rules.only_files_settled_cases)
    kept_filed_settled = tx.keeps_rule(
      "a case is only filed away once it's settled, and then never changes",
      filed_settled,
    )
    proved require kept_filed_settled

    listed_once = all_files_obey(before, after, file_rules.lists_nothing_twice)
    kept_listed_once = tx.keeps_rule("no amount is outstanding twice", listed_once)
    proved require kept_listed_once

    corrections_stay = all_files_obey(before, after, file_rules.keeps_corrections)
    kept_corrections_stay = tx.keeps_rule(
      "a correction is never dropped or altered, and stays turned down or withdrawn",
      corrections_stay,
    )
    proved require kept_corrections_stay

    new_details = all_files_obey(before, after, file_rules.corrections_are_new)
    kept_new_details =
      tx.keeps_rule("details that have bounced aren't taken as a correction", new_details)
    proved require kept_new_details

    proven = all_files_obey(before, after, file_rules.carries_over_proven_details)
    kept_proven = tx.keeps_rule(
      "a case only starts with details that were accepted, and haven't bounced or been replaced",
      proven,
    )
    proved require kept_proven

    stays_down = all_files_obey(before, after, file_rules.only_payroll_lifts_objections)
    kept_stays_down = tx.keeps_rule("only payroll can bring back turned-down details", stays_down)
    proved require kept_stays_down

    withdraws = all_files_obey(before, after, file_rules.withdraws_just_doubtful_details)
    kept_withdraws = tx.keeps_rule(
      "a strike-out withdraws the details that payroll has entered since, once no resend to them stands, and no others",
      withdraws,
    )
    proved require kept_withdraws

    today = dates.today(tx.now)
    in_order =
      all_files_obey(before, after, (was, now) => file_rules.dates_are_in_order(was, now, today))
    kept_in_order = tx.keeps_rule("a step is dated from the amount's last step to today", in_order)
    proved require kept_in_order
  }
}

// Tests each file that has changed, as it was and as it is now.
fn all_files_obey(
  before: State,
  after: State,
  rule: pure fn(EmployeeFile, EmployeeFile) -> Bool,
) -> Bool {
  after.files.all_changes(before.files, (id, was, now) => {
    reader = private_rows.read_as(id)
    rule(was?.read(reader) else EmployeeFile {}, now?.read(reader) else EmployeeFile {})
  })
}

// What the rules above will take this person's file to have been.
pub spec fn saved_file(db: State, id: Str) -> EmployeeFile {
  db.files.row(id)?.read(private_rows.read_as(id)) else EmployeeFile {}
}
