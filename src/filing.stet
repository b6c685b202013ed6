// Saves a changed file, together with the entry in its history that says what changed.
import server/backend { Tx }
import server/private_rows { Private }
import ./employee_file { EmployeeFile }
import ./file_rules { is_fair_change }
import ./history { Entry, Kind }
import ./state { State }

pub fn save(
  edit db: State,
  edit tx: Tx,
  employee_id: Str,
  take file: EmployeeFile,
  kind: Kind,
  text: Str,
  note: Str = "",
) {
  proved require is_fair_change(state.saved_file(db, employee_id), file)

  claim db.files.differs_only_at(old db.files, employee_id)
  claim state.saved_file(db, employee_id) == old file

  put(edit db, employee_id, file)
  add_entry(edit db, edit tx, employee_id, kind, text, note)
}

// For a change that has added its own entries.
pub fn put(edit db: State, employee_id: Str, take file: EmployeeFile) {
  proved require is_fair_change(state.saved_file(db, employee_id), file)

  db.files.put(employee_id, Private(employee_id, file))
}

pub fn add_entry(edit db: State, edit tx: Tx, employee_id: Str, kind: Kind, text: Str, note: Str) {
  entry = Entry { at: tx.now, author_id: tx.user_id, kind, text, note }
  db.entries.insert((employee_id, tx.new_id()), Private(history.owner, entry))
}
