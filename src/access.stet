// Who may see what. Saved files and their histories can only be opened here, so queries and
// mutations get theirs from these functions. An export that takes `Staff` has already refused
// anyone who isn't in payroll, and only the server's library can make a `Staff` or a `User`.
import calls
import server/backend { Staff, User }
import server/private_rows { Private }
import ./employee_file { Case, EmployeeFile }
import ./history { Entry }
import ./outcomes { Applied }
import ./state { State }

// A file is empty if nothing of that person's has ever come back.
pub fn own_file(db: State, user: User) -> EmployeeFile {
  claim result == state.saved_file(db, user.id)

  stored = db.files.get(user.id) else return EmployeeFile {}
  open_own(user, stored) else panic("a file is kept under its owner's id")
}

pub fn open_own(user: User, stored: Private<EmployeeFile>) -> EmployeeFile? {
  claim (result is not none) == (stored.owner == user.id)

  stored.read(private_rows.read_as(user.id))
}

pub fn file_for_payroll(db: State, staff: Staff, employee_id: Str) -> EmployeeFile {
  claim if succeeds { result == state.saved_file(db, employee_id) }

  if not db.names.has(employee_id) { fail calls.not_found("There's no such employee.") }
  stored = db.files.get(employee_id) else return EmployeeFile {}
  open_filed(staff, employee_id, stored)
}

fn open_filed(staff: Staff, id: Str, stored: Private<EmployeeFile>) -> EmployeeFile {
  if stored.owner != id { panic("a file is kept under its owner's id") }
  open_for_payroll(staff, stored)
}

// Each file, with its employee's id.
pub fn all_files(db: State, staff: Staff) -> List<(Text, EmployeeFile)> {
  claim every id: Text {
    result.count(it => it.0 == id) == if db.files.row(id) is none { 0 } else { 1 }
  }

  claim every (id, file) in result { file == state.saved_file(db, id) }

  db.files.all().to_list().map(((id, stored)) => (id, open_filed(staff, id, stored)))
}

// Oldest first.
pub fn history(db: State, staff: Staff, employee_id: Str) -> List<Entry> {
  db.entries.all().under(employee_id).values().map(stored => open_for_payroll(staff, stored))
}

// The part of that since this case opened. An entry's id and a payment's both come from
// `tx.new_id`, so they sort in the order that they were made.
pub fn case_history(db: State, staff: Staff, employee_id: Str, open: Case) -> List<Entry> {
  first = open.payments.first() else return []
  db.entries.all()
    .under(employee_id)
    .after((employee_id, first.id))
    .values()
    .map(stored => open_for_payroll(staff, stored))
}

// The lines that have been imported for this person, or under this address.
pub fn applied_lines(db: State, staff: Staff, employee_id: Text?, address: Str) -> List<Applied> {
  var found = db.imported.all_with_key(it => it.address, address).values()
  if employee_id is some(id) {
    found += db.imported.all().under(id).values().filter(line => line.address != address)
  }

  found.map(line => open_for_payroll(staff, line.applied))
}

pub fn open_for_payroll<T: Copy + Owned>(_staff: Staff, stored: Private<T>) -> T {
  stored.read(private_rows.read_as(stored.owner)) else panic("that's its owner")
}
