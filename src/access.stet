// Who may see what. A saved file can only be opened here, so queries and mutations get theirs from
// these functions. An export that takes `Staff` has already refused anyone who isn't in payroll.
import calls
import server/backend { Staff }
import server/private_rows { Private }
import ./employee_file { EmployeeFile }
import ./state { State }

// Payroll may open anyone's file. It's empty if nothing of theirs has ever come back.
pub fn file_for_payroll(db: State, _staff: Staff, employee_id: Str) -> EmployeeFile {
  if not db.names.has(employee_id) { fail calls.not_found("There's no such employee.") }
  stored = db.files.get(employee_id) else return EmployeeFile {}
  stored.read(private_rows.read_as(employee_id)) else panic("a file is kept under its owner's id")
}
