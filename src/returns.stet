// Recording a contribution that has come back.
import server/backend { Staff, Tx }
import server/private_rows { Private }
import ../share/payments { Return }
import ./access
import ./state { State }

export mutation record(
  staff: Staff,
  edit db: State,
  edit tx: Tx,
  employee_id: Text,
  returned: Return,
) {
  var file = access.file_for_payroll(db, staff, employee_id)
  file.record(tx.new_id(), returned)
  db.files.put(employee_id, Private(employee_id, file))
}
