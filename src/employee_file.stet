// All that's known about one employee's returned contributions.
import ../share/payments { Return }
import ./payment { Payment }

pub data EmployeeFile { payments: List<Payment> = [] }

pub fn EmployeeFile.record(edit self, id: Str, original: Return) {
  @payments.push(Payment { id, original })
}
