// Each account has one role, which is saved as its rank (`user.role`). An export that takes `Staff`
// in place of `User` refuses anyone whose rank is below a clerk's.
import calls

pub table Role | label: Str      | phrase: Str {
  employee     | "Employee"      | "an employee"
  clerk        | "Payroll clerk" | "a payroll clerk"
  admin        | "Administrator" | "an administrator"
}

// The gap is for roles that are added later, since a saved rank can't change its meaning.
pub table Role.rank(self) -> Int {
  :employee => 0
  :clerk    => 1
  :admin    => 5
}

pub fn with_rank(rank: Int) -> Role {
  Role.all.filter(role => role.rank() <= rank).max_by(role => role.rank()) else :employee
}

pub fn check_is_admin(rank: Int) {
  if rank < Role.admin.rank() {
    fail calls.forbidden("Only an administrator can give out roles.")
  }
}
