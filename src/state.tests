// These tests break each rule in `State.rules` on purpose. The mutations never do, so nothing else
// would notice if a rule were weakened or removed.

const clerk = Role.clerk.rank()

// Returns whether the rules let `user_id` make this edit, starting from a State in which Ann has
// a file.
fn is_allowed(user_id: Str, role: Int = 0, make_edit: fn(edit State)) -> Bool {
  var before = State {}
  before.files.insert("ann", Private("ann", EmployeeFile {}))
  var after = copy before, tx = saved_state.fake_tx(user_id, Moment.epoch(), role)
  make_edit(edit after)
  saved_state.run_rules(before, after, edit tx)
  tx.broken_rule is none  // It's an Error, whose text() is the rule's message, or else its name.
}

test "only payroll can set someone else's name" {
  expect is_allowed("ann", current => current.names.put("ann", "Ann"))
  expect not is_allowed("bo", current => current.names.put("ann", "Ann"))
  expect is_allowed("bo", clerk, current => current.names.put("ann", "Ann"))
}

test "a file belongs to its employee, and is never removed" {
  expect is_allowed(
    "pat",
    clerk,
    current => current.files.put("bo", Private("bo", EmployeeFile {})),
  )
  expect not is_allowed(
    "pat",
    clerk,
    current => current.files.put("bo", Private("ann", EmployeeFile {})),
  )
  expect not is_allowed("pat", clerk, current => current.files.remove("ann"))
}
