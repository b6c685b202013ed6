fn regulated(usi: Str, member_number: Str, name: Str = "Ann Lee", fund: Str = "Wattle") -> Details {
  Details {
    fund_name: fund,
    member_name: name,
    account: :regulated(Regulated { usi, member_number }),
  }
}

fn self_managed(abn: Str, esa: Str, bsb: Str, account_number: Str) -> Details {
  account = SelfManaged { abn, esa, bsb, account_number }
  Details { fund_name: "Lee Family Fund", member_name: "Ann Lee", account: :self_managed(account) }
}

test "retyping details, or renaming the fund, doesn't make them different" {
  retyped = each(
    regulated("wat 0100 au", "AB-123"),
    regulated("WAT0100AU", " ab 1.23\u{200b}"),
    regulated("WAT0100AU", "AB123", name: " ANN   lee "),
    regulated("WAT0100AU", "AB123", fund: "Wattle Superannuation"),
  )
  expect retyped.identity() == regulated("WAT0100AU", "AB123").identity()
}

test "a change to any number, or to the name, makes details different" {
  changed = each(
    regulated("WAT0101AU", "AB123"),
    regulated("WAT0100AU", "AB0123"),
    regulated("WAT0100AUA", "B123"),
    regulated("WAT0100AU", "AB123", name: "Ann Lee-Wong"),
  )
  expect changed.identity() != regulated("WAT0100AU", "AB123").identity()
}

test "each of a self-managed fund's numbers counts" {
  changed = each(
    self_managed("9", "b", "3", "4"),
    self_managed("1", "z", "3", "4"),
    self_managed("1", "b", "9", "4"),
    self_managed("1", "b", "3", "9"),
  )
  expect changed.identity() != self_managed("1", "b", "3", "4").identity()
}

expect regulated("WAT0100AU", "4471").summary() == "Wattle, member 4471"
expect regulated("WAT0100AU", " ").summary() == "Wattle, no member number"
expect self_managed("1", "b", "3", "4").summary() == "Lee Family Fund, account 4"
