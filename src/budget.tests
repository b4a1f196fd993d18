test "one stretch may use all of the work, and the others still get their shares" {
  var budget = Budget.new(400, 1024)
  budget.charge(399, 0, 256)
  expect budget.allows(0)

  budget.charge(1_000_000, 0, 256)
  expect not budget.allows(255) and budget.allows(256)

  budget.charge(297, 256, 1024)
  expect budget.allows(1023) and not budget.is_spent()

  budget.charge(3, 256, 1024)
  expect not budget.allows(each(0, 256, 512, 1023)) and budget.is_spent()
}

test "a ration holds work back for later" {
  var budget = Budget.new(100, 10)
  budget.ration(4)
  budget.charge(25, 0, 10)
  expect not budget.allows(0) and not budget.is_spent()

  budget.ration(3)
  expect budget.allows(0)
}

test "every command is in some stretch" (last: u32) {
  expect Budget.new(1000, Int(last) + 1).allows(Int(last))
}
