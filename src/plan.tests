const bank = Placement { building: :bank, street: 1, lot: 1, first: 1, last: 3 }

fn plan_with_bank() -> Plan {
  var plan = Plan.new()
  plan.place(bank)
  plan
}

test "a lot can't be shared, even for one era or by half of a wide building" {
  var plan = plan_with_bank()
  inn = Placement { building: :inn, street: 1, lot: each(1, 2), first: 3, last: 4 }
  expect plan.place(inn) fails LotTaken { .. }
  expect plan.obstacle(inn) == bank and plan.placements == [bank]
}

test "a building can go next door, behind, or on the same lot afterward" {
  var plan = plan_with_bank()
  (street, lot, first) = each((1, 0, 1), (1, 3, 1), (2, 1, 1), (1, 1, 4))
  inn = Placement { building: :inn, street, lot, first, last: 4 }
  plan.place(inn)
  expect plan.placements == [bank, inn]
}

test "placing a building again moves it, and it isn't in its own way" {
  var plan = plan_with_bank()
  moved = Placement { ..bank, lot: 2 }
  plan.place(moved)
  expect plan.placements == [moved] and plan.find(:bank) == moved
  plan.remove(:bank)
  expect plan.find(:bank) is none
}

test "a span grows to reach an era, and shrinks only at its ends" {
  expect bank.toggled(5) == Placement { ..bank, last: 5 }
  expect bank.toggled(0) == Placement { ..bank, first: 0 }
  expect bank.toggled(1) == Placement { ..bank, first: 2 }
  expect bank.toggled(3) == Placement { ..bank, last: 2 }
  expect bank.toggled(2) is none
  expect Placement { ..bank, last: 1 }.toggled(1) is none
}
