fn between(from: Amount, to: Amount) -> Layer {
  Layer { name: "A", from, to, yearly_cap: 75, premium: 10 }
}

test "a layer owes the part of a loss between its two amounts" {
  layer = between(100, 150)
  expect layer.owed_for(0) == 0 and layer.owed_for(100) == 0
  expect layer.owed_for(100.01) == 0.01 and layer.owed_for(149.99) == 49.99
  expect layer.owed_for(150) == 50 and layer.owed_for(1_000_000) == 50
}

test "a year's payout stops at the yearly cap" {
  layer = between(100, 150)
  expect layer.paid_of(74.99) == 74.99 and layer.paid_of(75.01) == 75
}

test "a layer covers the cents from its start up to its end" {
  layer = between(100, 150)
  expect layer.covers(100) and layer.covers(149.99)
  expect not layer.covers(99.99) and not layer.covers(150)
}
