const packing = Packing { slot_bits: 1 }

// Returns whether it was added.
fn YearSums.add_one(edit self, slot: Int, cents: Int) -> Bool {
  @add([packing.entry(slot + 1, cents, is_covered: false)], packing) == 1
}

test "sums widen as they grow, and leave their neighbors alone" (additions: List<(u8, u64)>) {
  var sums = YearSums(2, 1), expected = List.filled(2, 0)
  for (place, bits) in additions {
    (slot, cents) = (place % 2, Int(bits >> (2 + place / 2 % 62)))
    sum = expected[slot].checked_add(cents)
    expect sums.add_one(slot, cents) == (sum is not none)
    expected[slot] = sum else expected[slot]
    expect List.filled_by(2, i => sums.get(i)) == expected
  }
}

test "a sum may be the largest Int, and no more" {
  var sums = YearSums(2)
  half = Int.max_value() / 2
  expect sums.add_one(0, half) and sums.add_one(0, half) and sums.add_one(0, 1)
  expect not sums.add_one(0, 1)
  expect sums.get(0) == Int.max_value() and sums.get(1) == 0
}
