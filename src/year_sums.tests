test "sums widen as they grow, and leave their neighbors alone" (additions: List<(u8, u64)>) {
  var sums = YearSums(5, 1), expected = List.filled(5, 0)
  for (place, bits) in additions {
    (slot, cents) = (place % 5, Int(bits >> (1 + place % 63)))
    sum = expected[slot].checked_add(cents)
    expect sums.add(slot, u64(cents)) == (sum is not none)
    expected[slot] = sum else expected[slot]
    expect List.filled_by(5, i => sums.get(i)) == expected
  }
}

test "a sum may be the largest Int, and no more" {
  var sums = YearSums(2)
  expect sums.add(0, u64(Int.max_value() - 1)) and sums.add(0, 1) and not sums.add(0, 1)
  expect sums.get(0) == Int.max_value() and sums.get(1) == 0
}
