test "a year that's exactly at a threshold reaches it, but isn't over it" {
  expect excess_over([4, 5, 6, 15, 0], 5) == Excess { years: 2, cents: 11 }
  expect count_reaching([4, 5, 6, 15, 0], 5) == 3
}

test "a sum is exact when it's too large for an Int" {
  largest = Int.max_value()
  expect excess_over(List.filled(37, largest), 0) == Excess { years: 37, cents: i128(largest) * 37 }
}
