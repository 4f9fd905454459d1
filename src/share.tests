test "a share is a percentage above 0 and at most 100, which may end in %" {
  expect read_share("40") == 40 and read_share("8.5625%") == 8.5625
  expect read_share("0.000001") == 0.000001 and read_share("100%") == whole
  expect read_share("4e1") == 40 and read_share("40.0000000") == 40
  expect read_share(each("0", "-5", "100.000001", "40.0000001", "1e30")) is none
  expect read_share(each("", "%", "40%%", "40 %", "%40", "half")) is none
}

test "a share of an amount is only rounded if it isn't a whole number of cents" {
  expect share_rounded_down(0.03, 50) == 0.01 and share_rounded_up(0.03, 50) == 0.02
  expect share_rounded_down(0.04, 50) == 0.02 and share_rounded_up(0.04, 50) == 0.02
  expect share_rounded_down(0.01, 99.999999) == 0 and share_rounded_up(0.01, 0.000001) == 0.01
  expect share_rounded_up(0, 50) == 0
}

test "shares of the largest amount are exact" {
  expect share_rounded_down(money.largest, whole) == money.largest
  expect share_rounded_up(money.largest, whole) == money.largest
  expect share_rounded_down(money.largest, 0.000001) == 922_337_203.68
  expect share_rounded_up(money.largest, 99.999999) == money.largest - 922_337_203.68
}
