fn candidates_of(rows: [(Amount, Int)]) -> List<Candidate> {
  rows.map(((premium, years_within)) => Candidate { premium, years_within })
}

test "a part of a year counts as a whole one" {
  expect years_needed(99.5, 1000) == 995 and years_needed(99.5, 1001) == 996
  expect years_needed(1.000001, 100) == 2 and years_needed(0, 10) == 0
  expect years_needed(100, Int.max_value()) == Int.max_value()
}

test "a cheaper combination that misses by one year is passed over" {
  expect recommend(candidates_of([(9, 1000), (1, 994), (5, 995)]), 99.5, 1000) == 2
}

test "a tie in premium goes to the safer combination, and then to the first" {
  expect recommend(candidates_of([(5, 995), (5, 997), (5, 997), (5, 996)]), 99.5, 1000) == 1
}

test "nothing is recommended if nothing meets the target" {
  expect recommend(candidates_of([(1, 999), (2, 0)]), 100, 1000) is none
  expect recommend([], 0, 1000) is none
}

test "a tie in premium goes to the current combination, over a safer or an earlier one" {
  current = each(0..4)
  candidates = candidates_of([(5, 995), (5, 997), (5, 997), (5, 996), (6, 1000)])
  expect recommend(candidates, 99.5, 1000, current) == current
}

test "a saving of one cent beats the current combination, and the others tie as usual" {
  candidates = candidates_of([(5, 1000), (4.99, 995), (4.99, 997), (4.99, 997)])
  expect recommend(candidates, 99.5, 1000, current: 0) == 2
}

test "a current combination that misses by one year is passed over, whatever it costs" {
  premium: Amount = each(0, 5, 9)
  expect recommend(candidates_of([(premium, 994), (5, 995)]), 99.5, 1000, current: 0) == 1
  expect recommend(candidates_of([(premium, 994)]), 99.5, 1000, current: 0) is none
}
