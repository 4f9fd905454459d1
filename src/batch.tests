import ./money { Amount }

test "small floods only count in their years' losses" {
  rows: List<(Year, Amount)> = [(1, 20), (2, 30), (2, 10), (2, 40), (4, 5), (7, 50), (99, 60)]
  var batch = Batch { floor: 10, years: [1, 2, 4, 7, 99], losses: [0, 0, 0, 0, 0] }, last = 0
  for (year, loss) in rows { batch.add_flood(edit last, Flood { year, loss }, loss > 10) }
  expect batch.losses == [2000, 8000, 500, 5000, 6000]

  var visits = List<(Int, List<Amount>)>(), cursor = Cursor {}
  while batch.next_covered_year(edit cursor) is some((position, floods)) {
    visits.push((position, floods.map(flood => flood.loss)))
  }

  expect visits == [(0, [20]), (1, [30, 40]), (3, [50]), (4, [60])]
}
