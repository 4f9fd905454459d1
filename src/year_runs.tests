import sim
import ./samples { Scale }

fn YearRuns.try_floods(edit self, floods: [Flood]) -> Bool {
  @try_add(floods.map(flood => Int(flood.year)), floods.map(flood => flood.loss.units))
}

test "floods in order are added up, wherever they're cut" (size: u8, is_tiny: Bool) {
  scale = if is_tiny { Scale.tiny } else { Scale.billions }
  floods = samples.any_floods(size % 80, scale).sorted_by(flood => flood.year)
  (floor, cut) = (samples.any_amount(scale), Sim.below(floods.size + 1))
  var runs = YearRuns(floor)
  expect runs.try_floods(floods[..cut]) and runs.try_floods(floods[cut..])

  years = floods.chunks_by(flood => flood.year)
  expect runs.batch == Batch {
    floor,
    years: years.map(own => own[0].year),
    losses: years.map(own => own.sum(flood => flood.loss.units)),
    covered: floods.filter(flood => flood.loss > floor),
  }
}

test "one flood that's out of order is noticed, wherever it is" {
  for early in 1..140 {
    floods =
      List.filled_by(140, i => Flood { year: if i == early { 1 } else { 2 + i / 3 }, loss: 1 })
    var runs = YearRuns(0)
    expect not (runs.try_floods(floods[..5]) and runs.try_floods(floods[5..]))
  }
}

test "it gives up on a year that's too large" {
  var runs = YearRuns(0)
  expect runs.try_add([1], [Int.max_value()]) and not runs.try_add([1], [1])
}
