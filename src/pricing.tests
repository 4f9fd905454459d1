import sim
import tasks
import ./by_range { years_per_batch }
import ./catalog { Catalog, Flood, Year }
import ./combination { Combination }
import ./grid { lane_count }
import ./layer { Layer }
import ./plain
import ./samples { Scale, buying, catalog_of }
import ./stake { Stake }
import ./tally { Excess }
import ./totals { LayerTotals }

fn price(
  catalog: Catalog,
  question: Question,
  core_count: Size,
  batch_size: Size = 1000,
) -> Totals {
  by_range.price(catalog, Pricer(question), core_count, batch_size).totals
}

// Year 1 is below both layers, and year 4 has no floods.
fn five_years() -> Catalog {
  rows: List<(Year, Amount)> = [(1, 10), (2, 14), (3, 25), (3, 18), (5, 40), (5, 3)]
  catalog_of(5, rows.map(((year, loss)) => Flood { year, loss }), 10)
}

fn lower() -> Layer {
  Layer { name: "lower", from: 10, to: 20, yearly_cap: 15, premium: 7 }
}

fn upper() -> Layer {
  Layer { name: "upper", from: 20, to: 30, yearly_cap: 20, premium: 4 }
}

test "five years, worked by hand" {
  layers = [lower(), upper()]
  combinations = [buying("both", layers), buying("upper only", [upper()])]
  totals = price(five_years(), Question { layers, combinations, reserves: 23 }, 1)

  // The lower layer pays 4, 15 and 10. The upper one pays 5 and 10.
  expect totals.layers == [
    LayerTotals { paid: Excess { years: 3, cents: 2900 }, years_exhausted: 1 },
    LayerTotals { paid: Excess { years: 2, cents: 1500 }, years_exhausted: 0 },
  ]

  // Years 3 and 5 each lose 43. With both layers they retain exactly the reserves.
  expect totals.uncovered
    == Risk { retained_cents: 11_000, over_reserves: Excess { years: 2, cents: 4000 } }
  expect totals.combinations == [
    Risk { retained_cents: 6600, over_reserves: Excess { years: 0, cents: 0 } },
    Risk { retained_cents: 9500, over_reserves: Excess { years: 2, cents: 2500 } },
  ]
}

test "part shares of the same five years, worked by hand" {
  stakes = [Stake { layer: lower(), share: 33.333333 }, Stake { layer: upper(), share: 50 }]
  question = Question {
    layers: [lower(), upper()],
    combinations: [Combination("parts", stakes)],
    reserves: 35,
  }

  totals = price(five_years(), question, 1)

  // The pool recovers 1.33, 4.99 and 3.33 from the lower layer, and 2.50 and 5 from the upper one.
  expect totals.layers.map(layer => layer.paid.cents) == [2900, 1500]
  expect totals.recoveries == Map.of_pairs([(stakes[0], i128(965)), (stakes[1], i128(750))])
  expect totals.combinations
    == [Risk { retained_cents: 9285, over_reserves: Excess { years: 1, cents: 51 } }]
}

test "totals match the plain version, in batches of any size" (size: u8, scale: Scale) {
  year_count = size % 40 + 1
  floods = samples.any_floods(year_count, scale)
  question = samples.any_question(scale)
  batch_size = sim.one_of([1, 7, 50, years_per_batch])
  totals = price(
    catalog_of(year_count, floods, floor_of(question.layers)),
    question,
    1 + Sim.below(3),
    batch_size,
  )
  expect totals == plain.totals(floods, year_count, question)
}

test "totals match the plain version when grids fill up" {
  floods = List.filled_by(3 * lane_count, i => Flood {
    year: i * 3 / 4 + 1,
    loss: Amount.units(2400 + i * 7 % 150),
  })

  layers = [lower(), upper()]
  question = Question { layers, combinations: [buying("both", layers)], reserves: 10 }
  totals = price(catalog_of(floods.size, floods), question, 1)
  expect totals.layers == layers.map(layer => plain.layer_totals(floods, floods.size, layer))
  expect totals.combinations
    == [plain.risk(floods, floods.size, question.combinations[0].stakes, 1000)]
}

// Such years share grids, and the lower layers leave all of them over the reserves.
test "totals match the plain version for tall towers and similar years" (reserves: u8) {
  layers = List.filled_by(6, i => Layer {
    name: "L{i}",
    from: Amount(20 * i),
    to: Amount(20 * i + 10 + Sim.below(11)),
    yearly_cap: Amount(10 + Sim.below(30)),
    premium: 1,
  })

  combinations = List.filled_by(8, i => samples.any_combination("C{i}", layers))
  question = Question { layers, combinations, reserves: Amount(reserves % 130) }
  floods = List.filled_by(20, i => Flood {
    year: i % 15 + 1,
    loss: Amount(sim.one_of([50, 112]) + Sim.below(8)),
  })

  expect price(catalog_of(15, floods), question, 1) == plain.totals(floods, 15, question)
}

test "a batch is refused if a layer could pay for a flood that it left out" {
  sim.allow_panics(1)
  floor = each(Amount(10), Amount(10.01))
  was_added = tasks.isolated(() => {
    var pricer = Pricer(Question { layers: [upper(), lower()], combinations: [], reserves: 1 })
    pricer.add(Batch { floor })
    true
  }) catch _ {
    false
  }

  expect was_added == (floor == lower().from)
}
