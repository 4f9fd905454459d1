// The plain version, written from SPEC.md and NOTES.md. It shares the program's records, but none
// of its logic. Amounts here are in cents.
import ./catalog { Flood }
import ./layer { Layer }
import ./stake { Stake }
import ./totals { LayerTotals, Question, Risk, Totals }

pub data Settlement { loss: Int, recovered: Int, retained: Int }

// A share of 100%, in millionths of a percent.
const all_units = 100_000_000

// An amount as the ledger writes it.
pub fn decimal(cents: Int) -> Text { "{cents / 100}.{(cents % 100).zero_pad(2)}" }

// The sum of the shares of the cent just above this loss, in those units.
pub fn units_bought(stakes: [Stake], loss: Int) -> Int {
  stakes.sum(stake => if stake.layer.from.units <= loss < stake.layer.to.units {
    stake.share.units
  } else {
    0
  })
}

// Settles a year one flood at a time, as a claims office would. Each layer has its yearly cap to
// spend. The retained amount is built from the parts that nobody pays, and not from the totals.
// `due` and `kept` are in cents times units, so nothing is rounded until the year ends.
pub fn settle(floods: [Flood], year: Int, stakes: [Stake]) -> Settlement {
  var year_loss = 0, kept: i128 = 0, due = List.filled(stakes.size, i128(0))
  var caps_left = stakes.map(stake => stake.layer.yearly_cap.units)
  var edges: List<Int> = [0, Int.max_value()]
  for stake in stakes { edges.extend([stake.layer.from.units, stake.layer.to.units]) }
  edges.sort()

  for flood in floods.filter(flood => flood.year == year) {
    year_loss += flood.loss.units
    for k in 1..edges.size {
      bottom = edges[k - 1]
      if flood.loss.units <= bottom { break }
      part = min(flood.loss.units, edges[k]) - bottom
      kept += i128(part) * (all_units - units_bought(stakes, bottom))
      for i, stake in stakes {
        if not stake.layer.from.units <= bottom < stake.layer.to.units { continue }
        paid = min(part, caps_left[i])
        caps_left[i] -= paid
        due[i] += i128(paid) * stake.share.units
        kept += i128(part - paid) * stake.share.units
      }
    }
  }

  kept += due.sum(amount => amount % all_units)
  expect kept % all_units == 0
  recovered = due.sum(amount => Int(amount / all_units))
  Settlement { loss: year_loss, recovered, retained: Int(kept / all_units) }
}

// Settles a year as if all of the layer had been offered and bought.
pub fn settle_whole(floods: [Flood], year: Int, layer: Layer) -> Settlement {
  settle(floods, year, [Stake { layer: Layer { ..layer, offered: 100 }, share: 100 }])
}

pub fn layer_totals(floods: [Flood], year_count: Int, layer: Layer) -> LayerTotals {
  var sums = LayerTotals {}
  for year in 1..=year_count {
    paid = settle_whole(floods, year, layer).recovered
    sums.paid.cents += paid
    if paid > 0 { sums.paid.years += 1 }
    if paid == layer.yearly_cap.units { sums.years_exhausted += 1 }
  }

  sums
}

pub fn risk(floods: [Flood], year_count: Int, stakes: [Stake], reserves: Int) -> Risk {
  var risk = Risk {}
  for year in 1..=year_count {
    retained = settle(floods, year, stakes).retained
    risk.retained_cents += retained
    if retained > reserves {
      risk.over_reserves.years += 1
      risk.over_reserves.cents += retained - reserves
    }
  }

  risk
}

pub fn recovered_from(floods: [Flood], year_count: Int, stake: Stake) -> i128 {
  List.filled_by(year_count, i => i128(settle(floods, i + 1, [stake]).recovered)).sum()
}

pub fn totals(floods: [Flood], year_count: Int, question: Question) -> Totals {
  reserves = question.reserves.units
  stakes = question.combinations.flat_map(combination => combination.stakes)
  Totals {
    uncovered: risk(floods, year_count, [], reserves),
    layers: question.layers.map(layer => layer_totals(floods, year_count, layer)),
    combinations: question.combinations.map(combination => {
      risk(floods, year_count, combination.stakes, reserves)
    }),
    recoveries: Map.of(stakes, stake => (stake, recovered_from(floods, year_count, stake))),
  }
}
