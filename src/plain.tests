// The plain version, written from SPEC.md. It shares the program's records, but none of its logic.
// Amounts here are in cents.
import ./catalog { Flood }
import ./layer { Layer }
import ./totals { LayerTotals, Question, Risk, Totals }

pub data Settlement { loss: Int, recovered: Int, retained: Int }

// Settles a year one flood at a time, as a claims office would. Each layer has its yearly cap to
// spend. The retained amount is built from the parts that nobody pays, and not from the totals.
// The layers go from the lowest to the highest.
pub fn settle(floods: [Flood], year: Int, layers: [Layer]) -> Settlement {
  var settlement = Settlement { loss: 0, recovered: 0, retained: 0 }
  var caps_left = layers.map(layer => layer.yearly_cap.units)
  for flood in floods.filter(flood => flood.year == year) {
    loss = flood.loss.units
    settlement.loss += loss

    var settled_up_to = 0
    for i, layer in layers {
      if loss <= layer.from.units { break }
      top = if loss < layer.to.units { loss } else { layer.to.units }
      claimed = top - layer.from.units
      paid = if claimed < caps_left[i] { claimed } else { caps_left[i] }
      caps_left[i] -= paid
      settlement.recovered += paid
      settlement.retained += layer.from.units - settled_up_to + (claimed - paid)
      settled_up_to = top
    }

    settlement.retained += loss - settled_up_to
  }

  settlement
}

pub fn layer_totals(floods: [Flood], year_count: Int, layer: Layer) -> LayerTotals {
  var sums = LayerTotals {}
  for year in 1..=year_count {
    paid = settle(floods, year, [layer]).recovered
    sums.paid.cents += paid
    if paid > 0 { sums.paid.years += 1 }
    if paid == layer.yearly_cap.units { sums.years_exhausted += 1 }
  }

  sums
}

pub fn risk(floods: [Flood], year_count: Int, layers: [Layer], reserves: Int) -> Risk {
  var risk = Risk {}
  for year in 1..=year_count {
    retained = settle(floods, year, layers).retained
    risk.retained_cents += retained
    if retained > reserves {
      risk.over_reserves.years += 1
      risk.over_reserves.cents += retained - reserves
    }
  }

  risk
}

pub fn totals(floods: [Flood], year_count: Int, question: Question) -> Totals {
  reserves = question.reserves.units
  Totals {
    uncovered: risk(floods, year_count, [], reserves),
    layers: question.layers.map(layer => layer_totals(floods, year_count, layer)),
    combinations: question.combinations.map(combination => {
      risk(floods, year_count, combination.layers, reserves)
    }),
  }
}
