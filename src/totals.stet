// The sums over all the years that a report is made from, and what each of them should be.
import ./batch { Batch, listed_year, unlisted_year, year_matches }
import ./catalog { Flood, Year }
import ./combination { Combination, is_bought }
import ./layer { Layer }
import ./money { Amount }
import ./rules { FloodYear }
import ./stake { Stake }
import ./tally { Excess, Unit }

// Every layer of a combination has to be one of `layers`.
pub data Question { layers: List<Layer>, combinations: List<Combination>, reserves: Amount }

// `paid` has the years in which the layer pays anything, and the sum of its payouts.
pub data LayerTotals { paid: Excess = Excess {}, years_exhausted: Int = 0 }

// `over_reserves` compares each year's retained loss with the reserves.
pub data Risk { retained_cents: i128 = 0, over_reserves: Excess = Excess {} }

// Sums over all the years. The lists are in the order of the question's. `recoveries` has the cents
// recovered from each stake that a combination buys.
pub data Totals {
  uncovered: Risk,
  layers: List<LayerTotals>,
  combinations: List<Risk>,
  recoveries: Map<Stake, i128>,
}

pub data Priced { year_count: Year, flood_count: Size, totals: Totals }

// Years with no floods are within the reserves too.
pub fn Risk.years_within(self, year_count: Year) -> Int { year_count - @over_reserves.years }

pub fn Totals.add(edit self, other: Totals) {
  require @layers.size == other.layers.size, @combinations.size == other.combinations.size
  claim @layers.size == old @layers.size and @combinations.size == old @combinations.size
  claim every figure: Figure {
    @value(figure) == (old self).value(figure) + other.value(figure)
  }

  @uncovered.add(other.uncovered)
  for i, layer in other.layers {
    invariant every k in 0..@layers.size {
      every figure: LayerFigure {
        @layers[k].value(figure)
          == (old @layers)[k].value(figure) + if k < i { other.layers[k].value(figure) } else { 0 }
      }
    }

    @layers[i].add(layer)
  }

  for i, risk in other.combinations { @combinations[i].add(risk) }
  add_recoveries(edit @recoveries, other.recoveries)
}

fn add_recoveries(edit sums: Map<Stake, i128>, more: Map<Stake, i128>) {
  claim every key: Stake {
    (sums.get(key) else 0) == ((old sums).get(key) else 0) + (more.get(key) else 0)
  }

  for stake, cents in more {
    invariant every key: Stake {
      (sums.get(key) else 0)
        == ((old sums).get(key) else 0) + if _rest.has(key) { 0 } else { more.get(key) else 0 }
    }

    sums.get_or_insert(stake, 0) += cents
  }
}

fn Risk.add(edit self, other: Risk) {
  @retained_cents += other.retained_cents
  @over_reserves.add(other.over_reserves)
}

fn LayerTotals.add(edit self, other: LayerTotals) {
  @paid.add(other.paid)
  @years_exhausted += other.years_exhausted
}

// A Figure names one of the numbers in a Totals.
pub spec type Figure =
  | uncovered(RiskFigure)
  | layer(Int, LayerFigure)
  | combination(Int, RiskFigure)
  | recovery(Stake)

pub spec type LayerFigure = paid(Unit) | exhausted
pub spec type RiskFigure = retained | over_reserves(Unit)

pub spec fn Totals.value(self, figure: Figure) -> Int {
  match figure {
    :uncovered(which) => @uncovered.value(which)
    :layer(i, which) => if 0 <= i < @layers.size { @layers[i].value(which) } else { 0 }
    :combination(i, which) => if 0 <= i < @combinations.size {
      @combinations[i].value(which)
    } else {
      0
    }
    :recovery(stake) => @recoveries.get(stake) else 0
  }
}

pub spec fn LayerTotals.value(self, figure: LayerFigure) -> Int {
  match figure {
    :paid(unit) => @paid.amount(unit)
    :exhausted => @years_exhausted
  }
}

pub spec fn Risk.value(self, figure: RiskFigure) -> Int {
  match figure {
    :retained => @retained_cents
    :over_reserves(unit) => @over_reserves.amount(unit)
  }
}

// What one year adds to a figure, by the rules.
pub spec fn Question.value(self, figure: Figure, year: FloodYear) -> Int {
  match figure {
    :uncovered(which) => which.of_retained(year.loss, @reserves.units)
    :layer(i, which) => if 0 <= i < @layers.size { which.of_year(year, @layers[i]) } else { 0 }
    :combination(i, which) if 0 <= i < @combinations.size => {
      which.of_retained(year.retained(@combinations[i].stakes), @reserves.units)
    }
    :combination(_, _) => 0
    :recovery(stake) => if is_bought(stake, @combinations) { year.recovery(stake) } else { 0 }
  }
}

pub spec fn LayerFigure.of_year(self, year: FloodYear, layer: Layer) -> Int {
  match self {
    :paid(unit) => unit.of_gap(year.payout(layer))
    :exhausted => Int(year.payout(layer) == layer.yearly_cap.units)
  }
}

pub spec fn RiskFigure.of_retained(self, cents: Int, reserves: Int) -> Int {
  match self {
    :retained => cents
    :over_reserves(unit) => unit.of_gap(cents - reserves)
  }
}

// A figure for the years from `first` up to `end` of a plain list of floods.
pub spec fn Question.plain_total(
  self,
  figure: Figure,
  floods: [Flood],
  first: Int,
  end: Int,
) -> Int {
  range_list(first, end).sum(year => @value(figure, rules.year_of(floods, year)))
}

// Every figure is what the rules give for these floods, to the cent.
pub spec fn Priced.is_exact(self, question: Question, floods: [Flood]) -> Bool {
  @totals.is_for(question) and every figure: Figure {
    @totals.value(figure) == question.plain_total(figure, floods, 1, @year_count + 1)
  }
}

pub spec fn Totals.is_for(self, question: Question) -> Bool {
  @layers.size == question.layers.size and @combinations.size == question.combinations.size
}

// A figure for the first `count` years of a batch.
pub spec fn Question.batch_total(self, figure: Figure, batch: Batch, count: Int) -> Int {
  range_list(0, count).sum(position => @value(figure, batch.year_at(position)))
}

// No layer pays for a flood up to `floor`.
pub spec fn Question.has_no_layer_below(self, floor: Amount) -> Bool {
  (every layer in @layers { layer.from >= floor }) and every combination in @combinations {
    every stake in combination.stakes { stake.layer.from >= floor }
  }
}

// If a batch has a plain list's answers for a year, that year adds the same to every figure.
pub proof fn same_answers_same_value(
  question: Question,
  figure: Figure,
  batch: Batch,
  floods: [Flood],
  year: Int,
) {
  spec floor = batch.floor.units
  spec plain = rules.year_of(floods, year)

  require batch.is_sound(),
    question.has_no_layer_below(batch.floor),
    batch.has_year_of(floods, year)

  claim question.value(figure, batch.year(year)) == question.value(figure, plain)

  year_matches(batch, floods, year)
  if figure is :combination(i, _) and 0 <= i < question.combinations.size {
    rules.like_years_settle_alike(batch.year(year), plain, floor, question.combinations[i].stakes)
  }
}

// A year with no floods adds nothing to any figure.
pub proof fn quiet_year_adds_nothing(question: Question, figure: Figure) {
  spec quiet = FloodYear { loss: 0, floods: [] }
  claim question.value(figure, quiet) == 0
}

// So it doesn't matter which of those a batch lists.
pub proof fn total_by_year(
  question: Question,
  figure: Figure,
  batch: Batch,
  count: Int,
  first: Int,
  end: Int,
) {
  require batch.is_sound(), 0 <= count <= batch.years.size, first <= end
  require every i, year in batch.years { year >= first and (i < count) == (year < end) }
  decreases end - first
  claim question.batch_total(figure, batch, count)
    == range_list(first, end).sum(year => question.value(figure, batch.year(year)))

  if end == first { return }
  if count > 0 and batch.years[count - 1] == end - 1 {
    total_by_year(question, figure, batch, count - 1, first, end - 1)
    listed_year(batch, count - 1)
  } else {
    total_by_year(question, figure, batch, count, first, end - 1)
    unlisted_year(batch, end - 1)
    quiet_year_adds_nothing(question, figure)
  }
}
