// Compares the combinations, and writes the result for a person to read.
import printf
import unicode { Align }
import ./catalog { Flood, Year }
import ./choice { Candidate, Target }
import ./combination { Combination, no_cover }
import ./layer { Layer }
import ./money { Amount, Money, percent_text }
import ./rules { year_of }
import ./share { whole }
import ./stake { Stake }
import ./totals { LayerTotals, Priced, Question, Risk, Totals }

type ShownPercent = Decimal(3)

// `current` and `recommended` are positions in the question's combinations.
pub type Report {
  question: Question,
  target: Target,
  year_count: Year,
  flood_count: Size,
  totals: Totals,
  current: Int?,
  pub readonly recommended: Int?,
}

// Over all the years of a plain list of floods, the combination keeps enough of them within the
// reserves. Nothing is rounded.
spec fn Report.is_met_by(self, combination: Combination, floods: [Flood]) -> Bool {
  years_within = range_list(1, @year_count + 1).count(year => {
    year_of(floods, year).retained(combination.stakes) <= @question.reserves.units
  })

  years_within * 100 * 1_000_000 >= @target.units * @year_count
}

// The combination that's recommended meets the target, and no cheaper one does. If none is
// recommended, none meets it.
spec fn Report.recommends_well(self, floods: [Flood]) -> Bool {
  proposed = @question.combinations
  position = @recommended else return every other in proposed { not @is_met_by(other, floods) }
  proposed.get(position) is some(chosen)
    and @is_met_by(chosen, floods)
    and every other in proposed {
      other.premium >= chosen.premium or not @is_met_by(other, floods)
    }
}

// A current cover that meets the target is recommended, unless a cheaper one is.
spec fn Report.only_changes_to_save(self, floods: [Flood]) -> Bool {
  proposed = @question.combinations
  every i, held in proposed {
    if @current == i and @is_met_by(held, floods) {
      @recommended is some(position)
        and proposed.get(position) is some(chosen)
        and (position == i or chosen.premium < held.premium)
    }
  }
}

// A row's recovered and retained sums are each those of the rules, and add up to the years' losses.
spec fn Report.adds_up(self, risk: Risk, stakes: [Stake], floods: [Flood]) -> Bool {
  years = range_list(1, @year_count + 1)
  recovered = @recovered_cents(risk)
  recovered == years.sum(year => year_of(floods, year).recovered(stakes))
    and risk.retained_cents == years.sum(year => year_of(floods, year).retained(stakes))
    and recovered + risk.retained_cents == years.sum(year => year_of(floods, year).loss)
}

pub fn Report.new(
  take priced: Priced,
  take question: Question,
  target: Target,
  current: Int?,
) -> Report {
  claim result.question == question and result.target == target and result.current == current
  claim result.year_count == priced.year_count and result.totals == priced.totals
  claim every floods: List<Flood> {
    if priced.is_exact(question, floods) { result.recommends_well(floods) }
  }

  claim every floods: List<Flood> {
    if priced.is_exact(question, floods) { result.only_changes_to_save(floods) }
  }

  claim every floods: List<Flood> {
    every i, combination in question.combinations {
      if priced.is_exact(question, floods) {
        result.adds_up(result.totals.combinations[i], combination.stakes, floods)
      }
    }
  } by {
    sums_are_exact(priced, question, floods, i)
  }

  spec given = priced
  Priced { year_count, flood_count, totals } = take priced
  candidates = List.filled_by(question.combinations.size, i => Candidate {
    premium: question.combinations[i].premium,
    years_within: totals.combinations[i].years_within(year_count),
  })

  prove every floods: List<Flood> {
    every i, combination in question.combinations {
      if given.is_exact(question, floods) {
        candidates[i].years_within == range_list(1, year_count + 1).count(year => {
          year_of(floods, year).retained(combination.stakes) <= question.reserves.units
        })
      }
    }
  } by {
    sums_are_exact(given, question, floods, i)
  }

  prove every floods: List<Flood> {
    every i, risk in totals.combinations {
      if given.is_exact(question, floods) {
        0 <= risk.retained_cents <= totals.uncovered.retained_cents
      }
    }
  } by {
    sums_are_exact(given, question, floods, i)
  }

  recommended = choice.recommend(candidates, target, year_count, current)
  Report { question, target, year_count, flood_count, totals, current, recommended }
}

pub fn Report.text(self) -> Text {
  [@heading(), @layer_table(), @combination_table(), @verdict()].join("\n")
}

fn Report.heading(self) -> Text {
  "Catalog: {counted(@flood_count, "flood")} in {counted(@year_count, "year")}\n"
    + "Target: {percent_text(@target)} of years ({@years_needed().with_commas()})"
    + " within reserves of {shown(@question.reserves)}\n"
}

fn Report.layer_table(self) -> Text {
  var rows: List<List<Text>> = [
    ["Layer", "From", "To", "Yearly cap", "Premium", "Expected payout", "Pays", "Exhausted"],
  ]

  for i, layer in @question.layers { rows.push(@layer_row(layer, @totals.layers[i])) }
  if @question.layers.any(layer => layer.offered < whole) {
    rows[0].push("Offered")
    for i, layer in @question.layers { rows[i + 1].push(percent_text(layer.offered)) }
  }

  table_text(rows)
}

// Chances are rounded up, so one that's shown as 0 never happened.
fn Report.layer_row(self, layer: Layer, totals: LayerTotals) -> List<Text> {
  [
    layer.name,
    shown(layer.from),
    shown(layer.to),
    shown(layer.yearly_cap),
    shown(layer.premium),
    @per_year(totals.paid.cents),
    @percent_of_years(totals.paid.years, :ceiling),
    @percent_of_years(totals.years_exhausted, :ceiling),
  ]
}

fn Report.combination_table(self) -> Text {
  var rows: List<List<Text>> = [
    ["", "", "Expected", "Expected", "Expected", "Years within", "Share"],
    [
      "Combination", "Premium", "recovered", "retained", "shortfall", "reserves", "of years",
      "Target",
    ],
    @combination_row(no_cover, 0, @totals.uncovered),
  ]

  for i, combination in @question.combinations {
    rows.push(@combination_row(combination.name, combination.premium, @totals.combinations[i]))
  }

  table_text(rows)
}

// The percentage is rounded down, so a near miss never looks as if it met the target.
fn Report.combination_row(self, name: Str, premium: Amount, risk: Risk) -> List<Text> {
  years_within = risk.years_within(@year_count)
  [
    name,
    shown(premium),
    @per_year(@recovered_cents(risk)),
    @per_year(risk.retained_cents),
    @per_year(risk.over_reserves.cents),
    years_within.with_commas(),
    @percent_of_years(years_within, :floor),
    if years_within >= @years_needed() { "met" } else { "missed" },
  ]
}

fn Report.recovered_cents(self, risk: Risk) -> i128 {
  require 0 <= risk.retained_cents <= @totals.uncovered.retained_cents

  @totals.uncovered.retained_cents - risk.retained_cents
}

fn Report.verdict(self) -> Text {
  position = @recommended else return "No proposed combination meets the target.\n"
  chosen = @question.combinations[position]
  var verdict = printable_line(recommendation(chosen))
  if @current is some(current) {
    verdict.add(printable_line(@change_in_premium(current, position)))
  }

  if needs_placement(chosen) { verdict.add("\n{@placement_table(chosen.stakes)}") }
  verdict
}

fn recommendation(chosen: Combination) -> Text {
  names = chosen.stakes.map(stake => stake_name(stake))
  layers = if names.is_empty() { "no layers" } else { names.join(" + ") }
  "Recommended: {chosen.name} ({layers}), for a premium of {shown(chosen.premium)}"
}

fn stake_name(stake: Stake) -> Text {
  if stake.share == whole { return stake.layer.name }
  "{percent_text(stake.share)} of {stake.layer.name}"
}

fn Report.change_in_premium(self, current: Int, chosen: Int) -> Text {
  if chosen == current { return "No change from the current cover." }
  held = @question.combinations[current]
  change: Money = @question.combinations[chosen].premium - held.premium
  "Change in premium from {held.name}: {shown(change)}"
}

// For whole layers, the table of layers already has what the broker needs.
fn needs_placement(chosen: Combination) -> Bool { chosen.stakes.any(stake => stake.share < whole) }

// What the broker has to place. Every amount is for the share bought.
fn Report.placement_table(self, stakes: [Stake]) -> Text {
  var rows: List<List<Text>> = [["Layer", "Bought", "Yearly cap", "Premium", "Expected payout"]]
  for stake in stakes {
    recovered = @totals.recoveries.get(stake) else panic("every stake that's bought is priced")
    rows.push([
      stake.layer.name,
      percent_text(stake.share),
      shown(stake.yearly_cap()),
      shown(stake.premium()),
      @per_year(recovered),
    ])
  }

  table_text(rows)
}

fn Report.years_needed(self) -> Int { choice.years_needed(@target, @year_count) }

fn Report.per_year(self, cents: i128) -> Text {
  mean = cents.div_round(@year_count, :half_up) else panic("there's at least one year")
  shown(Amount.units(Int(mean)))
}

fn Report.percent_of_years(self, years: Int, rounding: Round) -> Text {
  percent = ShownPercent(100).mul_div(years, @year_count, rounding) else panic("it's at most 100")
  "{percent}%"
}

// Names come from the user's files, and mustn't add a line or control the terminal.
fn printable_line(text: Str) -> Text { "{printf.replace_control_chars(text)}\n" }

fn table_text(rows: [List<Text>]) -> Text {
  column_count = rows.map(row => row.size).max() else 0
  alignments = List.filled_by(column_count, i => if i == 0 { Align.left } else { Align.right })
  unicode.format_table(rows, alignments)
}

fn shown(amount: Money) -> Text { amount.text().with_commas() }

expect shown(-0.01) == "-0.01" and shown(-125) == "-125.00" and shown(-125_000) == "-125,000.00"

fn counted(count: Int, noun: Str) -> Text {
  "{count.with_commas()} {noun}{if count == 1 { "" } else { "s" }}"
}

proof fn sums_are_exact(priced: Priced, question: Question, floods: [Flood], i: Int) {
  require priced.is_exact(question, floods), 0 <= i < question.combinations.size

  spec years = range_list(1, priced.year_count + 1)
  spec stakes = question.combinations[i].stakes
  spec risk = priced.totals.combinations[i]
  spec loss = priced.totals.uncovered.retained_cents
  claim loss == years.sum(year => year_of(floods, year).loss)
  claim 0 <= risk.retained_cents <= loss
  claim risk.retained_cents == years.sum(year => year_of(floods, year).retained(stakes))
  claim loss - risk.retained_cents == years.sum(year => year_of(floods, year).recovered(stakes))
  claim priced.year_count - risk.over_reserves.years
    == years.count(year => year_of(floods, year).retained(stakes) <= question.reserves.units)

  prove every year in years { year_of(floods, year).retained(stakes) >= 0 } by {
    rules.amounts_add_up(year_of(floods, year), stakes)
  }

  prove loss == priced.totals.value(:uncovered(:retained))
  prove risk.retained_cents == priced.totals.value(:combination(i, :retained))
  prove risk.over_reserves.years == priced.totals.value(:combination(i, :over_reserves(:years)))
  prove every year in years {
    year_of(floods, year).recovered(stakes)
      == year_of(floods, year).loss - year_of(floods, year).retained(stakes)
  } by {
    rules.amounts_add_up(year_of(floods, year), stakes)
  }
}
