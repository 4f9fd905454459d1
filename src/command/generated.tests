// Compares the whole command with the plain version, on generated studies.
import sim
import server/scenarios { CommandResult }
import ../catalog { Flood }
import ../combination { Combination }
import ../money { Amount, Money }
import ../plain
import ../samples { Scale }
import ../totals { Question }
import ./plain_text { mean, percentage, share_text, verdict_lines }
import ./study { Study, with_tool }

fn study_of(floods: [Flood], year_count: Int, question: Question, percent: Int) -> Study {
  quotes = question.layers.map(layer => {
    "{layer.name},{layer.from},{layer.to},{layer.yearly_cap},{layer.premium},{layer.offered}\n"
  })

  plans = question.combinations.map(combination => {
    entries = combination.stakes.map(stake => {
      stake.layer.name + if stake.share == stake.layer.offered { "" } else { "@{stake.share}" }
    })

    "{combination.name},{entries.reversed().join("+")}\n"
  })

  Study {
    floods: "year,loss\n" + floods.map(flood => "{flood.year},{flood.loss}\n").join(""),
    layers: "layer,from,to,yearly_cap,premium,share_percent\n" + quotes.join(""),
    plans: "combination,layers\n" + plans.join(""),
    years: "{year_count}",
    reserves: "{question.reserves}",
    target: "{percent}",
  }
}

// The cells that follow a row's name, without their commas.
fn cells_of(report: Str, name: Str) -> Text {
  line = report.lines().first_where(line => line.starts_with("{name} ")) else panic("no such row")
  line[name.size..].replace(",", "").words().list().join(" ")
}

test "the report and the ledger print the plain version's figures" (size: u8, scale: Scale)
    with scenarios {
  year_count = size % 12 + 1
  shuffled = samples.any_floods(year_count, scale)
  floods = sim.one_of([shuffled, shuffled.sorted_by(flood => flood.year)])
  question = samples.any_question(scale)
  percent = 5 * Sim.below(21)
  current: Combination? = if each(false, true) { sim.one_of(question.combinations) } else { none }
  study = study_of(floods, year_count, question, percent)
  options = if current is some(held) { "--current {held.name}" } else { "" }

  with_tool(() => {
    result = study.run(options)
    shows_offers = question.layers.any(layer => layer.offered != 100)
    for layer in question.layers {
      sums = plain.layer_totals(floods, year_count, layer)
      expect cells_of(result.stdout, layer.name)
        == "{layer.from} {layer.to} {layer.yearly_cap} {layer.premium}"
          + " {mean(sums.paid.cents, year_count)}"
          + " {percentage(sums.paid.years, year_count, year_count - 1)}"
          + " {percentage(sums.years_exhausted, year_count, year_count - 1)}"
          + if shows_offers { " {share_text(layer.offered)}" } else { "" }
    }

    var passing = List<(Amount, Bool, Int, Text)>()
    for combination in question.combinations {
      risk = plain.risk(floods, year_count, combination.stakes, question.reserves.units)
      within = year_count - risk.over_reserves.years
      is_met = within * 100 >= percent * year_count
      if is_met {
        passing.push((combination.premium, current != combination, -within, combination.name))
      }

      var recovered: i128 = 0, ledger = "year,loss,recovered,retained\n"
      for year in 1..=year_count {
        settled = plain.settle(floods, year, combination.stakes)
        recovered += settled.recovered
        amounts = [settled.loss, settled.recovered, settled.retained]
        ledger.add("{year},{amounts.map(cents => "{Money.units(cents)}").join(",")}\n")
      }

      expect study.run("{options} --ledger {combination.name}") == CommandResult { stdout: ledger }
      expect cells_of(result.stdout, combination.name)
        == "{combination.premium} {mean(recovered, year_count)}"
          + " {mean(risk.retained_cents, year_count)} {mean(risk.over_reserves.cents, year_count)}"
          + " {within} {percentage(within, year_count, 0)} {if is_met { "met" } else { "missed" }}"
    }

    expect result.exit_code == if passing.is_empty() { 1 } else { 0 }
    if passing.min() is some(best) {
      chosen =
        question.combinations.first_where(one => one.name == best.3) else panic("it's listed")
      lines = result.stdout.lines().map(line => line.replace(",", "").words().list().join(" "))
      expected = verdict_lines(floods, year_count, question.layers, chosen, current)
      expect lines.last_items(expected.size) == expected
    }
  })
}
