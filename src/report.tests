import sim
import ./by_range
import ./catalog { Flood }
import ./plain
import ./pricing { Pricer }
import ./samples { Scale, buying, catalog_of }

fn report_on(
  year_count: Year,
  floods: [Flood],
  question: Question,
  target: Target,
  current: Int? = none,
) -> Report {
  priced = by_range.price(catalog_of(year_count, floods), Pricer(question), 1)
  Report(priced, question, target, current)
}

// One flood of 25, which a layer from 10 to 20 brings down to 15.
fn one_flood(year_count: Year, reserves: Amount, target: Target, name: Str = "Cover") -> Text {
  layers = [Layer { name: "A", from: 10, to: 20, yearly_cap: 10, premium: 4 }]
  question = Question { layers, combinations: [buying(name, layers)], reserves }
  report_on(year_count, [Flood { year: 1, loss: 25 }], question, target).text()
}

test "the whole report, worked by hand" {
  expect one_flood(3, 15, 70) == """
    Catalog: 1 flood in 3 years
    Target: 70% of years (3) within reserves of 15.00

    Layer   From     To  Yearly cap  Premium  Expected payout     Pays  Exhausted
    A      10.00  20.00       10.00     4.00             3.33  33.334%    33.334%

                           Expected  Expected   Expected  Years within     Share
    Combination  Premium  recovered  retained  shortfall      reserves  of years  Target
    (no cover)      0.00       0.00      8.33       3.33             2   66.666%  missed
    Cover           4.00       3.33      5.00       0.00             3  100.000%     met

    Recommended: Cover (A), for a premium of 4.00

    """
}

test "a miss by one cent, in one year of a trillion, is shown as a miss" {
  text = one_flood(1_000_000_000_000, 14.99, 100)
  expect text.count("999,999,999,999   99.999%  missed") == 2 and text.count("0.001%") == 2
  expect text.ends_with("\nNo proposed combination meets the target.\n")
}

test "a name can't send control characters to the terminal" {
  expect not one_flood(3, 15, 70, "a\u{1b}[2Jb").has('\u{1b}')
}

test "the recommendation matches the plain version" (size: u8, scale: Scale) {
  year_count = size % 20 + 1
  floods = samples.any_floods(year_count, scale)
  question = samples.any_question(scale)
  percent = 5 * Sim.below(21)

  var passing = List<(Amount, Int, Int)>()
  for i, combination in question.combinations {
    risk = plain.risk(floods, year_count, combination.stakes, question.reserves.units)
    years_over = risk.over_reserves.years
    if years_over * 100 <= (100 - percent) * year_count {
      passing.push((combination.premium, years_over, i))
    }
  }

  report = report_on(year_count, floods, question, Target(percent))
  expect report.recommended == passing.min().map(best => best.2)
  expect report.text().contains("Recommended") == not passing.is_empty()

  for current in 0..question.combinations.size {
    ranked = passing.map(((premium, years_over, i)) => (premium, i != current, years_over, i))
    expect report_on(year_count, floods, question, Target(percent), current).recommended
      == ranked.min().map(best => best.3)
  }
}
