// A point that could mark thousands is refused in the amounts that people type, and only there.
import sim
import server/scenarios { CommandResult }
import ./study {
  Study, any_cell, bad_option, five_years, floods_csv, four_years, layers_csv, ledger_of,
  offers_csv, plans_csv, refusal, with_tool,
}

const thousands_point =
  "has three digits after its point, which could mark thousands: write 1200 or 1.20, not 1.200"

test "an amount with a point between thousands is refused" with scenarios {
  layers = layers_csv("Low,1000,4000,3000,100\nHigh,4000,10000,6000,1.200")
  with_tool(() => {
    expect Study { ..four_years, reserves: "3.000" }.run()
      == bad_option("--reserves {thousands_point}")
    expect Study { ..four_years, layers }.run()
      == refusal("layers: line 3: `premium` {thousands_point}")
  })
}

// A study of one layer, given its from, to, yearly cap and premium, and then the reserves.
fn one_layer(amounts: [Text]) -> Study {
  Study {
    floods: floods_csv("1,2500"),
    layers: offers_csv("A,{amounts[..4].map(amount => any_cell(amount)).join(",")},100"),
    plans: plans_csv("All,A"),
    years: "1",
    reserves: amounts[4],
    target: "100",
  }
}

test "a typed amount is refused if its point could mark thousands, and otherwise read as it's meant" (
  is_ledger: Bool,
) with scenarios {
  places = ["from", "to", "yearly_cap", "premium", "--reserves"]
  at = each(0..places.size)
  thousands = sim.one_of(["", "0", "+1", "{1 + Sim.below(999)}"])
  rest = sim.one_of([200, 250, 1 + Sim.below(999)]).zero_pad(3)
  options = if is_ledger { "--ledger All" } else { "" }
  with_tool(() => {
    var amounts: List<Text> = ["0", "1000000", "2000", "100", "3000"]
    amounts[at] = "{thousands}.{sim.one_of([rest, "000", "{rest}.000"])}"
    expect one_layer(amounts).run(options) == match places[at] {
      "--reserves" => bad_option("--reserves {thousands_point}")
      column => refusal("layers: line 2: `{column}` {thousands_point}")
    }

    spellings: List<(Text, Text)> = [
      ("{thousands}.{rest}e3", "{thousands}{rest}"),
      ("{thousands}.5E3", "{thousands}500"),
      ("{thousands}.20", "{thousands}2e-1"),
      ("{thousands}.2000", "{thousands}2e-1"),
    ]
    (written, meant) = sim.one_of(spellings)
    amounts[at] = written
    result = one_layer(amounts).run(options)
    amounts[at] = meant
    expect result.stdout != "" and result == one_layer(amounts).run(options)
  })
}

test "shares, the target and the catalog's numbers may have three decimals" with scenarios {
  study = Study {
    floods: floods_csv("1.000,8.000"),
    layers: offers_csv("A,0,10,10,1,50.000"),
    plans: plans_csv("All,A@25.000"),
    years: "1",
    reserves: "0",
    target: "100",
  }

  with_tool(() => {
    expect Study { ..five_years, target: "80.000" }.run()
      == Study { ..five_years, target: "80" }.run()
    expect study.run("--ledger All") == ledger_of(["1,8.00,2.00,6.00"])
  })
}

test "a study that only looks like it has a fraction, weights or thousands is priced"
    with scenarios {
  stdout = """
    Catalog: 4 floods in 4 years
    Target: 1.000001% of years (1) within reserves of 3,000.00

    Layer      From         To  Yearly cap   Premium  Expected payout     Pays  Exhausted
    Low    1,000.00   4,000.00    3,000.00    100.00         1,500.00  50.000%    50.000%
    High   4,000.00  10,000.00    6,000.00  1,200.00         1,250.13  25.000%     0.000%

                            Expected  Expected   Expected  Years within     Share
    Combination   Premium  recovered  retained  shortfall      reserves  of years  Target
    (no cover)       0.00       0.00  3,625.13   2,000.13             2   50.000%     met
    Sliver           0.50       7.50  3,617.63   1,992.63             2   50.000%     met
    Both         1,300.00   2,750.13    875.00       0.00             4  100.000%     met

    Recommended: Sliver (0.5% of Low), for a premium of 0.50

    Layer  Bought  Yearly cap  Premium  Expected payout
    Low      0.5%       15.00     0.50             7.50

    """

  floods = "E1,1,80,0.5,500.000\n" + "E2,3,310,1.5,2500.000\n".repeat(2) + "E3,4,900,3,9000.500\n"
  quotes = "Low,1000,4000,3000.00,100.0000\nHigh,4000,10000,6000,1.200e3"
  study = Study {
    floods: "event_id,year,flow_rate,weighted_depth,loss\n{floods}",
    layers: "layer,from,to,yearly_cap,premium\n{quotes}",
    plans: "combination,layers\nSliver,Low@0.500\nBoth,Low+High",
    years: "4",
    reserves: "3.000e3",
    target: "1.000001",
  }

  with_tool(() => { expect study.run() == CommandResult { stdout } })
}
