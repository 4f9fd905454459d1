// These tests run the real main on a simulated machine.
import server/scenarios { CommandResult, run_command, start_command, write_file }
import ./command/study { Study, four_years, ledger_of, plans_csv, refusal }

// With both layers, the five years retain 10, 10, 23, 0 and 23. With only the upper one, they
// retain 10, 14, 38, 0 and 33.
const files: [(Str, [u8])] = [
  ("floods", "year,loss\n3,25\n1,10\n2,14\n5,40\n3,18.00\n5,3\n"),
  ("layers", "layer,from,to,yearly_cap,premium\nLower,10,20,15,7\nUpper,20,30,20,4\n"),
  ("plans", "combination,layers\nBoth,Lower+Upper\nTop,Upper\n"),
]

fn with_tool(scene: fn()) { scenarios.run(main, autostart: false, files: files, scene) }

fn compare(reserves: Str = "23", percent: Str = "80", years: Str = "5") -> CommandResult {
  run_command(
    "floods layers plans --years {years} --reserves {reserves} --target-percent {percent}"
  )
}

test "five years, worked by hand" with scenarios {
  stdout = """
    Catalog: 6 floods in 5 years
    Target: 80% of years (4) within reserves of 23.00

    Layer   From     To  Yearly cap  Premium  Expected payout     Pays  Exhausted
    Lower  10.00  20.00       15.00     7.00             5.80  60.000%    20.000%
    Upper  20.00  30.00       20.00     4.00             3.00  40.000%     0.000%

                           Expected  Expected   Expected  Years within     Share
    Combination  Premium  recovered  retained  shortfall      reserves  of years  Target
    (no cover)      0.00       0.00     22.00       8.00             3   60.000%  missed
    Both           11.00       8.80     13.20       0.00             5  100.000%     met
    Top             4.00       3.00     19.00       5.00             3   60.000%  missed

    Recommended: Both (Lower + Upper), for a premium of 11.00

    """

  with_tool(() => { expect compare() == CommandResult { stdout } })
}

test "the cheaper combination wins as soon as it meets the target" with scenarios {
  with_tool(() => {
    cheaper = "Recommended: Top (Upper), for a premium of 4.00\n"
    expect compare(reserves: "33").stdout.ends_with(cheaper)
    expect compare(percent: "60").stdout.ends_with(cheaper)
    expect compare(years: "10").stdout.ends_with(cheaper)
    expect compare(reserves: "32.99").stdout.contains("Recommended: Both")
    expect compare(percent: "60.000001").stdout.contains("Recommended: Both")
  })
}

test "it exits with 1 if no combination meets the target" with scenarios {
  with_tool(() => {
    result = compare(reserves: "22.99")
    expect result.exit_code == 1 and result.stderr == ""
    expect result.stdout.ends_with("\nNo proposed combination meets the target.\n")
  })
}

test "--ledger lists every year under one combination" with scenarios {
  command = "floods layers plans --years 6 --reserves 1 --target-percent 80 --ledger"
  stdout = """
    year,loss,recovered,retained
    1,10.00,0.00,10.00
    2,14.00,4.00,10.00
    3,43.00,20.00,23.00
    4,0.00,0.00,0.00
    5,43.00,20.00,23.00
    6,0.00,0.00,0.00

    """

  with_tool(() => {
    expect run_command("{command} Both") == CommandResult { stdout }
    expect run_command("{command} Lower") == refusal("--ledger: no combination is named `Lower`")
  })
}

test "bad input is refused, with its file and line" with scenarios {
  with_tool(() => {
    expect compare(years: "4")
      == refusal("floods: line 5: `year` must be a whole number from 1 to 4, which is --years")

    write_file("floods", "year,loss\n2,9e16\n2,9e16\n")
    expect compare() == refusal("floods: year 2 loses more than 92233720368547758.07")

    write_file("plans", "combination,layers\nBoth,Lower+Top\n")
    expect compare() == refusal("plans: line 2: no layer is named `Top`")

    expect run_command("floods x plans --years 5 --reserves 1 --target-percent 80")
      == refusal("x: no such file or folder")
  })
}

test "a reader that goes away ends the tool with 141" with scenarios {
  with_tool(() => {
    process = start_command("floods layers plans --years 5 --reserves 1 --target-percent 80")
    process.close_output()
    expect process.wait_for_exit(1m) == 141
  })
}

test "layers aren't recommended under the name (no cover)" with scenarios {
  plans = plans_csv("Low only,Low\n(no cover),Low+High")
  with_tool(() => {
    expect Study { ..four_years, plans }.run()
      == refusal("plans: line 3: a combination with layers can't be named `(no cover)`")
  })
}

test "a combination with no layers may be named (no cover), and --floods may be 0" with scenarios {
  stdout = """
    Catalog: 0 floods in 4 years
    Target: 100% of years (4) within reserves of 3,000.00

    Layer      From         To  Yearly cap  Premium  Expected payout    Pays  Exhausted
    Low    1,000.00   4,000.00    3,000.00   100.00             0.00  0.000%     0.000%
    High   4,000.00  10,000.00    6,000.00   200.00             0.00  0.000%     0.000%

                           Expected  Expected   Expected  Years within     Share
    Combination  Premium  recovered  retained  shortfall      reserves  of years  Target
    (no cover)      0.00       0.00      0.00       0.00             4  100.000%     met
    Low only      100.00       0.00      0.00       0.00             4  100.000%     met
    (no cover)      0.00       0.00      0.00       0.00             4  100.000%     met

    Recommended: (no cover) (no layers), for a premium of 0.00

    """

  study = Study {
    ..four_years,
    floods: "year,loss\n",
    plans: plans_csv("Low only,Low\n(no cover),"),
  }

  with_tool(() => { expect study.run("--floods 0") == CommandResult { stdout } })
}

const offers_header = "layer,from,to,yearly_cap,premium,share_percent\n"

fn run_shares(floods: Str, layers: Str, plans: Str, options: Str) -> CommandResult {
  write_file("floods", "year,loss\n{floods}\n")
  write_file("layers", layers)
  write_file("plans", "combination,layers\n{plans}\n")
  run_command("floods layers plans --target-percent 100 {options}")
}

// North and South offer shares of one band, and Bond of a wider one.
fn run_panel(plans: Str, options: Str = "") -> CommandResult {
  layers = offers_header
    + "Top,4000,10000,6000,200,100\nNorth,1000,4000,3000,100,40\n"
    + "Bond,1000,10000,9000,360,25%\nSouth,1000,4000,6000,120,50\n"
  run_shares(
    "1,500\n3,2500\n4,9000.50\n3,3000",
    layers,
    plans,
    "--years 4 --reserves 2200 {options}",
  )
}

const panel_plans = "Top only,Top\nPanel,Top@75+South@35+Bond+North\nNo bond,North+South+Top"

test "the report on overlapping shares has the offers, and a table for the broker" with scenarios {
  stdout = """
    Catalog: 4 floods in 4 years
    Target: 100% of years (4) within reserves of 2,200.00

    Layer      From         To  Yearly cap  Premium  Expected payout     Pays  Exhausted  Offered
    Top    4,000.00  10,000.00    6,000.00   200.00         1,250.13  25.000%     0.000%     100%
    North  1,000.00   4,000.00    3,000.00   100.00         1,500.00  50.000%    50.000%      40%
    Bond   1,000.00  10,000.00    9,000.00   360.00         2,875.13  50.000%     0.000%      25%
    South  1,000.00   4,000.00    6,000.00   120.00         1,625.00  50.000%     0.000%      50%

                           Expected  Expected   Expected  Years within     Share
    Combination  Premium  recovered  retained  shortfall      reserves  of years  Target
    (no cover)      0.00       0.00  3,750.13   2,525.13             2   50.000%  missed
    Top only      200.00   1,250.13  2,500.00   1,275.00             2   50.000%  missed
    Panel         322.00   2,825.12    925.00       0.00             4  100.000%     met
    No bond       300.00   2,662.63  1,087.50      87.50             3   75.000%  missed

    Recommended: Panel (40% of North + 25% of Bond + 35% of South + 75% of Top), for a premium of 322.00

    Layer  Bought  Yearly cap  Premium  Expected payout
    North     40%    1,200.00    40.00           600.00
    Bond      25%    2,250.00    90.00           718.78
    South     35%    2,100.00    42.00           568.75
    Top       75%    4,500.00   150.00           937.59

    """

  with_tool(() => { expect run_panel(panel_plans) == CommandResult { stdout } })
}

test "the least step in a share can meet the target" with scenarios {
  stdout = """
    Catalog: 4 floods in 4 years
    Target: 100% of years (4) within reserves of 3,000.00

    Layer      From         To  Yearly cap  Premium  Expected payout     Pays  Exhausted
    Low    1,000.00   4,000.00    3,000.00   100.00         1,125.00  50.000%    25.000%
    High   4,000.00  10,000.00    6,000.00   200.00         1,250.13  25.000%     0.000%

                           Expected  Expected   Expected  Years within     Share
    Combination  Premium  recovered  retained  shortfall      reserves  of years  Target
    (no cover)      0.00       0.00  3,000.13   1,500.13             3   75.000%  missed
    Both          300.00   2,375.13    625.00       0.00             4  100.000%     met
    Just short    233.34   1,625.12  1,375.01       0.00             3   75.000%  missed
    Just enough   233.34   1,625.13  1,375.00       0.00             4  100.000%     met

    Recommended: Just enough (33.333334% of Low + High), for a premium of 233.34

    Layer      Bought  Yearly cap  Premium  Expected payout
    Low    33.333334%    1,000.00    33.34           375.00
    High         100%    6,000.00   200.00         1,250.13

    """

  floods = "1,500\n2,0\n3,2500\n4,9000.50"
  layers = "layer,from,to,yearly_cap,premium\nLow,1000,4000,3000,100\nHigh,4000,10000,6000,200\n"
  plans = "Both,Low+High\nJust short,Low@33.333333+High\nJust enough,High + Low @ 33.333334%"
  with_tool(() => {
    expect run_shares(floods, layers, plans, "--years 4 --reserves 3000")
      == CommandResult { stdout }
  })
}

test "a layer's name may have an @" with scenarios {
  stdout = """
    Catalog: 1 flood in 1 year
    Target: 100% of years (1) within reserves of 191.44

    Layer    From      To  Yearly cap  Premium  Expected payout      Pays  Exhausted
    Re       0.00  100.00      100.00    10.00           100.00  100.000%   100.000%
    Re@50  100.00  200.00      100.00    20.00           100.00  100.000%   100.000%

                           Expected  Expected   Expected  Years within     Share
    Combination  Premium  recovered  retained  shortfall      reserves  of years  Target
    (no cover)      0.00       0.00    300.00     108.56             0    0.000%  missed
    By name        20.00     100.00    200.00       8.56             0    0.000%  missed
    By share       11.72     108.56    191.44       0.00             1  100.000%     met

    Recommended: By share (Re + 8.5625% of Re@50), for a premium of 11.72

    Layer   Bought  Yearly cap  Premium  Expected payout
    Re        100%      100.00    10.00           100.00
    Re@50  8.5625%        8.56     1.72             8.56

    """

  layers = "layer,from,to,yearly_cap,premium\nRe,0,100,100,10\nRe@50,100,200,100,20\n"
  plans = "By name,Re@50\nBy share,Re@50@8.5625+Re@100"
  with_tool(() => {
    expect run_shares("1,300", layers, plans, "--years 1 --reserves 191.44")
      == CommandResult { stdout }
  })
}

test "the ledger of overlapping shares" with scenarios {
  rows = [
    "1,500.00,0.00,500.00", "2,0.00,0.00,0.00", "3,5500.00,3300.00,2200.00",
    "4,9000.50,8000.49,1000.01",
  ]
  with_tool(() => {
    expect run_panel(panel_plans, "--ledger Panel") == ledger_of(rows)
  })
}

test "a share is rounded down once for each layer and year, after both caps" with scenarios {
  floods = "1,100.01\n2,100.01\n2,100.01\n3,100.03\n4,200\n4,200"
  layers = offers_header + "A,100,200,150.01,10,50\nB,100,200,200,10,50\n"
  rows = [
    "1,100.01,0.00,100.01", "2,200.02,0.02,200.00", "3,100.03,0.02,100.01",
    "4,400.00,175.00,225.00",
  ]
  with_tool(() => {
    expect run_shares(floods, layers, "Halves,A+B", "--years 4 --reserves 100 --ledger Halves")
      == ledger_of(rows)
  })
}

test "shares of the largest amount are exact" with scenarios {
  most = "92233720368547758.07"
  layers = offers_header + "A,0,{most},{most},1,99.999999\nB,0,{most},{most},1,0.000001\n"
  with_tool(() => {
    expect run_shares("1,{most}", layers, "All,A+B", "--years 1 --reserves 0 --ledger All")
      == ledger_of(["1,{most},92233720368547758.06,0.01"])
  })
}

test "over 100% of a loss, or more than is offered, can't be bought" with scenarios {
  overlap = "`North`, `Bond` and `South` overlap, and would pay 100.000001% of the loss"
  with_tool(() => {
    expect run_panel("Too much,North+Bond+South@35.000001")
      == refusal("plans: line 2: {overlap} just above 1000.00")
    expect run_panel("Greedy,North@40.5")
      == refusal("plans: line 2: `North` offers 40%, so 40.5% can't be bought")
  })
}
