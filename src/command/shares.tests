// Buying shares of layers: the report, the ledger, the rounding, and what can't be bought.
import server/scenarios { CommandResult }
import ./study {
  Study, floods_csv, four_years, layers_csv, ledger_of, offers_csv, plans_csv, refusal, with_tool,
}

// North and South offer shares of one band, and Bond of a wider one.
const panel = Study {
  floods: floods_csv("1,500\n3,2500\n4,9000.50\n3,3000"),
  layers: offers_csv(
    "Top,4000,10000,6000,200,100\nNorth,1000,4000,3000,100,40\n"
      + "Bond,1000,10000,9000,360,25%\nSouth,1000,4000,6000,120,50"
  ),
  plans: plans_csv("Top only,Top\nPanel,Top@75+South@35+Bond+North\nNo bond,North+South+Top"),
  years: "4",
  reserves: "2200",
  target: "100",
}

test "the report on overlapping shares has the offers, and a table for the broker" with scenarios {
  stdout = """
    Catalog: 4 floods in 4 years
    Target: 100% of years (4) within reserves of 2,200.00

    Layer      From         To  Yearly cap  Premium  Expected payout     Pays  Exhausted  Offered
    Top    4,000.00  10,000.00    6,000.00   200.00         1,250.13  25.000%     0.000%     100%
    North  1,000.00   4,000.00    3,000.00   100.00         1,500.00  50.000%    50.000%      40%
    Bond   1,000.00  10,000.00    9,000.00   360.00         2,875.13  50.000%     0.000%      25%
    South  1,000.00   4,000.00    6,000.00   120.00         1,625.00  50.000%     0.000%      50%

                           Expected  Expected   Expected  Years within     Share
    Combination  Premium  recovered  retained  shortfall      reserves  of years  Target
    (no cover)      0.00       0.00  3,750.13   2,525.13             2   50.000%  missed
    Top only      200.00   1,250.13  2,500.00   1,275.00             2   50.000%  missed
    Panel         322.00   2,825.12    925.00       0.00             4  100.000%     met
    No bond       300.00   2,662.63  1,087.50      87.50             3   75.000%  missed

    Recommended: Panel (40% of North + 25% of Bond + 35% of South + 75% of Top), for a premium of 322.00

    Layer  Bought  Yearly cap  Premium  Expected payout
    North     40%    1,200.00    40.00           600.00
    Bond      25%    2,250.00    90.00           718.78
    South     35%    2,100.00    42.00           568.75
    Top       75%    4,500.00   150.00           937.59

    """

  with_tool(() => { expect panel.run() == CommandResult { stdout } })
}

test "the ledger of overlapping shares" with scenarios {
  rows = [
    "1,500.00,0.00,500.00", "2,0.00,0.00,0.00", "3,5500.00,3300.00,2200.00",
    "4,9000.50,8000.49,1000.01",
  ]
  with_tool(() => { expect panel.run("--ledger Panel") == ledger_of(rows) })
}

test "over 100% of a loss, or more than is offered, can't be bought" with scenarios {
  overlap = "`North`, `Bond` and `South` overlap, and would pay 100.000001% of the loss"
  with_tool(() => {
    expect Study { ..panel, plans: plans_csv("Too much,North+Bond+South@35.000001") }.run()
      == refusal("plans: line 2: {overlap} just above 1000.00")
    expect Study { ..panel, plans: plans_csv("Greedy,North@40.5") }.run()
      == refusal("plans: line 2: `North` offers 40%, so 40.5% can't be bought")
  })
}

test "the least step in a share can meet the target" with scenarios {
  stdout = """
    Catalog: 4 floods in 4 years
    Target: 100% of years (4) within reserves of 3,000.00

    Layer      From         To  Yearly cap  Premium  Expected payout     Pays  Exhausted
    Low    1,000.00   4,000.00    3,000.00   100.00         1,125.00  50.000%    25.000%
    High   4,000.00  10,000.00    6,000.00   200.00         1,250.13  25.000%     0.000%

                           Expected  Expected   Expected  Years within     Share
    Combination  Premium  recovered  retained  shortfall      reserves  of years  Target
    (no cover)      0.00       0.00  3,000.13   1,500.13             3   75.000%  missed
    Both          300.00   2,375.13    625.00       0.00             4  100.000%     met
    Just short    233.34   1,625.12  1,375.01       0.00             3   75.000%  missed
    Just enough   233.34   1,625.13  1,375.00       0.00             4  100.000%     met

    Recommended: Just enough (33.333334% of Low + High), for a premium of 233.34

    Layer      Bought  Yearly cap  Premium  Expected payout
    Low    33.333334%    1,000.00    33.34           375.00
    High         100%    6,000.00   200.00         1,250.13

    """

  plans = "Both,Low+High\nJust short,Low@33.333333+High\nJust enough,High + Low @ 33.333334%"
  with_tool(() => {
    expect Study { ..four_years, plans: plans_csv(plans) }.run() == CommandResult { stdout }
  })
}

test "a layer's name may have an @" with scenarios {
  stdout = """
    Catalog: 1 flood in 1 year
    Target: 100% of years (1) within reserves of 191.44

    Layer    From      To  Yearly cap  Premium  Expected payout      Pays  Exhausted
    Re       0.00  100.00      100.00    10.00           100.00  100.000%   100.000%
    Re@50  100.00  200.00      100.00    20.00           100.00  100.000%   100.000%

                           Expected  Expected   Expected  Years within     Share
    Combination  Premium  recovered  retained  shortfall      reserves  of years  Target
    (no cover)      0.00       0.00    300.00     108.56             0    0.000%  missed
    By name        20.00     100.00    200.00       8.56             0    0.000%  missed
    By share       11.72     108.56    191.44       0.00             1  100.000%     met

    Recommended: By share (Re + 8.5625% of Re@50), for a premium of 11.72

    Layer   Bought  Yearly cap  Premium  Expected payout
    Re        100%      100.00    10.00           100.00
    Re@50  8.5625%        8.56     1.72             8.56

    """

  study = Study {
    floods: floods_csv("1,300"),
    layers: layers_csv("Re,0,100,100,10\nRe@50,100,200,100,20"),
    plans: plans_csv("By name,Re@50\nBy share,Re@50@8.5625+Re@100"),
    years: "1",
    reserves: "191.44",
    target: "100",
  }

  with_tool(() => { expect study.run() == CommandResult { stdout } })
}

test "a share is rounded down once for each layer and year, after both caps" with scenarios {
  study = Study {
    floods: floods_csv("1,100.01\n2,100.01\n2,100.01\n3,100.03\n4,200\n4,200"),
    layers: offers_csv("A,100,200,150.01,10,50\nB,100,200,200,10,50"),
    plans: plans_csv("Halves,A+B"),
    years: "4",
    reserves: "100",
    target: "100",
  }

  rows = [
    "1,100.01,0.00,100.01", "2,200.02,0.02,200.00", "3,100.03,0.02,100.01",
    "4,400.00,175.00,225.00",
  ]
  with_tool(() => { expect study.run("--ledger Halves") == ledger_of(rows) })
}

test "shares of the largest amount are exact" with scenarios {
  most = "92233720368547758.07"
  study = Study {
    floods: floods_csv("1,{most}"),
    layers: offers_csv("A,0,{most},{most},1,99.999999\nB,0,{most},{most},1,0.000001"),
    plans: plans_csv("All,A+B"),
    years: "1",
    reserves: "0",
    target: "100",
  }

  with_tool(() => {
    expect study.run("--ledger All") == ledger_of(["1,{most},92233720368547758.06,0.01"])
  })
}
