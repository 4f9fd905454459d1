// --current keeps the pool's cover unless a change saves money or is needed, and shows the change.
import server/scenarios { CommandResult }
import ../money
import ./plain_text { no_change }
import ./study {
  Study, floods_csv, layers_csv, ledger_of, offers_csv, plans_csv, refusal, three_years, with_tool,
}

const from_last_year = "--current 'Last year'"

// Old costs as much as Wide, and only just meets the target. Top and Thin miss it by themselves.
fn renewal(plans: Str) -> Study {
  quotes = "Low,1000,4000,6000,1000\nTop,4000,10000,6000,500\nWide,1000,10000,9000,1500\n"
    + "Old,1000,4000,6000,1500\nNear,1000,10000,9000,1499.99\nDear,1000,10000,18000,2750\n"
    + "Thin,1000,1001,1,1500\nDearest,1000,10000,9000,{money.largest}"
  Study {
    floods: floods_csv("1,500\n3,2500\n4,9000.50\n3,3000\n2,4000"),
    layers: layers_csv(quotes),
    plans: plans_csv(plans),
    years: "4",
    reserves: "2200",
    target: "75",
  }
}

// The lines of a report from its recommendation on.
fn ending_of(result: CommandResult) -> List<Text> {
  expect result.exit_code == 0 and result.stderr == ""
  start = result.stdout.find_bytes("Recommended:") else panic("nothing is recommended")
  result.stdout[start..].lines().map(line => "{line}")
}

test "the current cover is kept over an earlier or a safer one that saves nothing" with scenarios {
  with_tool(() => {
    expect ending_of(renewal("Two layers,Low+Top\nLast year,Wide").run(from_last_year))
      == ["Recommended: Last year (Wide), for a premium of 1,500.00", no_change]
    expect ending_of(renewal("Safer,Wide\nLast year,Old\nDearer,Dear").run(from_last_year))
      == ["Recommended: Last year (Old), for a premium of 1,500.00", no_change]
  })
}

test "any saving is recommended, and shown as a change in premium" with scenarios {
  with_tool(() => {
    expect ending_of(renewal("Last year,Wide\nA cent less,Near").run(from_last_year)) == [
      "Recommended: A cent less (Near), for a premium of 1,499.99",
      "Change in premium from Last year: -0.01",
    ]

    plans = "Last year,Dear\nNarrow,Old\nTwo layers,Low+Top\nOne policy,Wide"
    expect ending_of(renewal(plans).run(from_last_year)) == [
      "Recommended: Two layers (Low + Top), for a premium of 1,500.00",
      "Change in premium from Last year: -1,250.00",
    ]
  })
}

test "a current cover that misses the target isn't kept, though a change costs more"
    with scenarios {
  (held, change) = each(("Top", "1,000.00"), ("Thin", "0.00"), ("Thin+Top", "-500.00"))
  with_tool(() => {
    expect ending_of(renewal("Last year,{held}\nOne policy,Wide").run(from_last_year)) == [
      "Recommended: One policy (Wide), for a premium of 1,500.00",
      "Change in premium from Last year: {change}",
    ]

    alone = renewal("Last year,{held}").run(from_last_year)
    expect alone.exit_code == 1 and alone == renewal("Last year,{held}").run()
  })
}

test "a current cover that misses the target by a millionth of a percent is replaced"
    with scenarios {
  stdout = """
    Catalog: 3 floods in 3 years
    Target: 66.666667% of years (3) within reserves of 2,500.00

    Layer      From         To  Yearly cap   Premium  Expected payout     Pays  Exhausted
    Low    1,000.00   4,000.00    4,500.00    100.00         2,500.00  66.667%    33.334%
    High   4,000.00  10,000.00    6,000.00  1,200.00         1,666.83  33.334%     0.000%
    Thin   1,000.00   4,000.00      500.00    100.00           333.33  66.667%    66.667%

                            Expected  Expected   Expected  Years within     Share
    Combination   Premium  recovered  retained  shortfall      reserves  of years  Target
    (no cover)       0.00       0.00  5,333.50   3,666.83             1   33.333%  missed
    Thin only      100.00     333.33  5,000.17   3,333.50             1   33.333%  missed
    Low only       100.00   2,500.00  2,833.50   1,166.83             2   66.666%  missed
    Both         1,300.00   4,166.83  1,166.67       0.00             3  100.000%     met

    Recommended: Both (Low + High), for a premium of 1,300.00
    Change in premium from Low only: 1,200.00

    """

  study = Study { ..three_years, target: "66.666667" }
  with_tool(() => {
    expect study.run("--current 'Low only'") == CommandResult { stdout }
  })
}

test "a current cover that misses by a cent isn't kept, even if nothing is safer" with scenarios {
  stdout = """
    Catalog: 3 floods in 3 years
    Target: 100% of years (3) within reserves of 2,499.99

    Layer      From         To  Yearly cap   Premium  Expected payout     Pays  Exhausted
    Low    1,000.00   4,000.00    4,500.00    100.00         2,500.00  66.667%    33.334%
    High   4,000.00  10,000.00    6,000.00  1,200.00         1,666.83  33.334%     0.000%
    Thin   1,000.00   4,000.00      500.00    100.00           333.33  66.667%    66.667%

                            Expected  Expected   Expected  Years within     Share
    Combination   Premium  recovered  retained  shortfall      reserves  of years  Target
    (no cover)       0.00       0.00  5,333.50   3,666.84             1   33.333%  missed
    Thin only      100.00     333.33  5,000.17   3,333.51             1   33.333%  missed
    Low only       100.00   2,500.00  2,833.50   1,166.84             1   33.333%  missed
    Both         1,300.00   4,166.83  1,166.67       0.00             2   66.666%  missed

    No proposed combination meets the target.

    """

  study = Study { ..three_years, reserves: "2499.99" }
  with_tool(() => {
    expect study.run("--current Both") == CommandResult { exit_code: 1, stdout }
  })
}

test "the premium may change by the largest amount, either way" with scenarios {
  with_tool(() => {
    expect ending_of(renewal("Last year,\nNew,Dearest").run(from_last_year))[1]
      == "Change in premium from Last year: 92,233,720,368,547,758.07"

    dearest_is_needless = Study {
      floods: floods_csv("1,0"),
      layers: offers_csv("A,0,1,1,{money.largest},100"),
      plans: plans_csv("Old,A\nNew,"),
      years: "1",
      reserves: "0",
      target: "100",
    }

    expect ending_of(dearest_is_needless.run("--current Old"))[1]
      == "Change in premium from Old: -92,233,720,368,547,758.07"
  })
}

test "the change comes ahead of the broker's table, which is for the recommended cover"
    with scenarios {
  with_tool(() => {
    panel = renewal("One policy,Wide\nPanel,Low@60+Top@60+Wide@40").run("--current Panel")
    expect ending_of(panel) == [
      "Recommended: Panel (60% of Low + 40% of Wide + 60% of Top), for a premium of 1,500.00",
      no_change,
      "",
      "Layer  Bought  Yearly cap  Premium  Expected payout",
      "Low       60%    3,600.00   600.00         1,425.00",
      "Wide      40%    3,600.00   600.00         1,450.05",
      "Top       60%    3,600.00   300.00           750.08",
    ]

    expect ending_of(renewal("Last year,Near@95\nLow only,Low@95").run(from_last_year)) == [
      "Recommended: Low only (95% of Low), for a premium of 950.00",
      "Change in premium from Last year: -475.00",
      "",
      "Layer  Bought  Yearly cap  Premium  Expected payout",
      "Low       95%    5,700.00   950.00         2,256.25",
    ]
  })
}

test "--current leaves a ledger as it is" with scenarios {
  rows = [
    "1,500.00,0.00,500.00", "2,4000.00,3000.00,1000.00", "3,5500.00,3500.00,2000.00",
    "4,9000.50,8000.50,1000.00",
  ]
  options = "--ledger 'Two layers' --current 'Last year'"
  with_tool(() => {
    expect renewal("Two layers,Low+Top\nLast year,Old").run(options) == ledger_of(rows)
  })
}

test "--current has to name a proposed combination exactly, even for a ledger" with scenarios {
  name = each("Expiring", "last year", "Last year ", "Last", "Old", "(no cover)", "")
  options = "--current '{name}' {each("", "--ledger 'Two layers'", "--ledger Unknown")}"
  with_tool(() => {
    expect renewal("Two layers,Low+Top\nLast year,Old").run(options)
      == refusal("--current: no combination is named `{name}`")
  })
}

test "the current cover's name can't add a line or send control characters" with scenarios {
  name = "a\u{1b}[2J\nb"
  with_tool(() => {
    lines = ending_of(renewal("\"{name}\",Dear\nNew,Wide").run("--current '{name}'"))
    expect lines.size == 2 and not lines[1].has('\u{1b}') and lines[1].ends_with("b: -1,250.00")
  })
}
