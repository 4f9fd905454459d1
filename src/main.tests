// These tests run the real main on a simulated machine.
import server/scenarios { CommandResult, run_command, start_command, write_file }
import ./command/study { Study, four_years, ledger_of, plans_csv, refusal }

// With both layers, the five years retain 10, 10, 23, 0 and 23. With only the upper one, they
// retain 10, 14, 38, 0 and 33.
const files: [(Str, [u8])] = [
  ("floods", "year,loss\n3,25\n1,10\n2,14\n5,40\n3,18.00\n5,3\n"),
  ("layers", "layer,from,to,yearly_cap,premium\nLower,10,20,15,7\nUpper,20,30,20,4\n"),
  ("plans", "combination,layers\nBoth,Lower+Upper\nTop,Upper\n"),
]

fn with_tool(scene: fn()) { scenarios.run(main, autostart: false, files: files, scene) }

fn compare(reserves: Str = "23", percent: Str = "80", years: Str = "5") -> CommandResult {
  run_command(
    "floods layers plans --years {years} --reserves {reserves} --target-percent {percent}"
  )
}

test "five years, worked by hand" with scenarios {
  stdout = """
    Catalog: 6 floods in 5 years
    Target: 80% of years (4) within reserves of 23.00

    Layer   From     To  Yearly cap  Premium  Expected payout     Pays  Exhausted
    Lower  10.00  20.00       15.00     7.00             5.80  60.000%    20.000%
    Upper  20.00  30.00       20.00     4.00             3.00  40.000%     0.000%

                           Expected  Expected   Expected  Years within     Share
    Combination  Premium  recovered  retained  shortfall      reserves  of years  Target
    (no cover)      0.00       0.00     22.00       8.00             3   60.000%  missed
    Both           11.00       8.80     13.20       0.00             5  100.000%     met
    Top             4.00       3.00     19.00       5.00             3   60.000%  missed

    Recommended: Both (Lower + Upper), for a premium of 11.00

    """

  with_tool(() => { expect compare() == CommandResult { stdout } })
}

test "the cheaper combination wins as soon as it meets the target" with scenarios {
  with_tool(() => {
    cheaper = "Recommended: Top (Upper), for a premium of 4.00\n"
    expect compare(reserves: "33").stdout.ends_with(cheaper)
    expect compare(percent: "60").stdout.ends_with(cheaper)
    expect compare(years: "10").stdout.ends_with(cheaper)
    expect compare(reserves: "32.99").stdout.contains("Recommended: Both")
    expect compare(percent: "60.000001").stdout.contains("Recommended: Both")
  })
}

test "it exits with 1 if no combination meets the target" with scenarios {
  with_tool(() => {
    result = compare(reserves: "22.99")
    expect result.exit_code == 1 and result.stderr == ""
    expect result.stdout.ends_with("\nNo proposed combination meets the target.\n")
  })
}

test "--ledger lists every year under one combination" with scenarios {
  command = "floods layers plans --years 6 --reserves 1 --target-percent 80 --ledger"
  stdout = """
    year,loss,recovered,retained
    1,10.00,0.00,10.00
    2,14.00,4.00,10.00
    3,43.00,20.00,23.00
    4,0.00,0.00,0.00
    5,43.00,20.00,23.00
    6,0.00,0.00,0.00

    """

  with_tool(() => {
    expect run_command("{command} Both") == CommandResult { stdout }
    expect run_command("{command} Lower") == refusal("--ledger: no combination is named `Lower`")
  })
}

test "bad input is refused, with its file and line" with scenarios {
  with_tool(() => {
    expect compare(years: "4")
      == refusal("floods: line 5: `year` must be a whole number from 1 to 4, which is --years")

    write_file("floods", "year,loss\n2,9e16\n2,9e16\n")
    expect compare() == refusal("floods: year 2 loses more than 92233720368547758.07")

    write_file("plans", "combination,layers\nBoth,Lower+Top\n")
    expect compare() == refusal("plans: line 2: no layer is named `Top`")

    expect run_command("floods x plans --years 5 --reserves 1 --target-percent 80")
      == refusal("x: no such file or folder")
  })
}

test "a reader that goes away ends the tool with 141" with scenarios {
  with_tool(() => {
    process = start_command("floods layers plans --years 5 --reserves 1 --target-percent 80")
    process.close_output()
    expect process.wait_for_exit(1m) == 141
  })
}

test "layers aren't recommended under the name (no cover)" with scenarios {
  plans = plans_csv("Low only,Low\n(no cover),Low+High")
  with_tool(() => {
    expect Study { ..four_years, plans }.run()
      == refusal("plans: line 3: a combination with layers can't be named `(no cover)`")
  })
}

test "a combination with no layers may be named (no cover), and --floods may be 0" with scenarios {
  stdout = """
    Catalog: 0 floods in 4 years
    Target: 100% of years (4) within reserves of 3,000.00

    Layer      From         To  Yearly cap  Premium  Expected payout    Pays  Exhausted
    Low    1,000.00   4,000.00    3,000.00   100.00             0.00  0.000%     0.000%
    High   4,000.00  10,000.00    6,000.00   200.00             0.00  0.000%     0.000%

                           Expected  Expected   Expected  Years within     Share
    Combination  Premium  recovered  retained  shortfall      reserves  of years  Target
    (no cover)      0.00       0.00      0.00       0.00             4  100.000%     met
    Low only      100.00       0.00      0.00       0.00             4  100.000%     met
    (no cover)      0.00       0.00      0.00       0.00             4  100.000%     met

    Recommended: (no cover) (no layers), for a premium of 0.00

    """

  study = Study {
    ..four_years,
    floods: "year,loss\n",
    plans: plans_csv("Low only,Low\n(no cover),"),
  }

  with_tool(() => { expect study.run("--floods 0") == CommandResult { stdout } })
}
