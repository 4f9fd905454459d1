// The command's main job: the report, the ledger and the exit codes. The folder command/ has a file
// of tests for each of its other rules.
import server/scenarios { CommandResult, run_command, start_command }
import ./command/study {
  Study, five_years, floods_csv, four_years, ledger_of, plans_csv, refusal, three_years, with_tool,
}

test "five years, worked by hand" with scenarios {
  stdout = """
    Catalog: 6 floods in 5 years
    Target: 80% of years (4) within reserves of 23.00

    Layer   From     To  Yearly cap  Premium  Expected payout     Pays  Exhausted
    Lower  10.00  20.00       15.00     7.00             5.80  60.000%    20.000%
    Upper  20.00  30.00       20.00     4.00             3.00  40.000%     0.000%

                           Expected  Expected   Expected  Years within     Share
    Combination  Premium  recovered  retained  shortfall      reserves  of years  Target
    (no cover)      0.00       0.00     22.00       8.00             3   60.000%  missed
    Both           11.00       8.80     13.20       0.00             5  100.000%     met
    Top             4.00       3.00     19.00       5.00             3   60.000%  missed

    Recommended: Both (Lower + Upper), for a premium of 11.00

    """

  with_tool(() => { expect five_years.run() == CommandResult { stdout } })
}

test "the cheaper combination wins as soon as it meets the target" with scenarios {
  with_tool(() => {
    cheaper = "Recommended: Top (Upper), for a premium of 4.00\n"
    expect Study { ..five_years, reserves: "33" }.run().stdout.ends_with(cheaper)
    expect Study { ..five_years, target: "60" }.run().stdout.ends_with(cheaper)
    expect Study { ..five_years, years: "10" }.run().stdout.ends_with(cheaper)
    expect Study { ..five_years, reserves: "32.99" }.run().stdout.contains("Recommended: Both")
    expect Study { ..five_years, target: "60.000001" }.run().stdout.contains("Recommended: Both")
  })
}

test "with a target of 0, the safer of the two cheapest proposals wins" with scenarios {
  stdout = """
    Catalog: 3 floods in 3 years
    Target: 0% of years (0) within reserves of 2,500.00

    Layer      From         To  Yearly cap   Premium  Expected payout     Pays  Exhausted
    Low    1,000.00   4,000.00    4,500.00    100.00         2,500.00  66.667%    33.334%
    High   4,000.00  10,000.00    6,000.00  1,200.00         1,666.83  33.334%     0.000%
    Thin   1,000.00   4,000.00      500.00    100.00           333.33  66.667%    66.667%

                            Expected  Expected   Expected  Years within     Share
    Combination   Premium  recovered  retained  shortfall      reserves  of years  Target
    (no cover)       0.00       0.00  5,333.50   3,666.83             1   33.333%     met
    Thin only      100.00     333.33  5,000.17   3,333.50             1   33.333%     met
    Low only       100.00   2,500.00  2,833.50   1,166.83             2   66.666%     met
    Both         1,300.00   4,166.83  1,166.67       0.00             3  100.000%     met

    Recommended: Low only (Low), for a premium of 100.00

    """

  with_tool(() => {
    expect Study { ..three_years, target: "0" }.run() == CommandResult { stdout }
  })
}

test "it exits with 1 if no combination meets the target" with scenarios {
  with_tool(() => {
    result = Study { ..five_years, reserves: "22.99" }.run()
    expect result.exit_code == 1 and result.stderr == ""
    expect result.stdout.ends_with("\nNo proposed combination meets the target.\n")
  })
}

test "--ledger lists every year under one combination" with scenarios {
  study = Study { ..five_years, years: "6", reserves: "1" }
  stdout = """
    year,loss,recovered,retained
    1,10.00,0.00,10.00
    2,14.00,4.00,10.00
    3,43.00,20.00,23.00
    4,0.00,0.00,0.00
    5,43.00,20.00,23.00
    6,0.00,0.00,0.00

    """

  with_tool(() => {
    expect study.run("--ledger Both") == CommandResult { stdout }
    expect study.run("--ledger Lower") == refusal("--ledger: no combination is named `Lower`")
  })
}

test "a catalog is read as a spreadsheet saves it, however its numbers are spelled" with scenarios {
  floods = "\u{feff}LOSS,Year\r\n\"9000.50\",3e0\r\n3e3,1\r\n4000,01\r\n"
  with_tool(() => {
    expect Study { ..three_years, floods, reserves: "0" }.run("--ledger 'Thin only'")
      == ledger_of(["1,7000.00,500.00,6500.00", "2,0.00,0.00,0.00", "3,9000.50,500.00,8500.50"])
  })
}

test "bad input is refused, with its file and line" with scenarios {
  with_tool(() => {
    expect Study { ..five_years, years: "4" }.run()
      == refusal("floods: line 5: `year` must be a whole number from 1 to 4, which is --years")

    too_large = Study { ..five_years, floods: floods_csv("2,9e16\n2,9e16") }
    expect too_large.run() == refusal("floods: year 2 loses more than 92233720368547758.07")
    expect Study { ..too_large, plans: plans_csv("Both,Lower+Top") }.run()
      == refusal("plans: line 2: no layer is named `Top`")

    expect run_command(five_years.command().replace("layers", "x"))
      == refusal("x: no such file or folder")
  })
}

test "the first bad row is reported, and empty lines and those in a cell are counted"
    with scenarios {
  floods = "\nyear,note,loss\n1,\"two\nlines\",3000\n4,,500\n2,,x\n"
  with_tool(() => {
    expect Study { ..three_years, floods }.run()
      == refusal("floods: line 5: `year` must be a whole number from 1 to 3, which is --years")
  })
}

test "a year that loses one cent more than the largest amount is refused" with scenarios {
  floods = floods_csv("2,92233720368547758.07\n1,5\n2,0.01")
  with_tool(() => {
    expect Study { ..three_years, floods }.run()
      == refusal("floods: year 2 loses more than 92233720368547758.07")
  })
}

test "a reader that goes away ends the tool with 141" with scenarios {
  with_tool(() => {
    study = Study { ..five_years, reserves: "1" }
    study.write_files()
    process = start_command(study.command())
    process.close_output()
    expect process.wait_for_exit(1m) == 141
  })
}

test "layers aren't recommended under the name (no cover)" with scenarios {
  plans = plans_csv("Low only,Low\n(no cover),Low+High")
  with_tool(() => {
    expect Study { ..four_years, plans }.run()
      == refusal("plans: line 3: a combination with layers can't be named `(no cover)`")
  })
}

test "a combination with no layers may be named (no cover), and --floods may be 0" with scenarios {
  stdout = """
    Catalog: 0 floods in 4 years
    Target: 100% of years (4) within reserves of 3,000.00

    Layer      From         To  Yearly cap  Premium  Expected payout    Pays  Exhausted
    Low    1,000.00   4,000.00    3,000.00   100.00             0.00  0.000%     0.000%
    High   4,000.00  10,000.00    6,000.00   200.00             0.00  0.000%     0.000%

                           Expected  Expected   Expected  Years within     Share
    Combination  Premium  recovered  retained  shortfall      reserves  of years  Target
    (no cover)      0.00       0.00      0.00       0.00             4  100.000%     met
    Low only      100.00       0.00      0.00       0.00             4  100.000%     met
    (no cover)      0.00       0.00      0.00       0.00             4  100.000%     met

    Recommended: (no cover) (no layers), for a premium of 0.00

    """

  study = Study {
    ..four_years,
    floods: "year,loss\n",
    plans: plans_csv("Low only,Low\n(no cover),"),
  }

  with_tool(() => { expect study.run("--floods 0") == CommandResult { stdout } })
}
