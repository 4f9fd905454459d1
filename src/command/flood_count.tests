// With --floods, a catalog is refused unless it's whole.
import sim
import server/scenarios { CommandResult }
import ./study { Study, four_years, refusal, with_tool }

const no_line_end = "its last line doesn't end with LF, so it may have been cut short"

test "with --floods, a catalog that was cut short isn't priced" with scenarios {
  options = each("--floods 4", "--floods 4 --ledger Both")
  with_tool(() => {
    expect Study { ..four_years, floods: "year,loss\n1,500\n2,0\n3,2500\n" }.run(options)
      == refusal("floods: it has 3 floods, but --floods is 4")
    expect Study { ..four_years, floods: "year,loss\n1,500\n2,0\n3,2500\n4,900" }.run(options)
      == refusal("floods: {no_line_end}")
  })
}

test "a whole catalog gets the same report, and only needs its last LF with --floods"
    with scenarios {
  stdout = """
    Catalog: 4 floods in 4 years
    Target: 100% of years (4) within reserves of 3,000.00

    Layer      From         To  Yearly cap  Premium  Expected payout     Pays  Exhausted
    Low    1,000.00   4,000.00    3,000.00   100.00         1,125.00  50.000%    25.000%
    High   4,000.00  10,000.00    6,000.00   200.00         1,250.13  25.000%     0.000%

                           Expected  Expected   Expected  Years within     Share
    Combination  Premium  recovered  retained  shortfall      reserves  of years  Target
    (no cover)      0.00       0.00  3,000.13   1,500.13             3   75.000%  missed
    Low only      100.00   1,125.00  1,875.13     750.13             3   75.000%  missed
    Both          300.00   2,375.13    625.00       0.00             4  100.000%     met

    Recommended: Both (Low + High), for a premium of 300.00

    """

  with_tool(() => {
    expect four_years.run("--floods 4") == CommandResult { stdout }
    expect Study { ..four_years, floods: four_years.floods.trim_end() }.run()
      == CommandResult { stdout }
  })
}

test "--floods counts rows and not lines, and refuses one too many" with scenarios {
  catalog =
    "year,note,loss\r\n4,\"two\r\nlines\",9000.50\r\n\r\n2,,0\r\n1,small,500\r\n3,,2500\r\n\r\n"
  stdout = """
    year,loss,recovered,retained
    1,500.00,0.00,500.00
    2,0.00,0.00,0.00
    3,2500.00,1500.00,1000.00
    4,9000.50,8000.50,1000.00

    """

  options = "--floods 4 --ledger Both"
  with_tool(() => {
    expect Study { ..four_years, floods: catalog }.run(options) == CommandResult { stdout }
    expect Study { ..four_years, floods: "{four_years.floods}4,9000.50\n" }.run(options)
      == refusal("floods: it has 5 floods, but --floods is 4")
  })
}

// A valid catalog, and where each flood's row starts and ends, with its line's end.
fn any_catalog() -> (Text, List<(Int, Int)>) {
  is_loss_last = sim.one_of([true, false])
  var text: Text = sim.one_of(["", "\u{feff}", "\n"]), rows = List<(Int, Int)>()
  text.add(if is_loss_last { "year,note,loss\n" } else { "loss,year,\"long\nnote\"\r\n" })
  for _ in 0..Sim.below(5) {
    (year, loss) = (1 + Sim.below(4), sim.one_of(["0", "500", "9000.50", "25e2", "\"4500\""]))
    note = sim.one_of(["", "x", "\"a,b\"", "\"\n1,1,1\n\""])
    start = text.size
    text.add(if is_loss_last { "{year},{note},{loss}" } else { "{loss},{year},{note}" })
    text.add(sim.one_of(["\n", "\r\n"]))
    rows.push((start, text.size))
    text.add(sim.one_of(["", "", "", "\n", "\r\n"]))
  }

  (text, rows)
}

test "with the true count, a catalog that has lost any part of a row is refused" (is_ledger: Bool)
    with scenarios {
  (whole, rows) = any_catalog()
  options = "--floods {rows.size}" + if is_ledger { " --ledger Both" } else { "" }
  with_tool(() => {
    expect Study { ..four_years, floods: whole }.run(options).stdout != ""
    for (start, end) in rows {
      result = Study { ..four_years, floods: whole[..start + Sim.below(end - start)] }.run(options)
      expect result.exit_code == 2 and result.stdout == ""
    }
  })
}

test "--floods refuses a wrong count, then a missing LF, and changes nothing else" (is_ledger: Bool)
    with scenarios {
  (whole, rows) = any_catalog()
  text = sim.one_of([whole[..], whole.trim_end(), whole.first_bytes(Sim.below(whole.size))])
  found = rows.count(((start, _)) => start < text.size)
  given = sim.one_of([found, found, Sim.below(6)])
  options = if is_ledger { "--ledger Both" } else { "" }
  with_tool(() => {
    unchecked = Study { ..four_years, floods: text }.run(options)
    expected = if unchecked.exit_code == 2 {
      unchecked
    } else if found != given {
      refusal("floods: it has {found.with_noun("flood")}, but --floods is {given}")
    } else if not text.ends_with("\n") {
      refusal("floods: {no_line_end}")
    } else {
      unchecked
    }

    expect Study { ..four_years, floods: text }.run("{options} --floods {given}") == expected
  })
}
