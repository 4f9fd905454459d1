// Options that are refused: bad values, repeats, and a target that's given as a fraction.
import sim
import server/scenarios { run_command }
import ../share { Share }
import ./plain_text { share_text }
import ./study { Study, bad_option, five_years, four_years, three_years, with_tool }

test "bad options are refused" with scenarios {
  with_tool(() => {
    for result in [
      Study { ..five_years, years: "0" }.run(),
      Study { ..five_years, reserves: "-1" }.run(),
      Study { ..five_years, reserves: "0.001" }.run(),
      Study { ..five_years, reserves: "0.0001" }.run(),
      Study { ..five_years, target: "100.1" }.run(),
      Study { ..five_years, target: "60.0000001" }.run(),
      run_command("floods layers plans"),
    ] {
      expect result.exit_code == 2 and result.stdout == ""
    }

    for count in ["-1", "6.5", "six", "''"] {
      result = five_years.run("--floods {count}")
      expect result.exit_code == 2 and result.stdout == "" and result.stderr.contains("--floods")
    }

    help = run_command("--help").stdout
    expect help.contains("usage") and help.contains("--current NAME")
  })
}

test "--reserves has to be an amount, even for a ledger" with scenarios {
  (reserves, problem) = each(
    ("2500.0001", "has to be a number with at most 2 decimal places"),
    ("-1", "must be at least 0"),
  )

  with_tool(() => {
    expect Study { ..three_years, reserves }.run("--ledger Both")
      == bad_option("--reserves {problem}")
  })
}

test "every option with a value is refused if it's given twice" with scenarios {
  options = [
    ("--years", "5", "6"),
    ("--reserves", "23", "33"),
    ("--target-percent", "80", "60"),
    ("--floods", "6", "7"),
    ("--current", "Top", "Both"),
    ("--ledger", "Top", "Both"),
  ]
  (name, value, other) = options[each(0..options.size)]
  extra = "{name}{each(" ", "=")}{each(value, other)}"
  command = "floods layers plans " + options.map(option => "{option.0} {option.1}").join(" ")
  with_tool(() => {
    five_years.write_files()
    expect run_command("--help").stdout.count("\n  --") == options.size
    expect run_command(command).exit_code == 0
    expect run_command("{extra} {command}") == bad_option("{name} was given twice")
    expect run_command("{command} {extra}") == bad_option("{name} was given twice")
  })
}

test "a second --ledger or --reserves doesn't replace the first" with scenarios {
  with_tool(() => {
    expect four_years.run("--ledger 'Low only' --ledger Both")
      == bad_option("--ledger was given twice")
    expect four_years.run("--reserves 9000") == bad_option("--reserves was given twice")
  })
}

const fraction_as_target = "--target-percent: must be 0 or above 1: 99% is written as 99, not 0.99"

test "a target that's given as a fraction is refused" with scenarios {
  with_tool(() => {
    expect Study { ..four_years, target: "0.99" }.run() == bad_option(fraction_as_target)
    expect Study { ..four_years, target: "1" }.run("--ledger Both")
      == bad_option(fraction_as_target)
  })
}

test "the targets that are refused start just above 0, and end at 1" with scenarios {
  with_tool(() => {
    expect Study { ..five_years, target: "0.000001" }.run() == bad_option(fraction_as_target)
    expect Study { ..five_years, target: "0" }.run().stdout.contains("Target: 0% of years (0)")
    expect Study { ..five_years, target: "1.000001" }.run().stdout
      .contains("Target: 1.000001% of years (1)")
  })
}

// Some way to write this many millionths.
fn any_spelling(millionths: Int) -> Text {
  digits = "{millionths / 1_000_000}.{(millionths % 1_000_000).zero_pad(6)}"
  spellings: List<Text> = [
    digits,
    digits.without_trailing_zeros(),
    digits.trim_prefix("0"),
    digits.trim_suffix("000"),
    "+0{digits}00",
    "{digits}E0",
    "{millionths}e-6",
  ]

  sim.one_of(spellings)
}

test "a share of years is used as a percentage and refused as a fraction, however it's written" (
  is_ledger: Bool,
) with scenarios {
  millionths = sim.one_of([10_001, 990_000, 1_000_000, 10_001 + Sim.below(990_000)])
  options = if is_ledger { "--ledger Both" } else { "" }
  with_tool(() => {
    expect Study { ..four_years, target: any_spelling(millionths) }.run(options)
      == bad_option(fraction_as_target)
    expect Study { ..four_years, target: any_spelling(100 * millionths) }.run().stdout
      .contains("Target: {share_text(Share.units(100 * millionths))} of years")
  })
}
