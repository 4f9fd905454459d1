// A catalog that's written to while the command reads it.
import sim
import tasks
import server/scenarios { CommandResult, run_command, write_file }
import ./study { Study, five_years, refusal, with_tool }

const changed_catalog = "floods: it changed while it was being read"

// Runs the study twice. The second time, the catalog gets this text just before the file
// operation that `choose` picks, given how many there are.
fn run_with_change(study: Study, options: Str, choose: fn(Int) -> Int, text: Str) -> CommandResult {
  study.write_files()
  command = study.command(options)
  earlier = sim.file_operations()
  _ = run_command(command)
  operation = choose(sim.file_operations() - earlier)
  (result, change) = sim.pause_at_file_operation(
    operation,
    1m,
    () => run_command(command),
    _ => {
      _ = tasks.sleep(1s)  // So the file's time is later.
      write_file("floods", text)
    },
  )

  expect change is not none
  result
}

test "a catalog that grows during a run isn't priced without its new floods" with scenarios {
  // Top only meets the target without the last two years.
  (start, rest) = ("year,loss\n1,10\n2,14\n", "3,44\n5,44\n")
  study = Study { ..five_years, floods: start, reserves: "24" }
  with_tool(() => {
    expect run_with_change(study, "", last => last, start + rest) == refusal(changed_catalog)
    expect run_command(study.command()).stdout.contains("Recommended: Both")
  })
}

// Rows have the same size, so a catalog can change without its size changing.
fn any_rows(count: Int) -> Text {
  List.filled_by(count, _ => "{1 + Sim.below(5)},{10 + Sim.below(40)}\n").join("")
}

test "however the catalog changes during a run, the answer is the new one's or is refused" (
  is_ledger: Bool,
) with scenarios {
  header = "year,loss\n"
  rows = any_rows(sim.one_of([0, 3, 1000]))
  changed_rows = sim.one_of([
    rows + any_rows(2),
    any_rows(rows.count("\n")),
    any_rows(Sim.below(1200)),
    rows[..Sim.below(rows.size + 1)],
  ])

  // It may start with a row that's only half written.
  floods = header + rows + sim.one_of(["", "", "1,"])
  study = Study { ..five_years, floods, years: "50", reserves: "24" }
  options = if is_ledger { "--ledger Both" } else { "" }
  with_tool(() => {
    result = run_with_change(study, options, count => 1 + Sim.below(count), header + changed_rows)
    expect result == run_command(study.command(options)) or result == refusal(changed_catalog)
  })
}

test "a bad row or a change to the catalog is reported ahead of a cut" with scenarios {
  options = "--floods {each(1, 9)} {each("", "--ledger Both")}"
  cut = Study { ..five_years, floods: "year,loss\n1,1", reserves: "24" }
  with_tool(() => {
    expect Study { ..cut, floods: "year,loss\n6,10" }.run(options)
      == refusal("floods: line 2: `year` must be a whole number from 1 to 5, which is --years")
    expect run_with_change(cut, options, last => last, "year,loss\n1,10\n")
      == refusal(changed_catalog)
  })
}
