// The files' headers: damaged ones, columns that are refused, and spaces around their cells.
import sim
import server/scenarios { CommandResult, run_command, write_file }
import ./study {
  Study, any_cell, any_spaces, five_years, four_years, refusal, three_years, with_tool,
}

test "no flood can hide in the header, or in a second column of losses" with scenarios {
  (text, problem) = each(
    ("year,loss\r1,5\r2,6\r", "a CR isn't followed by an LF"),
    ("year,loss\r1,5\n2,6\n", "a CR isn't followed by an LF"),
    ("year,loss,a\"b\n1,5,c\"d\n2,6,e\n", "an unquoted cell contains a quote"),
    ("year,loss,Loss\n1,5,6\n", "two columns have the same name"),
  )

  with_tool(() => {
    expect Study { ..five_years, floods: text }.run() == refusal("floods: line 1: {problem}")
  })
}

test "a catalog's other columns may be named in any encoding" with scenarios {
  // These are Река and Зона, as a Russian spreadsheet saves them.
  (river, zone) = ([u8(0xd0), 0xe5, 0xea, 0xe0], [u8(0xc7), 0xee, 0xed, 0xe0])
  with_tool(() => {
    five_years.write_files()
    write_file("floods", concat(["year,loss,", river, ",", zone, "\n1,5,", zone, ",b\n"]))
    expect run_command(five_years.command()).stdout.starts_with("Catalog: 1 flood ")

    write_file("floods", concat(["year,loss,", river, ",", river, "\n1,5,a,b\n"]))
    expect run_command(five_years.command())
      == refusal("floods: line 1: two columns have the same name")
  })
}

// A header's cell that names this column.
fn any_heading(name: Str) -> Text {
  any_cell(name.char_list().map(c => "{sim.one_of([c, c.upper_ascii()])}").join(""))
}

fn weights_refusal(line: Int, column: Str) -> CommandResult {
  refusal(
    "floods: line {line}: the column `{column}` may hold weights, but years must be equally likely"
  )
}

test "a catalog whose years have weights is refused" with scenarios {
  catalog = "year, PeriodWeight ,loss\n1,0.1,500\n2,0.1,0\n3,0.1,2500\n4,0.7,9000.50\n"
  with_tool(() => {
    expect Study { ..four_years, floods: catalog, target: "75" }.run("--floods 4")
      == weights_refusal(1, "periodweight")
  })
}

test "the first column of weights is refused wherever it is, and no other column matters" (
  is_ledger: Bool,
) with scenarios {
  weights = ["rate", "frequency", "probability", "weight", "year_weight", "period weight"]
  others = ["flow_rate", "rates", "frequency_band", "improbability", "weights", "weighted_depth"]
  var columns: List<Str> = ["year", "loss"]
  for name in weights[..] + others[..] {
    if Sim.below(6) == 5 { columns.insert(Sim.below(columns.size + 1), name) }
  }

  blank_lines = Sim.below(3)
  var catalog = sim.one_of(["", "\u{feff}"]) + "\n".repeat(blank_lines), bare = "year,loss\n"
  catalog.add(columns.map(name => any_heading(name)).join(","))
  for _ in 0..Sim.below(3) {
    cells = columns.map(name => match name {
      "year" => "4"
      "loss" => "2500"
      else => sim.one_of(["1", "0.2", "", "x"])
    })

    catalog.add(sim.one_of(["\n", "\r\n"]) + cells.join(","))
    bare.add("4,2500\n")
  }

  options = if is_ledger { "--ledger Both" } else { "" }
  with_tool(() => {
    result = Study { ..four_years, floods: catalog }.run(options)
    expect result == match columns.first_where(name => weights.has(name)) {
      some(name) => weights_refusal(blank_lines + 1, name)
      none => Study { ..four_years, floods: bare }.run(options)
    }
  })
}

test "a column of the layers that isn't known is refused" with scenarios {
  layers = "layer,from,to,yearly_cap,premium,reinstatement\n"
    + "Low,1000,4000,4500,100,50\nHigh,4000,10000,6000,1200,0\nThin,1000,4000,500,100,0\n"
  with_tool(() => {
    expect Study { ..three_years, layers }.run()
      == refusal("layers: line 1: the column `reinstatement` isn't known")
  })
}

test "a catalog may have several header cells that are only spaces" with scenarios {
  catalog = "year, loss, , \n1, 500, , \n2, 0, , \n3, 2500, x, y\n4, 9000.50, , \n"
  with_tool(() => {
    expect Study { ..four_years, floods: catalog }.run() == four_years.run()
  })
}

test "spaces around a header's cells never change the answer, in any of the files" (is_ledger: Bool)
    with scenarios {
  files = five_years.files()
  (file, text) = files[each(0..files.size)]
  var rows = text.lines().map(line => line.split(',').map(cell => "{cell}"))
  for _ in 0..Sim.below(5) {
    (at, name) = (Sim.below(rows[0].size + 1), sim.one_of(["", "", "", "", "note", "note", "rate"]))
    for i, edit row in rows {
      row.insert(at, if i == 0 { name } else { "x" })
    }
  }

  // Several cells often get the same spaces.
  spaces = any_spaces()
  spaced = rows[0].map(name => sim.one_of(["{spaces}{name} ", any_cell(name)]))
  body = rows[1..].map(row => "{row.join(",")}\n").join("")
  command = five_years.command(if is_ledger { "--ledger Both" } else { "" })
  with_tool(() => {
    five_years.write_files()
    write_file(file, "{rows[0].join(",")}\n{body}")
    expected = run_command(command)
    write_file(file, "{spaced.join(",")}\n{body}")
    expect run_command(command) == expected
  })
}
