// What the tests of the whole command share. They run the real main on a simulated machine.
import sim
import server/scenarios { CommandResult, run_command, write_file }
import ../main

pub fn with_tool(scene: fn()) { scenarios.run(main.main, autostart: false, scene) }

// The three files and the three options that every run needs, as a user would type them. To vary
// one, write `Study { ..five_years, reserves: "33" }`.
pub data Study {
  floods: Text,
  layers: Text,
  plans: Text,
  years: Text,
  reserves: Text,
  target: Text,
}

pub fn Study.run(self, options: Str = "") -> CommandResult {
  @write_files()
  run_command(@command(options))
}

pub fn Study.files(self) -> List<(Text, Text)> {
  [("floods", @floods), ("layers", @layers), ("plans", @plans)]
}

pub fn Study.write_files(self) {
  for (name, text) in @files() { write_file(name, text) }
}

pub fn Study.command(self, options: Str = "") -> Text {
  "floods layers plans --years {@years} --reserves {@reserves} --target-percent {@target} {options}"
}

pub fn floods_csv(rows: Str) -> Text { "year,loss\n{rows}\n" }

pub fn layers_csv(rows: Str) -> Text { "layer,from,to,yearly_cap,premium\n{rows}\n" }

pub fn offers_csv(rows: Str) -> Text { "layer,from,to,yearly_cap,premium,share_percent\n{rows}\n" }

pub fn plans_csv(rows: Str) -> Text { "combination,layers\n{rows}\n" }

pub fn any_spaces() -> Text { sim.one_of(["", " ", " ", "  ", "\t"]) }

// A cell that holds this text.
pub fn any_cell(text: Str) -> Text {
  quote = sim.one_of(["", "\""])
  "{quote}{any_spaces()}{text}{any_spaces()}{quote}"
}

// With both layers, the five years retain 10, 10, 23, 0 and 23. With only the upper one, they
// retain 10, 14, 38, 0 and 33.
pub const five_years = Study {
  floods: floods_csv("3,25\n1,10\n2,14\n5,40\n3,18.00\n5,3"),
  layers: layers_csv("Lower,10,20,15,7\nUpper,20,30,20,4"),
  plans: plans_csv("Both,Lower+Upper\nTop,Upper"),
  years: "5",
  reserves: "23",
  target: "80",
}

// Only the last flood needs the layer High, so without it Low only would be recommended.
pub const four_years = Study {
  floods: floods_csv("1,500\n2,0\n3,2500\n4,9000.50"),
  layers: layers_csv("Low,1000,4000,3000,100\nHigh,4000,10000,6000,200"),
  plans: plans_csv("Low only,Low\nBoth,Low+High"),
  years: "4",
  reserves: "3000",
  target: "100",
}

// With both layers, the three years retain 2,500, 0 and 1,000. Thin costs as much as Low.
pub const three_years = Study {
  floods: floods_csv("3,9000.50\n1,3000.00\n1,4000.00"),
  layers: layers_csv("Low,1000,4000,4500,100\nHigh,4000,10000,6000,1200\nThin,1000,4000,500,100"),
  plans: plans_csv("Thin only,Thin\nLow only,Low\nBoth,Low+High"),
  years: "3",
  reserves: "2500",
  target: "100",
}

pub fn ledger_of(rows: [Str]) -> CommandResult {
  CommandResult { stdout: "year,loss,recovered,retained\n{rows.join("\n")}\n" }
}

pub fn refusal(message: Str) -> CommandResult {
  CommandResult { exit_code: 2, stderr: "flood-cover: {message}\n" }
}

pub fn bad_option(message: Str) -> CommandResult { refusal("{message} (see --help)") }
