// flood-cover CATALOG LAYERS COMBINATIONS --years N --reserves AMOUNT --target-percent PERCENT
//   [--floods N] [--current NAME] [--ledger NAME]
//
// Exits with 0 if it recommends a combination or prints a ledger, 1 if no combination meets the
// target, 2 for bad arguments or input, and 3 if output was lost.
import cli
import io
import system
import ./catalog { Year, YearTooLarge }
import ./catalog_file { CatalogFile }
import ./choice { Target }
import ./combination { Combination }
import ./input { BadInput }
import ./ledger
import ./money { Amount }
import ./proposals
import ./report { Report }
import ./totals { Question }
import ./wholeness { Ending, FloodCount, check_whole }

// Runs simulated floods through reinsurance layers, and recommends the cheapest combination that
// keeps enough years within the pool's reserves.
data CommandLine {
  catalog: cli.File,  // CSV with the columns year and loss
  // CSV with the columns layer, from, to, yearly_cap, premium and optionally share_percent
  layers: cli.File,
  combinations: cli.File,  // CSV with the columns combination and layers, as in Both,Low@40+High
  years: Year,             // how many years were simulated, including those with no floods
  reserves: Text,          // the most that the pool can retain in one year (at least 0)
  target_percent: Target,  // the share of years to keep within the reserves, as in 99.5
  floods: FloodCount?,     // refuse the catalog unless it has this many floods and ends with LF
  // the combination that the pool has now: it's kept if it meets the target and no cheaper one
  // does, and otherwise the change in premium is shown
  current: Text?,
  // print every year's amounts under this combination as CSV, in place of the report
  ledger: Text?,
}

CommandLine is cli.Cli {
  catalog as "CATALOG",
  layers as "LAYERS",
  combinations as "COMBINATIONS",
  reserves as "--reserves AMOUNT",
  target_percent as "--target-percent PERCENT",
  current as "--current NAME",
  ledger as "--ledger NAME"
}

// What a CommandLine asks for, once all of it has been checked.
data Options {
  catalog: cli.File,
  layers: cli.File,
  combinations: cli.File,
  years: Year,
  reserves: Amount,
  target: Target,
  floods: FloodCount?,
  current: Text?,
  ledger: Text?,
}

// Each case holds the message for the user.
type Failure = bad_input(Text) | output_lost(Text)

data FileChanged {}

pub fn main() -> u8 {
  options = read_options() catch e { return cli.report(e) }
  run(options) catch failure {
    match failure {
      :bad_input(message) => report_error(2, message)
      :output_lost(message) => report_error(3, "the output is incomplete: {message}")
    }
  }
}

// cli can't read --reserves as an Amount itself, since it would drop the last 0 of 8.000.
fn read_options() -> Options {
  given = cli.read<CommandLine>("flood-cover", reject_repeats: true)
  reserves = money.read_typed_amount(given.reserves) catch slip {
    fail cli.invalid("flood-cover", "--reserves {slip.problem}")
  }

  Options {
    catalog: given.catalog,
    layers: given.layers,
    combinations: given.combinations,
    years: given.years,
    reserves,
    target: given.target_percent,
    floods: given.floods,
    current: given.current,
    ledger: given.ledger,
  }
}

fn run(options: Options) -> u8 {
  // No report or ledger is made from more or fewer floods than --floods gives.
  claim before Report.new(priced, _, _, _) {
    if options.floods is some(expected) { priced.flood_count == expected }
  }

  claim before ledger.print(catalog, _, _) {
    if options.floods is some(expected) { catalog.flood_count == expected }
  }

  layers = read_file(options.layers, text => proposals.read_layers(text))
  combinations = read_file(options.combinations, text => proposals.read_combinations(text, layers))
  current = options.current.map(name => position_named(combinations, name, "--current"))
  if options.ledger is some(name) {
    print_ledger(options, combinations[position_named(combinations, name, "--ledger")])
    return 0
  }

  question = Question { layers, combinations, reserves: options.reserves }
  (priced, ending) = with_catalog(options, (take file) => file.price(question))
  check_floods(options, priced.flood_count, ending)
  report = Report(priced, question, options.target, current)
  io.with_stdout(add => add(report.text())) catch e { fail Failure.output_lost("{e}") }
  if report.recommended is none { 1 } else { 0 }
}

fn position_named(combinations: [Combination], name: Str, option: Str) -> Int {
  combinations.find_where(combination => combination.name == name)
    else fail Failure.bad_input("{option}: no combination is named `{name}`")
}

fn print_ledger(options: Options, chosen: Combination) {
  (catalog, ending) = with_catalog(options, (take file) => file.read(chosen.floor()))
  check_floods(options, catalog.flood_count, ending)
  ledger.print(catalog, chosen) catch e { fail Failure.output_lost("{e}") }
}

fn check_floods(options: Options, flood_count: Size, ending: Ending) {
  claim if succeeds and options.floods is some(expected) { flood_count == expected }

  check_whole(flood_count, ending, options.floods) catch problem {
    fail Failure.bad_input("{options.catalog.text()}: {problem.message()}")
  }
}

fn with_catalog<T: Owned>(
  options: Options,
  use: fn(take CatalogFile) -> T fails BadInput | YearTooLarge | io.Error,
) -> T {
  file = options.catalog
  {
    opened = io.open(file.path())
    while_unchanged(opened, () => use(CatalogFile(opened, options.years)))
  } catch e {
    fail match e {
      FileChanged(_) => Failure.bad_input("{file.text()}: it changed while it was being read")
      BadInput(problem) => bad_line(file, problem)
      io.Error(error) => Failure.bad_input("{error.unquoted()}")
      YearTooLarge(too_large) => {
        Failure.bad_input("{file.text()}: year {too_large.year} loses more than {money.largest}")
      }
    }
  }
}

// A catalog is read in parts, some of them twice, so one that's being written would be priced as a
// mix of old and new, or without its last floods. A change also explains any other failure.
fn while_unchanged<T: Owned>(
  file: io.File,
  read_it: fn() -> T fails BadInput | YearTooLarge | io.Error,
) -> T {
  at_start = file.stat()
  result = read_it() catch e {
    check_unchanged(file, at_start)
    fail e
  }

  check_unchanged(file, at_start)
  result
}

// A pipe's time moves with every write, and it's only read once.
fn check_unchanged(file: io.File, earlier: io.Stat) {
  if earlier.kind is not :file { return }
  now = file.stat()
  if now.size != earlier.size or now.modified != earlier.modified { fail FileChanged {} }
}

fn read_file<T: Owned>(file: cli.File, parse: fn(Str) -> T fails BadInput) -> T {
  text = io.read_text(file.path()) catch e { fail Failure.bad_input("{e.unquoted()}") }
  parse(text) catch e { fail bad_line(file, e) }
}

fn bad_line(file: cli.File, problem: BadInput) -> Failure {
  :bad_input("{file.text()}: line {problem.line}: {problem.message}")
}

// Prints the message on standard error, with any control characters escaped, and returns the code.
fn report_error(exit_code: u8, message: Str) -> u8 {
  io.report(exit_code, "flood-cover: {system.unquoted_line(message)}")
}
