// Reads the quoted layers, and the combinations of them that are proposed.
import csv
import ./combination { Combination, Refusal, no_cover }
import ./input { BadInput }
import ./layer { Layer }
import ./money
import ./stake { Stake }

pub fn read_layers(text: Str) -> List<Layer> {
  var rows = open_strictly(text, ["layer", "from", "to", "yearly_cap", "premium"])
  var layers = List<Layer>(), names = Set<Text>()
  while input.next_row(edit rows) {
    name = new_name(rows, "layer", edit names)
    (from, to) = (input.amount(rows, "from"), input.amount(rows, "to"))
    (yearly_cap, premium) = (input.amount(rows, "yearly_cap"), input.amount(rows, "premium"))
    if name.has('+') { fail bad_row(rows, "a layer's name can't contain +") }
    if to <= from { fail bad_row(rows, "`to` must be above `from`") }
    if yearly_cap == 0 { fail bad_row(rows, "`yearly_cap` must be above 0") }
    layers.push(Layer { name, from, to, yearly_cap, premium })
  }

  layers
}

pub fn read_combinations(text: Str, layers: [Layer]) -> List<Combination> {
  quotes = Map.of(layers, layer => (layer.name, layer))
  var rows = open_strictly(text, ["combination", "layers"])
  var combinations = List<Combination>(), names = Set<Text>()
  while input.next_row(edit rows) {
    name = new_name(rows, "combination", edit names)
    chosen = chosen_layers(rows, quotes).map(layer => Stake(layer))
    combinations.push(Combination(name, chosen) catch e { fail bad_row(rows, explain(e)) })
  }

  if combinations.is_empty() { fail bad_row(rows, "no combinations are proposed") }
  combinations
}

// A column that was ignored could be a term of the contract, such as a share, and the price would
// then be wrong. So it's refused.
fn open_strictly(text: Str, columns: [Str]) -> csv.Reader {
  from text, columns

  rows = input.open_table(text, columns)
  for name in rows.names {
    if not columns.has(name) { fail bad_row(rows, "the column `{name}` isn't known") }
  }

  rows
}

fn new_name(rows: csv.Reader, column: Str, edit names: Set<Text>) -> Text {
  name = input.cell(rows, column)
  if name.is_empty() { fail bad_row(rows, "the {column} has no name") }
  if names.has(name) {
    fail bad_row(rows, "there's already a {column} named `{name}`")
  }

  names.add(name)
  name
}

fn chosen_layers(rows: csv.Reader, quotes: Map<Text, Layer>) -> List<Layer> {
  var chosen = List<Layer>()
  listed = input.cell(rows, "layers")
  if listed.is_empty() { return chosen }
  for part in listed.split('+') {
    name = part.trim()
    chosen.push(quotes.get(name) else fail bad_row(rows, "no layer is named `{name}`"))
  }

  chosen
}

fn explain(refusal: Refusal) -> Text {
  match refusal {
    :listed_twice(layer) => "`{layer}` is listed twice"
    :overlap(overlap) => {
      names = overlap.layers.map(name => "`{name}`")
      "{names[..names.size - 1].join(", ")} and {names[names.size - 1]} overlap, and would pay"
        + " {money.percent_text(overlap.bought)} of the loss just above {overlap.loss}"
    }
    :premium_too_large => "the premiums add up to more than {money.largest}"
    :named_no_cover => "a combination with layers can't be named `{no_cover}`"
  }
}

fn bad_row(rows: csv.Reader, message: Str) -> BadInput { BadInput { line: rows.line, message } }
