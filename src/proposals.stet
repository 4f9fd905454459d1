// Reads the quoted layers, and the combinations of them that are proposed.
import ./combination { Combination, Refusal, no_cover }
import ./input { Table }
import ./layer { Layer }
import ./money { percent_text }
import ./share { Share, read_share }
import ./stake { Stake }

const share_rule = "a percentage above 0 and at most 100, with at most six decimals"

pub fn read_layers(text: Str) -> List<Layer> {
  var rows =
    open_strictly(text, ["layer", "from", "to", "yearly_cap", "premium"], ["share_percent"])
  var layers = List<Layer>(), names = Set<Text>()
  while rows.next_row() {
    name = new_name(rows, "layer", edit names)
    (from, to) = (rows.typed_amount("from"), rows.typed_amount("to"))
    (yearly_cap, premium) = (rows.typed_amount("yearly_cap"), rows.typed_amount("premium"))
    if name.has('+') { fail rows.bad_row("a layer's name can't contain +") }
    if to <= from { fail rows.bad_row("`to` must be above `from`") }
    if yearly_cap == 0 { fail rows.bad_row("`yearly_cap` must be above 0") }
    layers.push(Layer { name, from, to, yearly_cap, premium, offered: offered_share(rows) })
  }

  layers
}

pub fn read_combinations(text: Str, layers: [Layer]) -> List<Combination> {
  var positions = Map<Text, Int>()
  for position, layer in layers { positions[layer.name] = position }

  var rows = open_strictly(text, ["combination", "layers"], [])
  var combinations = List<Combination>(), names = Set<Text>()
  while rows.next_row() {
    name = new_name(rows, "combination", edit names)
    chosen = chosen_stakes(rows, layers, positions)
    combinations.push(Combination(name, chosen) catch e { fail rows.bad_row(explain(e)) })
  }

  if combinations.is_empty() { fail rows.bad_row("no combinations are proposed") }
  combinations
}

// A column that was ignored could be a term of the contract, such as a reinstatement premium, and
// the price would then be wrong. So it's refused.
fn open_strictly(text: Str, columns: [Str], optional: [Str]) -> Table {
  from text, columns

  rows = Table(text, columns)
  for name in rows.names {
    if not columns.has(name) and not optional.has(name) {
      fail rows.bad_row("the column `{name}` isn't known")
    }
  }

  rows
}

fn new_name(rows: Table, column: Str, edit names: Set<Text>) -> Text {
  name = rows.cell(column)
  if name.is_empty() { fail rows.bad_row("the {column} has no name") }
  if names.has(name) {
    fail rows.bad_row("there's already a {column} named `{name}`")
  }

  names.add(name)
  name
}

fn offered_share(rows: Table) -> Share {
  cell = rows.optional_cell("share_percent") else return share.whole
  read_share(cell) else fail rows.bad_row("`share_percent` must be {share_rule}")
}

// Returns them in the order of `layers`. `positions` says where each name is among those.
fn chosen_stakes(rows: Table, layers: [Layer], positions: Map<Text, Int>) -> List<Stake> {
  listed = rows.cell("layers")
  if listed.is_empty() { return [] }
  entries = listed.split('+').map(entry => read_entry(rows, entry.trim(), layers, positions))
  entries.sorted().map(((position, share)) => Stake { layer: layers[position], share })
}

// Reads an entry such as Middle or Middle@40, and returns its layer's position and the share
// bought.
fn read_entry(rows: Table, entry: Str, layers: [Layer], positions: Map<Text, Int>) -> (Int, Share) {
  if positions.get(entry) is some(position) { return (position, layers[position].offered) }

  (start, some(end)) = entry.cut_last('@') else fail rows.bad_row("no layer is named `{entry}`")
  name = start.trim()
  position = positions.get(name) else fail rows.bad_row("no layer is named `{entry}` or `{name}`")
  bought =
    read_share(end.trim()) else fail rows.bad_row("the share of `{name}` must be {share_rule}")
  offered = layers[position].offered
  if bought > offered {
    fail rows.bad_row(
      "`{name}` offers {percent_text(offered)}, so {percent_text(bought)} can't be bought"
    )
  }

  (position, bought)
}

fn explain(refusal: Refusal) -> Text {
  match refusal {
    :listed_twice(layer) => "`{layer}` is listed twice"
    :overlap(overlap) => {
      names = overlap.layers.map(name => "`{name}`")
      "{names[..names.size - 1].join(", ")} and {names[names.size - 1]} overlap, and would pay"
        + " {percent_text(overlap.bought)} of the loss just above {overlap.loss}"
    }
    :premium_too_large => "the premiums add up to more than {money.largest}"
    :named_no_cover => "a combination with layers can't be named `{no_cover}`"
  }
}
