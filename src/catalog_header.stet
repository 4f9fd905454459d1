// Checks a catalog's header. Columns other than `year` and `loss`, such as an event's id, are
// ignored, unless they're named as weights.
import ./flood_scan { Column }
import ./input { Table }

pub const needed_columns: [Str] = ["year", "loss"]

// `text` has the header's row, and any blank lines before it.
pub data Header { text: Text, columns: List<Column> }

pub fn Header.new(take text: Text) -> Header {
  rows = Table(text, needed_columns)
  if rows.names.first_where(name => names_weights(name)) is some(name) {
    fail rows.bad_row("the column `{name}` may hold weights, but years must be equally likely")
  }

  columns = rows.names.map(name => match name {
    "year" => Column.year
    "loss" => Column.loss
    else => Column.ignored
  })

  Header { text, columns }
}

pub fn Header.line_count(self) -> Size { @text.count("\n") }

// Every figure counts each year once, so it would be wrong if weights were ignored.
fn names_weights(column: Str) -> Bool {
  column is "rate" | "frequency" | "probability" or column.ends_with("weight")
}
