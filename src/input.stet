// What the readers of the three CSV files share.
import csv
import ./money { Amount }

pub data BadInput { line: Int, message: Text }

// Rows under a header, whose names are trimmed and in lower case. `csv.named_reader` won't do, as
// it compares names before they can be trimmed, and so refuses two cells that are only spaces.
pub type Table { pub readonly names: List<Text>, reader: csv.Reader }

// Reads the header, which has to name all of `columns`.
pub fn open_table(text: Str, columns: [Str]) -> Table {
  var reader = csv.reader(text, ',')
  _ = reader.next() catch e { fail invalid_csv(e.line, e.kind) }
  names = reader.row.map(name => name.trim().lower_ascii())
  if repeats_a_name(names) { fail invalid_csv(reader.line, :duplicate_column) }
  for column in columns {
    if not names.any(name => name == column) {
      fail BadInput { line: reader.line, message: "the header needs a column named `{column}`" }
    }
  }

  reader.max_cells = names.size  // So a row of commas can't fill the memory.
  Table { names, reader }
}

fn repeats_a_name(names: [Text]) -> Bool {
  var seen = Set<Text>()
  for name in names {
    if not name.is_empty() and not seen.add(name) { return true }
  }

  false
}

pub fn next_row(edit rows: Table) -> Bool {
  has_row = rows.reader.next() catch e {
    fail invalid_csv(e.line, if e.kind is :too_many_cells { :wrong_cell_count } else { e.kind })
  }

  if has_row and rows.reader.row.size != rows.names.size {
    fail invalid_csv(rows.line(), :wrong_cell_count)
  }

  has_row
}

// The line on which the current row starts.
pub fn Table.line(self) -> Size { @reader.line }

// Returns none if there's no such column.
pub fn optional_cell(rows: Table, column: Str) -> Str? {
  from rows

  rows.reader.row[try rows.names.find_where(name => name == column)].trim()
}

pub fn cell(rows: Table, column: Str) -> Str {
  from rows

  optional_cell(rows, column) else panic("open_table checks the columns")
}

pub fn amount(rows: Table, column: Str) -> Amount {
  money.read_amount(cell(rows, column)) else fail BadInput {
    line: rows.line(),
    message: "`{column}` must be an amount from 0 to {money.largest}, with at most two decimals",
  }
}

fn invalid_csv(line: Size, kind: csv.ErrorKind) -> BadInput {
  BadInput { line, message: "{kind.message()}" }
}
