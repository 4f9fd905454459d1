// What the readers of the three CSV files share.
import csv
import ./money { Amount }

pub data BadInput { line: Int, message: Text }

// Rows under a header, whose names are trimmed and in lower case. `csv.named_reader` won't do, as
// it compares names before they can be trimmed, and so refuses two cells that are only spaces.
pub type Table { pub readonly names: List<Text>, reader: csv.Reader }

// Reads the header, which has to name all of `columns`.
pub fn Table.new(text: Str, columns: [Str]) -> Table {
  var reader = csv.reader(text, ',')
  _ = reader.next() catch e { fail invalid_csv(e.line, e.kind) }
  names = reader.row.map(name => name.trim().lower_ascii())
  if repeats_a_name(names) { fail invalid_csv(reader.line, :duplicate_column) }
  reader.max_cells = names.size  // So a row of commas can't fill the memory.

  rows = Table { names, reader }
  for column in columns {
    if not rows.names.any(name => name == column) {
      fail rows.bad_row("the header needs a column named `{column}`")
    }
  }

  rows
}

fn repeats_a_name(names: [Text]) -> Bool {
  var seen = Set<Text>()
  for name in names {
    if not name.is_empty() and not seen.add(name) { return true }
  }

  false
}

pub fn Table.next_row(edit self) -> Bool {
  has_row = @reader.next() catch e {
    fail invalid_csv(e.line, if e.kind is :too_many_cells { :wrong_cell_count } else { e.kind })
  }

  if has_row and @reader.row.size != @names.size { fail invalid_csv(@line(), :wrong_cell_count) }
  has_row
}

// The line on which the current row starts.
fn Table.line(self) -> Size { @reader.line }

// A refusal of the current row, which at first is the header.
pub fn Table.bad_row(self, message: Str) -> BadInput { BadInput { line: @line(), message } }

// Returns none if there's no such column.
pub fn Table.optional_cell(self, column: Str) -> Str? {
  from self

  @reader.row[try @names.find_where(name => name == column)].trim()
}

pub fn Table.cell(self, column: Str) -> Str {
  from self

  @optional_cell(column) else panic("Table.new checks the columns")
}

pub fn Table.amount(self, column: Str) -> Amount {
  money.read_amount(@cell(column)) else fail @not_an_amount(column)
}

pub fn Table.typed_amount(self, column: Str) -> Amount {
  money.read_typed_amount(@cell(column)) catch slip {
    fail match slip {
      :thousands_point => @bad_row("`{column}` {slip.problem}")
      :not_money | :negative => @not_an_amount(column)
    }
  }
}

fn Table.not_an_amount(self, column: Str) -> BadInput {
  @bad_row("`{column}` must be an amount from 0 to {money.largest}, with at most two decimals")
}

fn invalid_csv(line: Size, kind: csv.ErrorKind) -> BadInput {
  BadInput { line, message: "{kind.message()}" }
}
