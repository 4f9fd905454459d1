// What the readers of the three CSV files share.
import csv
import ./money { Amount }

pub data BadInput { line: Int, message: Text }

// Returns a reader that has read the header, which has to name all of `columns`.
pub fn open_table(text: Str, columns: [Str]) -> csv.Reader {
  var rows = csv.named_reader(text, ',') catch e { fail invalid_csv(e) }
  rows.rename_columns(name => name.trim().lower_ascii()) catch e { fail invalid_csv(e) }
  for column in columns {
    if not rows.names.any(name => name == column) {
      fail BadInput { line: rows.line, message: "the header needs a column named `{column}`" }
    }
  }

  rows
}

pub fn next_row(edit rows: csv.Reader) -> Bool {
  rows.next() catch e { fail invalid_csv(e) }
}

pub fn cell(rows: csv.Reader, column: Str) -> Str {
  from rows

  (rows.get(column) else panic("open_table checks the columns")).trim()
}

pub fn amount(rows: csv.Reader, column: Str) -> Amount {
  money.read_amount(cell(rows, column)) else fail BadInput {
    line: rows.line,
    message: "`{column}` must be an amount from 0 to {money.largest}, with at most two decimals",
  }
}

fn invalid_csv(error: csv.ParseError) -> BadInput {
  BadInput { line: error.line, message: "{error.kind.message()}" }
}
