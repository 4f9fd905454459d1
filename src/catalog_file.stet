// Reads a catalog's CSV file, which has a row for each flood.
import csv
import ./catalog { Flood, Year }
import ./input { BadInput }

// Columns other than `year` and `loss`, such as an event's id, are ignored.
pub fn read_floods(text: Str, year_count: Year) -> List<Flood> {
  var rows = input.open_table(text, ["year", "loss"]), floods = List<Flood>()
  while input.next_row(edit rows) {
    floods.push(Flood { year: year_in(rows, year_count), loss: input.amount(rows, "loss") })
  }

  floods
}

// It's read as a Decimal since R writes the year 100000 as 1e+05.
type WholeNumber = Decimal(0)

fn year_in(rows: csv.Reader, year_count: Year) -> Year {
  if WholeNumber.read(input.cell(rows, "year")) is some(year) and 1 <= year.units <= year_count {
    return year.units
  }

  fail BadInput {
    line: rows.line,
    message: "`year` must be a whole number from 1 to {year_count}, which is --years",
  }
}
