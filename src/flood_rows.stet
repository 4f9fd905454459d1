// Reads a catalog's rows a window at a time, each in the fastest way that can read it.
import ./catalog { Flood, Year }
import ./catalog_header { Header, needed_columns }
import ./cell_words { margin, text_size, window_size }
import ./flood_scan
import ./input { BadInput, Table }
import ./vector_scan { Scanner }

// Up to `capacity` bytes of rows, with the room around them that the scanners need.
pub type Buffer { bytes: List<u8>, pub readonly capacity: Size }

pub type RowReader { header: Header, year_count: Year, scanner: Scanner }

pub fn Buffer.new(capacity: Size) -> Buffer {
  Buffer { bytes: List.filled(capacity + text_size, u8('\n')), capacity }
}

pub fn Buffer.of(rows: [u8]) -> Buffer {
  var buffer = Buffer(rows.size)
  buffer.rows().copy_from(rows)
  buffer
}

pub fn Buffer.rows(self) -> edit [u8] { @bytes[margin..margin + @capacity] }

pub fn RowReader.new(header: Header, year_count: Year) -> RowReader {
  RowReader { header, year_count, scanner: Scanner(header.columns, year_count) }
}

// Reads the buffer's first `size` bytes, which have to be whole rows, and returns the number of
// lines. It passes `add` the years and the cents of some floods at a time, in the file's order. A
// failure's line is counted from the start of the buffer.
pub fn RowReader.read<E>(
  edit self,
  buffer: Buffer,
  size: Size,
  add: fn([Int], [Int]) fails E,
) -> Int {
  var start = 0, line_count = 0
  while start < size {
    rest = buffer.rows()[start..size]
    if rest.first_items(window_size).find_last('\n') is some(last)
        and @scanner.scan(buffer.bytes[start..start + text_size], last + 1) is some(count) {
      add(@scanner.years[..count], @scanner.cents[..count])
      (start, line_count) = (start + last + 1, line_count + count)
      continue
    }

    end = if rest.size <= window_size { 0 } else { end_of_last_row(rest[..window_size]) }
    rows = if end == 0 { rest } else { rest[..end] }
    floods = @read_slowly(rows) catch problem {
      fail BadInput { ..problem, line: line_count + problem.line }
    }

    add(floods.map(flood => Int(flood.year)), floods.map(flood => flood.loss.units))
    (start, line_count) = (start + rows.size, line_count + count_of(rows, '\n'))
  }

  line_count
}

fn RowReader.read_slowly(self, rows: [u8]) -> List<Flood> {
  var padded = copy rows
  if flood_scan.scan(edit padded, @header.columns, @year_count) is some(floods) { return floods }

  read_floods("{@header.text}{rows.utf8_lossy()}", @year_count) catch problem {
    fail BadInput { ..problem, line: problem.line - @header.line_count() }
  }
}

// Returns 0 if no row ends. A line break after an odd number of quotes is inside a cell.
pub fn end_of_last_row(bytes: [u8]) -> Size {
  var quote_count = count_of(bytes, '"')
  for at, byte in reverse bytes {
    if byte == '\n' and quote_count % 2 == 0 { return at + 1 }
    if byte == '"' { quote_count -= 1 }
  }

  0
}

pub simd fn count_of(bytes: [u8], wanted: u8) -> Int {
  var count = 0
  for byte in bytes { count += Int(byte == wanted) }
  count
}

// Reads any valid CSV, on one core.
pub fn read_floods(text: Str, year_count: Year) -> List<Flood> {
  var rows = Table(text, needed_columns), floods = List<Flood>()
  while rows.next_row() {
    floods.push(Flood { year: year_in(rows, year_count), loss: rows.amount("loss") })
  }

  floods
}

// It's read as a Decimal since R writes the year 100000 as 1e+05.
type WholeNumber = Decimal(0)

fn year_in(rows: Table, year_count: Year) -> Year {
  if WholeNumber.read(rows.cell("year")) is some(year) and 1 <= year.units <= year_count {
    return year.units
  }

  fail rows.bad_row("`year` must be a whole number from 1 to {year_count}, which is --years")
}
