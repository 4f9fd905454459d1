// Reads a catalog's CSV file, which has a row for each flood. Columns other than `year` and `loss`,
// such as an event's id, are ignored.
import cores
import csv
import io
import ./catalog { Flood, Year }
import ./flood_scan { Column }
import ./input { BadInput }

const bytes_per_piece = 1 << 18
const needed_columns: [Str] = ["year", "loss"]

// `text` has the header's row, and any blank lines before it.
type Header { text: Text, columns: List<Column> }

// What's been read from some of the file's lines.
type Progress { floods: List<Flood>, line_count: Int }

// A failure's line is counted from the start of the piece, as the earlier ones may not be read yet.
type PieceResult = done(Progress) | failed(BadInput)

// Reads pieces of the file on all cores. The answer doesn't depend on `piece_size`.
pub fn read(
  take file: io.Reader,
  year_count: Year,
  piece_size: Size = bytes_per_piece,
) -> List<Flood> {
  require piece_size > 0

  header = read_header(edit file)
  (progress, _) = cores.fold_stream(
    file,
    (edit rest) => next_piece(edit rest, piece_size),
    :in_order,
    Progress { floods: [], line_count: header.text.count("\n") },
    (take piece) => read_piece(piece, header, year_count),
    (edit so_far, take result) => so_far.add(result),
  )

  progress.floods
}

fn Progress.add(edit self, result: PieceResult) {
  match result {
    :done(piece) => {
      @floods.extend(piece.floods)
      @line_count += piece.line_count
    }
    :failed(problem) => fail BadInput { ..problem, line: @line_count + problem.line }
  }
}

fn read_header(edit file: io.Reader) -> Header {
  var text = "", quote_count = 0
  while file.read_until('\n') is some(bytes) {
    line = bytes.utf8_lossy()
    text.add("{line}\n")
    quote_count += count_of(bytes, '"')
    if quote_count % 2 == 0 and not line.trim_prefix("\u{feff}").is_blank() { break }
  }

  columns = input.open_table(text, needed_columns).names.map(name => match name {
    "year" => Column.year
    "loss" => Column.loss
    else => Column.ignored
  })

  Header { text, columns }
}

// Returns about `piece_size` bytes of whole rows, or none at the end of the file.
fn next_piece(edit file: io.Reader, piece_size: Size) -> List<u8>? {
  var wanted = piece_size
  loop {
    available = file.fill(wanted)
    if available == 0 { return none }
    end = if available < wanted { available } else { end_of_last_row(file.buffered()[..wanted]) }
    if end > 0 {
      piece = copy file.buffered()[..end]
      file.skip(end)
      return piece
    }

    wanted *= 2
  }
}

// Returns 0 if no row ends. A line break after an odd number of quotes is inside a cell.
fn end_of_last_row(bytes: [u8]) -> Size {
  var quote_count = count_of(bytes, '"')
  for at, byte in reverse bytes {
    if byte == '\n' and quote_count % 2 == 0 { return at + 1 }
    if byte == '"' { quote_count -= 1 }
  }

  0
}

simd fn count_of(bytes: [u8], wanted: u8) -> Int {
  var count = 0
  for byte in bytes { count += Int(byte == wanted) }
  count
}

fn read_piece(take piece: List<u8>, header: Header, year_count: Year) -> PieceResult {
  if flood_scan.scan(edit piece, header.columns, year_count) is some(floods) {
    return :done(Progress { line_count: floods.size, floods })
  }

  floods = read_floods("{header.text}{piece.utf8_lossy()}", year_count) catch problem {
    return :failed(BadInput { ..problem, line: problem.line - header.text.count("\n") })
  }

  :done(Progress { floods, line_count: count_of(piece, '\n') })
}

// Reads any valid CSV, on one core.
pub fn read_floods(text: Str, year_count: Year) -> List<Flood> {
  var rows = input.open_table(text, needed_columns), floods = List<Flood>()
  while input.next_row(edit rows) {
    floods.push(Flood { year: year_in(rows, year_count), loss: input.amount(rows, "loss") })
  }

  floods
}

// It's read as a Decimal since R writes the year 100000 as 1e+05.
type WholeNumber = Decimal(0)

fn year_in(rows: csv.Reader, year_count: Year) -> Year {
  if WholeNumber.read(input.cell(rows, "year")) is some(year) and 1 <= year.units <= year_count {
    return year.units
  }

  fail BadInput {
    line: rows.line,
    message: "`year` must be a whole number from 1 to {year_count}, which is --years",
  }
}
