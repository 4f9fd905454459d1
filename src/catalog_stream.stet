// Reads a catalog from start to end, from a file or a pipe. One core at a time finds where a
// piece's rows end, so this handles any CSV, and finds the first line that's wrong.
import cores
import io
import system
import ./catalog { Catalog, Year }
import ./catalog_header { Header }
import ./collector { Collector, Spans }
import ./flood_rows { Buffer, RowReader, count_of, end_of_last_row }
import ./input { BadInput }
import ./money { Amount }
import ./wholeness { Ending }

// A stray quote can make the rest of a file into one row, which would all be kept in memory.
const max_row_size = 16 << 20

// What's been read from the start of the file.
type Progress { floods: Collector, line_count: Int }

// `is_after_lf` says whether the last byte that was taken is LF, as a pipe can't be read again.
pub type Stream { pub readonly reader: io.Reader, is_after_lf: Bool = false }

type Piece = rows(Buffer) | row_too_long

// A failure's line is counted from the start of the piece, as the earlier ones may not be read yet.
type PieceResult = done(years: List<Int>, cents: List<Int>, line_count: Int) | failed(BadInput)

pub fn Stream.new(take reader: io.Reader) -> Stream { Stream { reader } }

// Returns the header's row, and any blank lines before it.
pub fn Stream.take_header(edit self) -> Text {
  var text = "", quote_count = 0
  while @next_header_line() is some(bytes) {
    line = system.decode_file_name(bytes)  // Names that aren't UTF-8 stay apart.
    text.add("{line}\n")
    quote_count += count_of(bytes, '"')
    if quote_count % 2 == 0 and not line.trim_prefix("\u{feff}").is_blank() { break }
  }

  text
}

fn Stream.next_header_line(edit self) -> List<u8>? {
  edit file = @reader
  start = file.position()
  line = file.read_until('\n', max_row_size - start) catch io.Error { reason: :too_large, .. } {
    fail first_row_too_long()
  }

  // If the line has an LF, that's taken but isn't returned.
  if line is some(bytes) { @is_after_lf = file.position() > start + bytes.size }
  line
}

// Reads what follows the header. Floods above `floor` are covered.
pub fn Stream.read_catalog(
  take self,
  header: Header,
  year_count: Year,
  floor: Amount,
  piece_size: Size,
) -> (Catalog, Ending) {
  require piece_size > 0

  var spans = collector.empty_spans(year_count)
  (flood_count, ending) = with Spans = edit spans {
    (progress, finished) = cores.fold_stream(
      self,
      (edit rest) => rest.next_piece(piece_size),
      :in_order,
      Progress { floods: Collector(year_count, floor), line_count: header.line_count() },
      piece => read_piece(piece, header, year_count),
      (edit so_far, take result) => so_far.add(result),
    )

    (progress.floods.finish(), Ending { is_lf: finished.is_after_lf })
  }

  (collector.into_catalog(spans, year_count, flood_count, floor), ending)
}

fn Progress.add(edit self, result: PieceResult) {
  match result {
    :done(years, cents, line_count) => {
      @floods.add(years, cents)
      @line_count += line_count
    }
    :failed(problem) => fail BadInput { ..problem, line: @line_count + problem.line }
  }
}

// Returns about `piece_size` bytes of whole rows, or none at the end of the file.
fn Stream.next_piece(edit self, piece_size: Size) -> Piece? {
  edit file = @reader
  var wanted = piece_size
  loop {
    available = file.fill(wanted)
    if available == 0 { return none }
    end = if available < wanted { available } else { end_of_last_row(file.buffered()[..wanted]) }
    if end > 0 {
      piece = Buffer.of(file.buffered()[..end])
      @is_after_lf = file.buffered()[end - 1] == '\n'
      file.skip(end)
      return :rows(piece)
    }

    if wanted >= max_row_size { return :row_too_long }
    wanted = min(2 * wanted, max_row_size)
  }
}

fn first_row_too_long() -> BadInput {
  message = "the row doesn't end within {max_row_size >> 20} MiB."
    + " Look for a stray quote, or lines that end with CR alone"
  BadInput { line: 1, message }
}

fn read_piece(piece: Piece, header: Header, year_count: Year) -> PieceResult {
  :rows(buffer) = piece else return :failed(first_row_too_long())
  var reader = RowReader(header, year_count), years = List<Int>(), cents = List<Int>()
  line_count = reader.read(buffer, buffer.capacity, (more_years, more_cents) => {
    years.extend(more_years)
    cents.extend(more_cents)
  }) catch problem {
    return :failed(problem)
  }

  :done(years, cents, line_count)
}
