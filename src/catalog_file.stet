// Reads a catalog's CSV file, which has a row for each flood. Columns other than `year` and `loss`,
// such as an event's id, are ignored, unless they're named as weights.
import cores
import io
import system
import ./by_range
import ./catalog { Catalog, Year }
import ./collector { Collector, Spans }
import ./flood_rows { Buffer, Header, RowReader, count_of, end_of_last_row, needed_columns }
import ./flood_scan { Column }
import ./in_order
import ./input { BadInput, Table }
import ./money { Amount }
import ./pricing { Pricer }
import ./segments { Irregular, SegmentedFile, Tickets }
import ./totals { Priced, Question }
import ./wholeness { Ending }

const bytes_per_piece = 1 << 18
const years_for_huge_pages = 1 << 21

// A stray quote can make the rest of a file into one row, which would all be kept in memory.
const max_row_size = 16 << 20

// What's been read from the start of the file.
type Progress { floods: Collector, line_count: Int }

// `is_after_lf` says whether the last byte that was taken is LF, as a pipe can't be read again.
type Stream { reader: io.Reader, is_after_lf: Bool = false }

type Piece = rows(Buffer) | row_too_long

// A failure's line is counted from the start of the piece, as the earlier ones may not be read yet.
type PieceResult = done(years: List<Int>, cents: List<Int>, line_count: Int) | failed(BadInput)

// A catalog's file, whose header has been read. `stream` has the rest. `segmented` has the same
// rows, unless they come from a pipe or there are none.
pub type CatalogFile {
  header: Header,
  year_count: Year,
  stream: Stream,
  piece_size: Size where it > 0,
  segmented: SegmentedFile?,
}

// No answer depends on `segment_size`.
pub fn CatalogFile.new(
  file: io.File,
  year_count: Year,
  segment_size: Size = segments.bytes_per_segment,
) -> CatalogFile {
  require segment_size > 0

  var stream = Stream { reader: file.reader() }
  header = read_header(edit stream)
  (start, end) = (stream.reader.position(), stream.reader.size() else 0)
  segmented = if start < end {
    SegmentedFile { file, header, year_count, start, end, segment_size }
  } else {
    none
  }

  piece_size = min(segment_size, bytes_per_piece)
  CatalogFile { header, year_count, stream, piece_size, segmented }
}

pub fn CatalogFile.price(take self, question: Question) -> (Priced, Ending) {
  pricer = Pricer(question)
  if @segmented is some(source) and in_order.price(source, pricer) is some(priced) {
    return (priced, source.ending())
  }

  (catalog, ending) = @read(pricer.floor())
  (by_range.price(catalog, pricer, cores.count()), ending)
}

// Floods above `floor` are covered.
pub fn CatalogFile.read(take self, floor: Amount) -> (Catalog, Ending) {
  // The years' sums are changed at random places, which is slow in small pages.
  if @year_count >= years_for_huge_pages { cores.use_huge_pages() }

  if @segmented is some(source) and read_segments(source, floor) is some(whole) {
    return (whole, source.ending())
  }

  read_stream(take @stream, @header, @year_count, floor, @piece_size)
}

// Returns none if the file has to be read as a stream.
fn read_segments(source: SegmentedFile, floor: Amount) -> Catalog? {
  var spans = collector.empty_spans(source.year_count)
  flood_counts = with Spans = edit spans, Tickets = source.tickets() {
    source.on_each_core((edit reader) => {
      var floods = Collector(source.year_count, floor)
      while reader.read_next((years, cents) => floods.add(years, cents)) is not none {}
      floods.finish()
    })
  } catch Irregular(_) {
    return none
  }

  collector.into_catalog(spans, source.year_count, flood_counts.sum(), floor)
}

// Reads what follows the header, from a file or a pipe. One core at a time finds where a piece's
// rows end, so this handles any CSV, and finds the first line that's wrong.
fn read_stream(
  take stream: Stream,
  header: Header,
  year_count: Year,
  floor: Amount,
  piece_size: Size,
) -> (Catalog, Ending) {
  require piece_size > 0

  var spans = collector.empty_spans(year_count)
  (flood_count, ending) = with Spans = edit spans {
    (progress, finished) = cores.fold_stream(
      stream,
      (edit rest) => next_piece(edit rest, piece_size),
      :in_order,
      Progress { floods: Collector(year_count, floor), line_count: header.text.count("\n") },
      piece => read_piece(piece, header, year_count),
      (edit so_far, take result) => so_far.add(result),
    )

    (progress.floods.finish(), Ending { is_lf: finished.is_after_lf })
  }

  (collector.into_catalog(spans, year_count, flood_count, floor), ending)
}

fn Progress.add(edit self, result: PieceResult) {
  match result {
    :done(years, cents, line_count) => {
      @floods.add(years, cents)
      @line_count += line_count
    }
    :failed(problem) => fail BadInput { ..problem, line: @line_count + problem.line }
  }
}

fn read_header(edit stream: Stream) -> Header {
  var text = "", quote_count = 0
  while next_header_line(edit stream) is some(bytes) {
    line = system.decode_file_name(bytes)  // Names that aren't UTF-8 stay apart.
    text.add("{line}\n")
    quote_count += count_of(bytes, '"')
    if quote_count % 2 == 0 and not line.trim_prefix("\u{feff}").is_blank() { break }
  }

  rows = Table(text, needed_columns)
  if rows.names.first_where(name => names_weights(name)) is some(name) {
    fail rows.bad_row("the column `{name}` may hold weights, but years must be equally likely")
  }

  columns = rows.names.map(name => match name {
    "year" => Column.year
    "loss" => Column.loss
    else => Column.ignored
  })

  Header { text, columns }
}

// Every figure counts each year once, so it would be wrong if weights were ignored.
fn names_weights(column: Str) -> Bool {
  column is "rate" | "frequency" | "probability" or column.ends_with("weight")
}

fn next_header_line(edit stream: Stream) -> List<u8>? {
  edit file = stream.reader
  start = file.position()
  line = file.read_until('\n', max_row_size - start) catch io.Error { reason: :too_large, .. } {
    fail first_row_too_long()
  }

  // If the line has an LF, that's taken but isn't returned.
  if line is some(bytes) { stream.is_after_lf = file.position() > start + bytes.size }
  line
}

// Returns about `piece_size` bytes of whole rows, or none at the end of the file.
fn next_piece(edit stream: Stream, piece_size: Size) -> Piece? {
  edit file = stream.reader
  var wanted = piece_size
  loop {
    available = file.fill(wanted)
    if available == 0 { return none }
    end = if available < wanted { available } else { end_of_last_row(file.buffered()[..wanted]) }
    if end > 0 {
      piece = Buffer.of(file.buffered()[..end])
      stream.is_after_lf = file.buffered()[end - 1] == '\n'
      file.skip(end)
      return :rows(piece)
    }

    if wanted >= max_row_size { return :row_too_long }
    wanted = min(2 * wanted, max_row_size)
  }
}

fn first_row_too_long() -> BadInput {
  message = "the row doesn't end within {max_row_size >> 20} MiB."
    + " Look for a stray quote, or lines that end with CR alone"
  BadInput { line: 1, message }
}

fn read_piece(piece: Piece, header: Header, year_count: Year) -> PieceResult {
  :rows(buffer) = piece else return :failed(first_row_too_long())
  var reader = RowReader(header, year_count), years = List<Int>(), cents = List<Int>()
  line_count = reader.read(buffer, buffer.capacity, (more_years, more_cents) => {
    years.extend(more_years)
    cents.extend(more_cents)
  }) catch problem {
    return :failed(problem)
  }

  :done(years, cents, line_count)
}
