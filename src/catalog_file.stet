// Reads a catalog's CSV file, which has a row for each flood. Columns other than `year` and `loss`,
// such as an event's id, are ignored.
import cores
import io
import system
import ./catalog { Catalog, Year }
import ./collector { Collector, Spans }
import ./flood_rows { Buffer, Header, RowReader, count_of, end_of_last_row, needed_columns }
import ./flood_scan { Column }
import ./in_order
import ./input { BadInput }
import ./money { Amount }
import ./pricing { Pricer }
import ./segments { Irregular, SegmentedFile, Tickets }
import ./totals { Priced, Question }

const bytes_per_piece = 1 << 18
const years_for_huge_pages = 1 << 21

// A stray quote can make the rest of a file into one row, which would all be kept in memory.
const max_row_size = 16 << 20

// What's been read from the start of the file.
type Progress { floods: Collector, line_count: Int }

type Piece = rows(Buffer) | row_too_long

// A failure's line is counted from the start of the piece, as the earlier ones may not be read yet.
type PieceResult = done(years: List<Int>, cents: List<Int>, line_count: Int) | failed(BadInput)

// A catalog's file, whose header has been read. `stream` has the rest. `segmented` has the same
// rows, unless they come from a pipe or there are none.
pub type CatalogFile {
  header: Header,
  year_count: Year,
  stream: io.Reader,
  piece_size: Size where it > 0,
  segmented: SegmentedFile?,
}

// No answer depends on `segment_size`.
pub fn CatalogFile.new(
  file: io.File,
  year_count: Year,
  segment_size: Size = segments.bytes_per_segment,
) -> CatalogFile {
  require segment_size > 0

  var stream = file.reader()
  header = read_header(edit stream)
  (start, end) = (stream.position(), stream.size() else 0)
  segmented = if start < end {
    SegmentedFile { file, header, year_count, start, end, segment_size }
  } else {
    none
  }

  piece_size = min(segment_size, bytes_per_piece)
  CatalogFile { header, year_count, stream, piece_size, segmented }
}

pub fn CatalogFile.price(take self, question: Question) -> Priced {
  pricer = Pricer(question)
  if @segmented is some(source) and in_order.price(source, pricer) is some(priced) { return priced }
  pricer.price(@read(pricer.floor()), cores.count())
}

// Floods above `floor` are covered.
pub fn CatalogFile.read(take self, floor: Amount) -> Catalog {
  // The years' sums are changed at random places, which is slow in small pages.
  if @year_count >= years_for_huge_pages { cores.use_huge_pages() }

  if @segmented is some(source) and read_segments(source, floor) is some(whole) { return whole }
  read_stream(take @stream, @header, @year_count, floor, @piece_size)
}

// Returns none if the file has to be read as a stream.
fn read_segments(source: SegmentedFile, floor: Amount) -> Catalog? {
  var spans = collector.empty_spans(source.year_count)
  flood_counts = with Spans = edit spans, Tickets = source.tickets() {
    source.on_each_core((edit reader) => {
      var floods = Collector(source.year_count, floor)
      while reader.read_next((years, cents) => floods.add(years, cents)) is not none {}
      floods.finish()
    })
  } catch Irregular(_) {
    return none
  }

  collector.into_catalog(spans, source.year_count, flood_counts.sum(), floor)
}

// Reads what follows the header, from a file or a pipe. One core at a time finds where a piece's
// rows end, so this handles any CSV, and finds the first line that's wrong.
fn read_stream(
  take file: io.Reader,
  header: Header,
  year_count: Year,
  floor: Amount,
  piece_size: Size,
) -> Catalog {
  require piece_size > 0

  var spans = collector.empty_spans(year_count)
  flood_count = with Spans = edit spans {
    (progress, _) = cores.fold_stream(
      file,
      (edit rest) => next_piece(edit rest, piece_size),
      :in_order,
      Progress { floods: Collector(year_count, floor), line_count: header.text.count("\n") },
      piece => read_piece(piece, header, year_count),
      (edit so_far, take result) => so_far.add(result),
    )

    progress.floods.finish()
  }

  collector.into_catalog(spans, year_count, flood_count, floor)
}

fn Progress.add(edit self, result: PieceResult) {
  match result {
    :done(years, cents, line_count) => {
      @floods.add(years, cents)
      @line_count += line_count
    }
    :failed(problem) => fail BadInput { ..problem, line: @line_count + problem.line }
  }
}

fn read_header(edit file: io.Reader) -> Header {
  var text = "", quote_count = 0
  while next_header_line(edit file) is some(bytes) {
    line = system.decode_file_name(bytes)  // Names that aren't UTF-8 stay apart.
    text.add("{line}\n")
    quote_count += count_of(bytes, '"')
    if quote_count % 2 == 0 and not line.trim_prefix("\u{feff}").is_blank() { break }
  }

  columns = input.open_table(text, needed_columns).names.map(name => match name {
    "year" => Column.year
    "loss" => Column.loss
    else => Column.ignored
  })

  Header { text, columns }
}

fn next_header_line(edit file: io.Reader) -> List<u8>? {
  file.read_until('\n', max_row_size - file.position()) catch io.Error { reason: :too_large, .. } {
    fail first_row_too_long()
  }
}

// Returns about `piece_size` bytes of whole rows, or none at the end of the file.
fn next_piece(edit file: io.Reader, piece_size: Size) -> Piece? {
  var wanted = piece_size
  loop {
    available = file.fill(wanted)
    if available == 0 { return none }
    end = if available < wanted { available } else { end_of_last_row(file.buffered()[..wanted]) }
    if end > 0 {
      piece = Buffer.of(file.buffered()[..end])
      file.skip(end)
      return :rows(piece)
    }

    if wanted >= max_row_size { return :row_too_long }
    wanted = min(2 * wanted, max_row_size)
  }
}

fn first_row_too_long() -> BadInput {
  message = "the row doesn't end within {max_row_size >> 20} MiB."
    + " Look for a stray quote, or lines that end with CR alone"
  BadInput { line: 1, message }
}

fn read_piece(piece: Piece, header: Header, year_count: Year) -> PieceResult {
  :rows(buffer) = piece else return :failed(first_row_too_long())
  var reader = RowReader(header, year_count), years = List<Int>(), cents = List<Int>()
  line_count = reader.read(buffer, buffer.capacity, (more_years, more_cents) => {
    years.extend(more_years)
    cents.extend(more_cents)
  }) catch problem {
    return :failed(problem)
  }

  :done(years, cents, line_count)
}
