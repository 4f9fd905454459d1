// Chooses how to read a catalog's CSV file, which has a row for each flood. Once its header has
// been checked (catalog_header.stet), these ways are tried in turn. Each starts again from the
// first row.
//
// 1. For a report, each core prices its own segments of the file as it reads them (segments.stet
//    and in_order.stet). This gives up if the years are out of order, or on anything irregular,
//    such as a bad row or a cut inside a quoted cell.
// 2. Each core reads its own segments, and gathers their floods into a Catalog (collector.stet). A
//    ledger starts here. This takes the years in any order, but also gives up on anything
//    irregular.
// 3. The file is read from start to end, and gathered in the same way (catalog_stream.stet). A pipe
//    starts here. This never gives up, and is the only way that reports a bad row.
//
// A Catalog then goes to by_range.stet for a report, or to ledger.stet.
//
// All three pass their bytes to flood_rows.stet. For each window of rows, it tries
// vector_scan.stet, which takes plain numbers and no quotes, then flood_scan.stet, which also takes
// quotes in the other columns, and last the CSV library, which reads any row or says what's wrong
// with it.
import cores
import io
import ./by_range
import ./catalog { Catalog, Year }
import ./catalog_header { Header }
import ./catalog_stream { Stream }
import ./collector { Collector, Spans }
import ./in_order
import ./money { Amount }
import ./pricing { Pricer }
import ./segments { Irregular, SegmentedFile, Tickets }
import ./totals { Priced, Question }
import ./wholeness { Ending }

const bytes_per_piece = 1 << 18
const years_for_huge_pages = 1 << 21

// A catalog's file, whose header has been read. `stream` has the rest. `segmented` has the same
// rows, unless they come from a pipe or there are none.
pub type CatalogFile {
  header: Header,
  year_count: Year,
  stream: Stream,
  piece_size: Size where it > 0,
  segmented: SegmentedFile?,
}

// No answer depends on `segment_size`.
pub fn CatalogFile.new(
  file: io.File,
  year_count: Year,
  segment_size: Size = segments.bytes_per_segment,
) -> CatalogFile {
  require segment_size > 0

  var stream = Stream(file.reader())
  header = Header(stream.take_header())
  (start, end) = (stream.reader.position(), stream.reader.size() else 0)
  segmented = if start < end {
    SegmentedFile { file, header, year_count, start, end, segment_size }
  } else {
    none
  }

  piece_size = min(segment_size, bytes_per_piece)
  CatalogFile { header, year_count, stream, piece_size, segmented }
}

pub fn CatalogFile.price(take self, question: Question) -> (Priced, Ending) {
  pricer = Pricer(question)
  if @segmented is some(source) and in_order.price(source, pricer) is some(priced) {
    return (priced, source.ending())
  }

  (catalog, ending) = @read(pricer.floor())
  (by_range.price(catalog, pricer, cores.count()), ending)
}

// Floods above `floor` are covered.
pub fn CatalogFile.read(take self, floor: Amount) -> (Catalog, Ending) {
  // The years' sums are changed at random places, which is slow in small pages.
  if @year_count >= years_for_huge_pages { cores.use_huge_pages() }

  if @segmented is some(source) and read_segments(source, floor) is some(whole) {
    return (whole, source.ending())
  }

  @stream.read_catalog(@header, @year_count, floor, @piece_size)
}

// Returns none if the file has to be read as a stream.
fn read_segments(source: SegmentedFile, floor: Amount) -> Catalog? {
  var spans = collector.empty_spans(source.year_count)
  flood_counts = with Spans = edit spans, Tickets = source.tickets() {
    source.on_each_core((edit reader) => {
      var floods = Collector(source.year_count, floor)
      while reader.read_next((years, cents) => floods.add(years, cents)) is not none {}
      floods.finish()
    })
  } catch Irregular(_) {
    return none
  }

  collector.into_catalog(spans, source.year_count, flood_counts.sum(), floor)
}
