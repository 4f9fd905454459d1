// Lets every core read its own segments of a catalog's file.
//
// A segment is cut at a line feed, on the guess that it isn't inside a quoted cell. If it is, the
// rows before the cut have a quote that's never closed, and reading them fails.
import cores
import io
import ./catalog { Year }
import ./catalog_header { Header }
import ./cell_words { window_size }
import ./flood_rows { Buffer, RowReader }
import ./wholeness { Ending }

pub const bytes_per_segment = 1 << 22

// A read stays in the core's second cache until it has been scanned.
const bytes_per_read = 1 << 17

// Something is wrong or unusual, and only reading the file from its start can tell what.
pub data Irregular {}

// The rows of a file, from the offset `start` up to `end`.
pub data SegmentedFile {
  file: read io.File,
  header: Header,
  year_count: Year,
  start: Size,
  end: Size,
  segment_size: Size where it > 0,
} where start < end

// Reads the segments that one core is dealt.
pub type SegmentReader { source: read SegmentedFile, rows: RowReader, buffer: Buffer }

// Deals out the segments' numbers, in order.
pub locked port Tickets = TicketRoll

pub port type TicketRoll { dealt: Size = 0, count: Size }

internal fn TicketRoll.next(edit self) -> Size? {
  if @dealt == @count { return none }
  @dealt += 1
  @dealt - 1
}

internal fn TicketRoll.close(edit self) { @dealt = @count }

pub fn SegmentedFile.ending(self) -> Ending {
  last = @file.read_exact(@end - 1, 1) else fail @file.error(:changed)
  Ending { is_lf: last[0] == '\n' }
}

// Provide `Tickets` from this, around `on_each_core`.
pub fn SegmentedFile.tickets(self) -> TicketRoll { TicketRoll { count: @segment_count() } }

// Returns each core's result. If one fails, the others get no more segments.
pub inline fn SegmentedFile.on_each_core<R: Copy + Owned>(
  self,
  work: concurrent fn(edit SegmentReader) -> R fails Irregular,
) -> List<R> {
  cores.map(List.filled(min(cores.count(), @segment_count()), 0), _ => {
    var reader = SegmentReader {
      source: self,
      rows: RowReader(@header, @year_count),
      buffer: Buffer(min(bytes_per_read, @end - @start)),
    }

    work(edit reader) catch e {
      Tickets.close()
      fail e
    }
  })
}

// Reads a segment that no core has yet, and returns its number. It passes `add` the years and the
// cents of some floods at a time, in the file's order.
pub fn SegmentReader.read_next(edit self, add: fn([Int], [Int]) fails Irregular) -> Size? {
  number = try Tickets.next()
  var at = @start_of(number)
  end = @start_of(number + 1)
  while at < end {
    size = @fill(at, end - at)
    whole_rows = if at + size == end { size } else { @end_of_last_line(size) }
    _ = @rows.read(@buffer, whole_rows, add) catch _ { fail Irregular {} }
    at += whole_rows
  }

  number
}

fn SegmentedFile.segment_count(self) -> Size { (@end - @start).ceil_div(@segment_size) }

// A segment has the rows that start in its part of the file.
fn SegmentReader.start_of(edit self, number: Size) -> Size {
  if number == 0 { return @source.start }
  if number == @source.segment_count() { return @source.end }

  at = @source.start + number * @source.segment_size - 1
  size = @fill(at, min(window_size, @source.end - at))
  if @buffer.rows()[..size].find('\n') is some(found) { return at + found + 1 }
  if at + size == @source.end { @source.end } else { fail Irregular {} }
}

// Reads as many of the `wanted` bytes as the buffer holds, and returns how many that is.
fn SegmentReader.fill(edit self, at: Size, wanted: Size) -> Size {
  size = min(wanted, @buffer.capacity)
  got = @source.file.read_at(at, edit @buffer.rows()[..size]) catch _ { fail Irregular {} }
  if got < size { fail Irregular {} }
  size
}

fn SegmentReader.end_of_last_line(self, size: Size) -> Size {
  (@buffer.rows()[..size].find_last('\n') else fail Irregular {}) + 1
}
