// The simulated floods, as each year's whole loss and the floods that a layer could pay for.
import ./batch { Batch }
import ./money { Amount }
import ./span { Span }

pub type Year = Int where it >= 1
pub data Flood { year: Year, loss: Amount }

pub data YearTooLarge { year: Year }

// The simulation ran from year 1 to `year_count`. Floods above `floor` are covered, and the others
// only count in their years' losses. Each year's losses add up to an Amount.
pub type Catalog {
  pub readonly year_count: Year,
  pub readonly flood_count: Size,
  pub readonly floor: Amount,
  spans: List<Span>,
}

// Some of one span's years.
pub type Range { span: Size, pub readonly first_year: Year, pub readonly size: Int }

// The spans have to be in order, and to have been given `flood_count` floods.
pub fn Catalog.new(
  year_count: Year,
  flood_count: Size,
  floor: Amount,
  take spans: List<Span>,
) -> Catalog {
  spans.parallel_each((_, edit span) => span.finish())
  Catalog { year_count, flood_count, floor, spans }
}

// Cuts all the years into ranges, in order. Each has about `size` years with floods, or fewer.
pub fn Catalog.ranges(self, size: Size) -> List<Range> {
  require size > 0

  var ranges = List<Range>()
  for i, span in @spans {
    for (start, end) in span.batch_ranges(size) {
      ranges.push(Range { span: i, first_year: span.first_year + start, size: end - start })
    }
  }

  ranges
}

// Returns up to `size` years after the first `years_done`, with floods or not, and counts them in.
pub fn Catalog.next_range(self, edit years_done: Int, size: Size) -> Range? {
  if years_done == @year_count { return none }
  first_year = years_done + 1
  span = @spans.partition_point(other => other.first_year <= first_year) - 1
  years_left = @spans[span].year_count - (first_year - @spans[span].first_year)
  range = Range { span, first_year, size: min(size, years_left) }
  years_done += range.size
  range
}

pub fn Catalog.batch(self, range: Range) -> Batch {
  span = @spans[range.span]
  start = range.first_year - span.first_year
  span.batch(start, start + range.size, @floor) catch _ { panic("Catalog.new checks the years") }
}
