// The simulated floods, as each year's whole loss and the floods that a layer could pay for.
import parallel
import ./batch { Batch }
import ./money { Amount }
import ./queries { Query }
import ./span { Span, has_only_its_years }

pub type Year = Int where it >= 1
pub data Flood { year: Year, loss: Amount }

pub data YearTooLarge { year: Year }

// The simulation ran from year 1 to `year_count`. Floods above `floor` are covered, and the others
// only count in their years' losses. Each year's losses add up to an Amount.
pub type Catalog {
  pub readonly year_count: Year,
  pub readonly flood_count: Size,
  pub readonly floor: Amount,
  spans: List<Span>,
}
  claim every span in @spans { span.is_finished() }
  claim are_end_to_end(@spans, @year_count)

pub spec fn Catalog.answer(self, query: Query) -> Int {
  @spans.sum(span => span.answer(query, @floor.units))
}

// It has each of these floods once, in its own year, and no others.
pub spec fn Catalog.holds(self, floods: [Flood]) -> Bool {
  every query: Query { @answer(query) == query.of_floods(floods, @floor.units) }
}

// Some of one span's years.
pub type Range { span: Size, pub readonly first_year: Year, pub readonly size: Int }

// The spans have to have been given `flood_count` floods.
pub fn Catalog.new(
  year_count: Year,
  flood_count: Size,
  floor: Amount,
  take spans: List<Span>,
) -> Catalog {
  require are_end_to_end(spans, year_count)
  claim if succeeds { result.year_count == year_count and result.floor == floor }
  claim if succeeds {
    every query: Query {
      result.answer(query) == spans.sum(span => span.answer(query, floor.units))
    }
  }

  spec given = spans
  spans.parallel_each((done, edit span) => {
    invariant every i in 0..done {
      spans[i].is_finished()
        and spans[i].first_year == given[i].first_year
        and spans[i].year_count == given[i].year_count
    }

    span.finish()
  })

  _ = parallel.filled_by(spans.size, i => spans[i].check_years())
  Catalog { year_count, flood_count, floor, spans }
}

// Each year from 1 to `year_count` is in just one of the spans.
fn are_end_to_end(spans: [Span], year_count: Year) -> Bool {
  spans.size > 0
    and spans[0].first_year == 1
    and spans[spans.size - 1].first_year - 1 == year_count - spans[spans.size - 1].year_count
    and every i in 1..spans.size {
      spans[i].first_year - spans[i - 1].first_year == spans[i - 1].year_count
    }
}

// Cuts all the years into ranges, in order. Each has about `size` years with floods, or fewer.
pub fn Catalog.ranges(self, size: Size) -> List<Range> {
  require size > 0
  claim run_up_to(result, @year_count)

  var ranges = List<Range>()
  for i, span in @spans {
    invariant run_up_to(
      ranges,
      if i == 0 { 0 } else { @spans[i - 1].first_year - 1 + @spans[i - 1].year_count },
    )

    slots = span.batch_ranges(size)
    for n, (start, end) in slots {
      invariant run_up_to(ranges, span.first_year - 1 + if n == 0 { 0 } else { slots[n - 1].1 })

      ranges.push(Range { span: i, first_year: span.first_year + start, size: end - start })
    }
  }

  ranges
}

// The ranges start at year 1, and each starts where the one before it ends.
pub spec fn run_up_to(ranges: [Range], last_year: Int) -> Bool {
  years_in(ranges, ranges.size) == last_year and every i, range in ranges {
    range.first_year == years_in(ranges, i) + 1 and range.size >= 0
  }
}

// The last year of the first `count` ranges.
pub spec fn years_in(ranges: [Range], count: Int) -> Int {
  if 0 < count <= ranges.size {
    ranges[count - 1].first_year - 1 + ranges[count - 1].size
  } else {
    0
  }
}

// Returns up to `size` years after the first `years_done`, with floods or not, and counts them in.
pub fn Catalog.next_range(self, edit years_done: Int, size: Size) -> Range? {
  claim (result is none) == (old years_done == @year_count)
  claim if result is some(range) {
    range.first_year == old years_done + 1 and years_done == old years_done + range.size
  }

  if years_done == @year_count { return none }
  first_year = years_done + 1
  span = @spans.partition_point(other => other.first_year <= first_year) - 1
  years_left = @spans[span].year_count - (first_year - @spans[span].first_year)
  range = Range { span, first_year, size: min(size, years_left) }
  years_done += range.size
  range
}

pub fn Catalog.batch(self, range: Range) -> Batch {
  claim range.size >= 0 and result.is_sound() and result.floor == @floor
  claim every year in result.years { 0 <= year - range.first_year < range.size }
  claim every query: Query {
    result.answer(query)
      == if 0 <= query.year - range.first_year < range.size { @answer(query) } else { 0 }
  }

  prove every query: Query {
    if range.span < @spans.size
        and 0 <= query.year - @spans[range.span].first_year < @spans[range.span].year_count {
      @answer(query) == @spans[range.span].answer(query, @floor.units)
    }
  } by {
    one_span_answers(self, range.span, query)
  }

  span = @spans[range.span]
  start = range.first_year - span.first_year
  span.batch(start, start + range.size, @floor) catch _ { panic("Catalog.new checks the years") }
}

proof fn one_span_answers(catalog: Catalog, at: Int, query: Query) {
  spec spans = catalog.spans

  require 0 <= at < spans.size, 0 <= query.year - spans[at].first_year < spans[at].year_count

  claim catalog.answer(query) == spans[at].answer(query, catalog.floor.units)

  spans_are_apart(spans)
  prove every i, span in spans { i == at or span.answer(query, catalog.floor.units) == 0 } by {
    has_only_its_years(span, query, catalog.floor.units)
  }
}

proof fn spans_are_apart(spans: [Span]) {
  require every i in 1..spans.size {
    spans[i].first_year - spans[i - 1].first_year == spans[i - 1].year_count
  }

  claim every j in 0..spans.size {
    every i in 0..j {
      spans[i].first_year + spans[i].year_count <= spans[j].first_year
    }
  }

  if spans.size > 0 { spans_are_apart(spans[..spans.size - 1]) }
}
