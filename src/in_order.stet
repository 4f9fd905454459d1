// Prices a catalog that's in order of its years as it's read, so that hardly any of it is kept.
import ./batch { Batch, unlisted_year }
import ./catalog { Flood, Year }
import ./money { Amount }
import ./pricing { Pricer }
import ./queries { Measure, Query }
import ./segments { Irregular, SegmentReader, SegmentedFile, Tickets }
import ./totals { Figure, Priced, Question, Totals }
import ./year_runs { YearRuns }
import ./rules

// `edges` has a segment's first and last years, which may have more floods in the segments beside
// it. `inner` has the years between them, which have been priced and are no longer kept.
type Segment { number: Size, edges: Batch, inner: ProofOnly<Batch> }
  claim @edges.is_sound() and @inner.is_sound() and @inner.is_inside(@edges)
  claim @inner.floor == @edges.floor and @inner.years.last() == @edges.years.last()

// One core's work. `runs` has what's been read of its present segment.
type Worker { pricer: Pricer, runs: YearRuns, segments: List<Segment> = [], flood_count: Size = 0 }
  claim every figure: Figure {
    @pricer.value(figure) == inner_total(@pricer.question, figure, @segments)
  }

// What one core has read. `totals` leaves out the edges.
type Reading {
  flood_count: Size,
  totals: Totals,
  segments: List<Segment>,
  question: ProofOnly<Question>,
}
  claim @totals.is_for(@question)
  claim every figure: Figure {
    @totals.value(figure) == inner_total(@question, figure, @segments)
  }

spec fn inner_total(question: Question, figure: Figure, segments: [Segment]) -> Int {
  segments.sum(segment => question.batch_total(figure, segment.inner, segment.inner.years.size))
}

spec fn Segment.answer(self, query: Query) -> Int { @edges.answer(query) + @inner.answer(query) }

spec fn answer_of(segments: [Segment], query: Query) -> Int {
  segments.sum(segment => segment.answer(query))
}

spec fn Worker.answer(self, query: Query) -> Int {
  answer_of(@segments, query) + @runs.batch.answer(query)
}

// Returns none if the file is in another order, or is irregular.
pub fn price(source: SegmentedFile, empty: Pricer) -> Priced? {
  proved require empty.is_empty()

  readings = with Tickets = source.tickets() {
    source.on_each_core((edit reader) => read_on_core(edit reader, empty))
  } catch Irregular(_) {
    return none
  }

  join(readings, empty, source.year_count)
}

fn read_on_core(edit reader: SegmentReader, empty: Pricer) -> Reading {
  proved require empty.is_empty()
  claim if succeeds { result.question == empty.question }

  var worker = Worker { pricer: empty, runs: YearRuns(empty.floor()) }
  while reader.read_next((years, cents) => worker.add(years, cents)) is some(number) {
    worker.end_segment(number)
  }

  worker.finish()
}

fn Worker.add(edit self, years: [Int], cents: [Int]) {
  claim @pricer.question == old @pricer.question
  claim if succeeds { @flood_count == old @flood_count + years.size }
  claim if succeeds {
    every query: Query {
      @answer(query)
        == (old self).answer(query) + query.of_rows(years, cents, @runs.batch.floor.units)
    }
  }

  if not @runs.try_add(years, cents) { fail Irregular {} }
  @flood_count += years.size
}

fn Worker.end_segment(edit self, number: Size) {
  claim @pricer.question == old @pricer.question and @runs.batch.is_empty()
  claim every query: Query { @answer(query) == (old self).answer(query) }

  edges = @runs.take_edges()
  @pricer.add(@runs.batch)
  @segments.push(Segment { number, edges, inner: proof_only(@runs.batch) })
  @runs.clear()
}

fn Worker.finish(take self) -> Reading {
  require @runs.batch.years.is_empty(), "a segment was left unfinished"
  claim result.question == @pricer.question and result.flood_count == @flood_count
  claim every query: Query { answer_of(result.segments, query) == @answer(query) }

  Worker { pricer, segments, flood_count, .. } = take self
  question = pricer.question
  Reading { flood_count, totals: pricer.finish(), segments, question }
}

// Prices the segments' edges, and adds everything up. It returns none unless they're in order.
fn join(readings: [Reading], empty: Pricer, year_count: Year) -> Priced? {
  spec question = empty.question
  proved require empty.is_empty(), every reading in readings { reading.question == question }
  claim if result is some(priced) {
    priced.year_count == year_count
      and priced.flood_count == readings.sum(reading => reading.flood_count)
  }

  // If the readings have each of some floods once, the totals are exact for those floods.
  claim if result is some(priced) {
    every floods: List<Flood> {
      if are_of(readings, floods, empty.floor()) { priced.is_exact(question, floods) }
    }
  }

  var segments = List<Segment>()
  for i, reading in readings {
    invariant every query: Query {
      answer_of(segments, query) == readings[..i].sum(done => answer_of(done.segments, query))
    }

    invariant every figure: Figure {
      inner_total(question, figure, segments)
        == readings[..i].sum(done => done.totals.value(figure))
    }

    segments.extend(reading.segments)
  }

  segments.sort_by_int(segment => segment.number)

  floor = empty.floor()
  joined = try join_edges(segments, floor)
  if joined.years.last() is some(last) and last > year_count { return none }

  var pricer = copy empty
  pricer.add(joined)
  var sum = pricer.finish()
  for i, reading in readings {
    invariant every figure: Figure {
      sum.value(figure)
        == question.batch_total(figure, joined, joined.years.size)
          + readings[..i].sum(done => done.totals.value(figure))
    }

    sum.add(reading.totals)
  }

  prove every floods: List<Flood> {
    every figure: Figure {
      if are_of(readings, floods, floor) {
        sum.value(figure) == question.plain_total(figure, floods, 1, year_count + 1)
      }
    }
  } by {
    segments_add_up(question, figure, floods, segments, joined, year_count)
  }

  Priced { year_count, flood_count: readings.sum(reading => reading.flood_count), totals: sum }
}

spec fn are_of(readings: [Reading], floods: [Flood], floor: Amount) -> Bool {
  every query: Query {
    readings.sum(reading => answer_of(reading.segments, query))
      == query.of_floods(floods, floor.units)
  }
}

// Every other year lies between its segment's edges, so the file is in order if these are.
fn join_edges(segments: [Segment], floor: Amount) -> Batch? {
  claim if result is some(joined) { joined.floor == floor and is_joined(joined, segments) }

  var joined = Batch { floor }
  for i, segment in segments {
    // The segments so far are in order, and `joined` has all of their edges' floods.
    invariant joined.floor == floor and is_joined(joined, segments[..i])

    if not joined.try_append(segment.edges) { return none }
  }

  joined
}

spec fn is_joined(joined: Batch, segments: [Segment]) -> Bool {
  joined.is_sound()
    and (every segment in segments { segment.edges.floor == joined.floor })
    and (every segment in segments {
      every year in segment.edges.years { joined.lists(year) }
    })
    and (every j in 0..segments.size {
      every i in 0..j { comes_by(segments[i], segments[j]) }
    })
    and every query: Query {
      joined.answer(query) == segments.sum(segment => segment.edges.answer(query))
    }
}

spec fn comes_by(earlier: Segment, later: Segment) -> Bool {
  every year in earlier.edges.years {
    every next in later.edges.years { year <= next }
  }
}

proof fn segments_add_up(
  question: Question,
  figure: Figure,
  floods: [Flood],
  segments: [Segment],
  joined: Batch,
  year_count: Int,
) {
  require is_joined(joined, segments), question.has_no_layer_below(joined.floor), year_count >= 0
  require every year in joined.years { year <= year_count }
  require every query: Query {
    answer_of(segments, query) == query.of_floods(floods, joined.floor.units)
  }

  claim question.batch_total(figure, joined, joined.years.size)
      + inner_total(question, figure, segments)
    == question.plain_total(figure, floods, 1, year_count + 1)

  years = range_list(1, year_count + 1)
  totals.total_by_year(question, figure, joined, joined.years.size, 1, year_count + 1)
  prove every segment in segments {
    question.batch_total(figure, segment.inner, segment.inner.years.size)
      == years.sum(year => question.value(figure, segment.inner.year(year)))
  } by {
    totals.total_by_year(
      question,
      figure,
      segment.inner,
      segment.inner.years.size,
      1,
      year_count + 1,
    )
  }

  prove every year in years {
    segments.sum(segment => question.value(figure, segment.inner.year(year)))
      == question.value(figure, rules.year_of(floods, year))
        - question.value(figure, joined.year(year))
  } by {
    year_is_in_one_place(question, figure, floods, segments, joined, year)
  }

  sum_by_rows_or_columns(
    segments,
    years,
    (segment, year) => question.value(figure, segment.inner.year(year)),
    segment => question.batch_total(figure, segment.inner, segment.inner.years.size),
    year => question.value(figure, rules.year_of(floods, year))
      - question.value(figure, joined.year(year)),
  )
}

// All of a year's floods are priced together: inside one segment, or among the joined edges.
proof fn year_is_in_one_place(
  question: Question,
  figure: Figure,
  floods: [Flood],
  segments: [Segment],
  joined: Batch,
  year: Int,
) {
  require is_joined(joined, segments), question.has_no_layer_below(joined.floor)
  require every query: Query {
    answer_of(segments, query) == query.of_floods(floods, joined.floor.units)
  }

  claim question.value(figure, joined.year(year))
      + segments.sum(segment => question.value(figure, segment.inner.year(year)))
    == question.value(figure, rules.year_of(floods, year))

  totals.quiet_year_adds_nothing(question, figure)
  prove every segment in segments {
    segment.edges.surrounds(year) or question.value(figure, segment.inner.year(year)) == 0
  } by {
    totals.same_answers_same_value(question, figure, segment.inner, [], year)
  }

  if segments.find_where(segment => segment.edges.surrounds(year)) is some(at) {
    prove every i in 0..at {
      comes_by(segments[i], segments[at])
        and every other in segments[i].edges.years { other < year }
    }

    prove every i in at + 1..segments.size {
      comes_by(segments[at], segments[i])
        and every other in segments[i].edges.years { other > year }
    }

    prove every i, segment in segments {
      not segment.edges.lists(year) and (i == at or not segment.edges.surrounds(year))
    }

    prove every segment in segments {
      every measure: Measure { segment.edges.answer(Query { year, measure }) == 0 }
    } by {
      unlisted_year(segment.edges, year)
    }

    prove every measure: Measure {
      answer_of(segments, Query { year, measure })
        == segments[at].inner.answer(Query { year, measure })
    } by {
      sum_differs_at(segments, at, segment => segment.answer(Query { year, measure }), _ => 0)
    }

    totals.same_answers_same_value(question, figure, segments[at].inner, floods, year)
    totals.same_answers_same_value(question, figure, joined, [], year)
    sum_differs_at(
      segments,
      at,
      segment => question.value(figure, segment.inner.year(year)),
      _ => 0,
    )
  } else {
    prove every measure: Measure {
      answer_of(segments, Query { year, measure }) == joined.answer(Query { year, measure })
    }

    totals.same_answers_same_value(question, figure, joined, floods, year)
  }
}
