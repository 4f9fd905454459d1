// Gathers a catalog from floods that come in any order, on any number of cores.
//
// Provide `Spans` from `empty_spans`, give each core a Collector, finish them all, and then pass
// the spans to `into_catalog`.
import cpu/simd512
import ./batch { flood_is_within_a_loss }
import ./catalog { Catalog, Flood, Year }
import ./money { Amount }
import ./outboxes {
  Outboxes, entries_per_delivery, floods_per_run, max_outboxes, max_spans, outbox_for, span_bits,
  flood_is_posted, spans_rise,
}
import ./queries { Query }
import ./span { Packing, Span }
import ./year_runs { YearRuns }

const min_slot_bits = 4

// The first Int of each operation picks the span.
pub port Spans {
  add_small(span: Int, entries: [u64])
  add_covered(span: Int, entries: [u64])
  add_unpacked(span: Int, floods: [Flood])
}

pub locked type LockedSpan { span: Span }

pub LockedSpan is Spans {
  fn add_small(edit self, _span: Int, entries: [u64]) {
    claim if @span.packing.are_small(entries) { @span.has_added(entries, old @span) }

    @span.add_small(entries)
  }

  fn add_covered(edit self, _span: Int, entries: [u64]) {
    claim @span.has_added(entries, old @span)

    @span.add_covered(entries)
  }

  fn add_unpacked(edit self, _span: Int, floods: [Flood]) {
    claim @span.has_added_unpacked(floods, old @span)

    @span.add_unpacked(floods)
  }
}

pub type Collector { sorter: Sorter, flood_count: Size = 0 }
  claim @sorter.is_ready()

// Sorts one core's floods into outboxes. `runs`, `entries` and `addresses` are only scratch space.
type Sorter {
  year_count: Year,
  floor: Amount,
  runs: YearRuns,
  outboxes: Outboxes,
  entries: [u64; floods_per_run] = [0; floods_per_run],
  addresses: [Int; floods_per_run] = [0; floods_per_run],
}
  claim @runs.batch.floor == @floor
  claim @outboxes.packing == packing_for(@year_count)
  claim @outboxes.packing.span_of(@year_count) < @outboxes.span_count

// What a function has sent to the spans, as they will read it.
spec fn sent(query: Query, packing: Packing, floor: Amount) -> Int {
  Spans.add_small.calls.sum(
    call => packing.answer(query, packing.first_year(call.args.span), call.args.entries)
  )
    + Spans.add_covered.calls.sum(
      call => packing.answer(query, packing.first_year(call.args.span), call.args.entries)
    )
    + Spans.add_unpacked.calls.sum(call => query.of_floods(call.args.floods, floor.units))
}

spec fn Sorter.has_terms_of(self, before: Sorter) -> Bool {
  @year_count == before.year_count
    and @floor == before.floor
    and @outboxes.packing == before.outboxes.packing
}

// There's room for another run of floods.
spec fn Sorter.is_ready(self) -> Bool { @outboxes.are_within(entries_per_delivery) }

// Each of these floods is in an outbox once, in its own year, and those that were there still are.
spec fn Sorter.has_posted(self, years: [Int], cents: [Int], before: Sorter) -> Bool {
  @outboxes.are_within(entries_per_delivery + floods_per_run) and every query: Query {
    @outboxes.answer(query)
      == before.outboxes.answer(query) + query.of_rows(years, cents, @floor.units)
  }
}

pub fn empty_spans(year_count: Year) -> List<LockedSpan> {
  claim every i, locked in result {
    locked.span.packing == packing_for(year_count)
      and locked.span.first_year == locked.span.packing.first_year(i)
  }

  packing = packing_for(year_count)
  List.filled_by(packing.span_of(year_count) + 1, i => {
    years_before = i << packing.slot_bits
    size = min(1 << packing.slot_bits, year_count - years_before)
    LockedSpan { span: Span(years_before + 1, size, packing) }
  })
}

pub fn into_catalog(
  take spans: List<LockedSpan>,
  year_count: Year,
  flood_count: Size,
  floor: Amount,
) -> Catalog {
  claim if succeeds { result.year_count == year_count and result.floor == floor }
  claim if succeeds {
    every query: Query {
      result.answer(query) == spans.sum(locked => locked.span.answer(query, floor.units))
    }
  }

  var unlocked = List<Span>()
  for span in take spans { unlocked.push(take span.span) }
  Catalog(year_count, flood_count, floor, unlocked)
}

// Floods above `floor` are covered.
pub fn Collector.new(year_count: Year, floor: Amount) -> Collector {
  claim result.sorter.floor == floor and result.sorter.year_count == year_count
  claim every query: Query { result.sorter.outboxes.answer(query) == 0 }

  packing = packing_for(year_count)
  outboxes = Outboxes(packing, packing.span_of(year_count) + 1)
  Collector { sorter: Sorter { year_count, floor, runs: YearRuns(floor), outboxes } }
}

// Takes each flood's year and its cents.
pub fn Collector.add(edit self, years: [Int], cents: [Int]) {
  require years.size == cents.size
  spec earlier = old @sorter
  claim @sorter.has_terms_of(earlier) and @flood_count == old @flood_count + years.size
  claim before Spans.add_small(_, entries) { earlier.outboxes.packing.are_small(entries) }

  // Each flood is either sent or waiting, once and in its own year.
  claim every query: Query {
    @sorter.outboxes.answer(query) + sent(query, earlier.outboxes.packing, earlier.floor)
      == earlier.outboxes.answer(query) + query.of_rows(years, cents, earlier.floor.units)
  }

  @flood_count += years.size
  for start in 0..years.size by floods_per_run {
    invariant @sorter.is_ready() and @sorter.has_terms_of(earlier)
    invariant every query: Query {
      @sorter.outboxes.answer(query) + sent(query, earlier.outboxes.packing, earlier.floor)
        == earlier.outboxes.answer(query)
          + query.of_rows(years[..start], cents[..start], earlier.floor.units)
    }

    end = min(start + floods_per_run, years.size)
    (run_years, run_cents) = (years[start..end], cents[start..end])
    proof queries.rows_split(years[..end], cents[..end], earlier.floor.units, start)
    if not @sorter.try_post_by_year(run_years, run_cents)
        and not @sorter.try_post(run_years, run_cents) {
      @sorter.post_each(run_years, run_cents)
    }

    @sorter.deliver(entries_per_delivery)
  }
}

// Returns the number of floods that were added.
pub fn Collector.finish(take self) -> Size {
  spec waiting = (old @sorter).outboxes
  claim result == @flood_count
  claim before Spans.add_small(_, entries) { waiting.packing.are_small(entries) }
  claim every query: Query {
    sent(query, waiting.packing, @sorter.floor) == waiting.answer(query)
  }

  @sorter.deliver(1)
  prove every query: Query {
    every outbox in 0..max_outboxes { @sorter.outboxes.answer_in(outbox, query) == 0 }
  }

  @flood_count
}

fn packing_for(year_count: Year) -> Packing {
  Packing { slot_bits: max((year_count - 1).bit_width() - span_bits, min_slot_bits) }
}

// If the floods are in order of their years, it posts one entry for all of a year's small ones.
fn Sorter.try_post_by_year(edit self, years: [Int], cents: [Int]) -> Bool {
  proved require @is_ready()
  claim @has_terms_of(old self)
  claim if result { @has_posted(years, cents, old self) } else { @outboxes == old @outboxes }

  @runs.clear()
  if not @runs.try_add(years, cents) { return false }
  batch = @runs.batch
  if batch.years.size + batch.covered.size > floods_per_run { return false }
  if batch.years.last() is some(last) and last > @year_count { return false }
  if batch.losses.any(loss => u64(loss) > @outboxes.packing.most_cents()) { return false }

  prove every flood in batch.covered { flood.loss.units <= @outboxes.packing.most_cents() } by {
    flood_is_within_a_loss(batch, flood)
  }

  small_losses = batch.small_losses()

  prove every query: Query {
    batch.answer(query)
      == query.of_covered(batch.covered)
        + if query.measure is :whole {
          queries.loss_in(query.year, batch.years, small_losses)
        } else {
          0
        }
  } by {
    prove if query.measure is :whole {
      query.of_covered(batch.covered) == batch.covered_loss(query.year)
    }
  }

  @outboxes.post_covered(batch.covered)
  @outboxes.post_small(
    batch.years,
    small_losses,
    proof_only(entries_per_delivery + batch.covered.size),
  )
  true
}

// Puts the floods in their outboxes, unless one is too large for an entry or isn't in a year.
simd fn Sorter.try_post(edit self, years: [Int], cents: [Int]) -> Bool {
  require years.size == cents.size, years.size <= floods_per_run
  proved require @is_ready()
  claim @has_terms_of(old self)
  claim if result { @has_posted(years, cents, old self) } else { @outboxes == old @outboxes }

  simd512.enable()
  (packing, floor) = (@outboxes.packing, @floor.units)
  var most_cents: u64 = 0, latest: u64 = 0
  for i, year in years {
    invariant every k in 0..i {
      u64.wrap(cents[k]) <= most_cents
        and u64.wrap(years[k] -% 1) <= latest
        and @entries[k] == packing.entry(years[k], cents[k], cents[k] > floor)
        and @addresses[k] == outbox_for(packing, years[k], cents[k] > floor)
    }

    is_covered = cents[i] > floor
    most_cents = max(most_cents, u64.wrap(cents[i]))
    latest = max(latest, u64.wrap(year -% 1))
    @entries[i] = packing.entry(year, cents[i], is_covered)
    @addresses[i] = outbox_for(packing, year, is_covered)
  }

  if most_cents > packing.most_cents() or latest >= u64(@year_count) { return false }
  for i in 0..years.size {
    invariant @outboxes.are_within(entries_per_delivery + i)
    invariant every query: Query {
      @outboxes.answer(query)
        == (old self).outboxes.answer(query) + query.of_rows(years[..i], cents[..i], floor)
    }

    prove 1 <= years[i] <= @year_count and 0 <= cents[i] <= packing.most_cents()
    proof spans_rise(packing, years[i], @year_count)
    spec before = @outboxes
    @outboxes.post(@addresses[i], @entries[i])
    proof flood_is_posted(
      before,
      @outboxes,
      years[i],
      cents[i],
      cents[i] > floor,
      entries_per_delivery + i,
    )
  }

  true
}

// Floods that are too large for an entry go straight to their spans.
fn Sorter.post_each(edit self, years: [Int], cents: [Int]) {
  proved require @is_ready(), years.size == cents.size, years.size <= floods_per_run
  claim @has_terms_of(old self)
  claim @outboxes.are_within(entries_per_delivery + floods_per_run)
  claim every query: Query {
    @outboxes.answer(query) + sent(query, @outboxes.packing, @floor)
      == (old self).outboxes.answer(query) + query.of_rows(years, cents, @floor.units)
  }

  packing = @outboxes.packing
  var unpacked = List<Flood>()
  for i, year in years {
    invariant every query: Query {
      @outboxes.answer(query) + query.of_floods(unpacked, @floor.units)
        == (old self).outboxes.answer(query) + query.of_rows(years[..i], cents[..i], @floor.units)
    }

    if not 1 <= year <= @year_count { panic("the readers check each flood's year") }
    if u64(cents[i]) > packing.most_cents() {
      unpacked.push(Flood { year, loss: Amount.units(cents[i]) })
    } else {
      @outboxes.post_flood(
        year,
        cents[i],
        cents[i] > @floor.units,
        proof_only(entries_per_delivery + i),
      )
    }
  }

  send_unpacked(unpacked, packing, @floor)
}

fn send_unpacked(take floods: List<Flood>, packing: Packing, _floor: Amount) {
  claim every query: Query {
    sent(query, packing, _floor) == query.of_floods(floods, _floor.units)
  }

  spec given = floods
  floods.sort_by_int(flood => packing.span_of(flood.year))
  prove every query: Query {
    query.of_floods(floods, _floor.units) == query.of_floods(given, _floor.units)
  }

  groups = floods.chunks_by(flood => packing.span_of(flood.year))
  for i, group in groups {
    invariant every query: Query {
      sent(query, packing, _floor) == groups[..i].sum(done => query.of_floods(done, _floor.units))
    }

    Spans.add_unpacked(packing.span_of(group[0].year), group)
  }

  prove every query: Query {
    groups.sum(group => query.of_floods(group, _floor.units))
      == query.of_floods(floods, _floor.units)
  } by {
    sum_by_pieces(
      floods,
      groups,
      flood => query.of_flood(flood.year, flood.loss.units, flood.loss.units > _floor.units),
    )
  }
}

// Empties each outbox that has at least `min_entries`.
fn Sorter.deliver(edit self, min_entries: Size) {
  proved require min_entries > 0, @outboxes.are_within(entries_per_delivery + floods_per_run)
  claim @has_terms_of(old self) and @outboxes.are_within(min_entries - 1)
  claim before Spans.add_small(_, entries) { (old self).outboxes.packing.are_small(entries) }
  claim every query: Query {
    @outboxes.answer(query) + sent(query, @outboxes.packing, @floor)
      == (old self).outboxes.answer(query)
  }

  for outbox in 0..max_outboxes {
    invariant @outboxes.are_within(entries_per_delivery + floods_per_run)

    entries = @outboxes.entries_in(outbox)
    if entries.size < min_entries { continue }
    if outbox < max_spans {
      Spans.add_small(outbox, entries)
    } else {
      Spans.add_covered(outbox - max_spans, entries)
    }

    @outboxes.clear(outbox)
  }
}
