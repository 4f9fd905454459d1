// Gathers a catalog from floods that come in any order, on any number of cores.
//
// Provide `Spans` from `empty_spans`, give each core a Collector, finish them all, and then pass
// the spans to `into_catalog`.
import cpu/simd512
import ./catalog { Catalog, Flood, Year }
import ./money { Amount }
import ./span { Packing, Span }
import ./year_runs { YearRuns }

// There are enough spans that two cores seldom want the same one.
const span_bits = 5
const max_spans = 1 << span_bits
const min_slot_bits = 4

// A span's small floods go in the outbox with its number, and its covered ones `max_spans` later.
const max_outboxes = 2 * max_spans

// A collector gathers this many entries for a span before it takes the span's lock. It looks for
// full outboxes after each run of floods.
const entries_per_delivery = 2048
const floods_per_run = 1024

// The extra line keeps the outboxes from starting in the same set of the cache.
const outbox_size = entries_per_delivery + floods_per_run + 8

// The first Int of each operation picks the span.
pub port Spans {
  add_small(span: Int, entries: [u64])
  add_covered(span: Int, entries: [u64])
  add_unpacked(span: Int, floods: [Flood])
}

pub locked type LockedSpan { span: Span }

pub LockedSpan is Spans {
  fn add_small(edit self, _span: Int, entries: [u64]) { @span.add_small(entries) }

  fn add_covered(edit self, _span: Int, entries: [u64]) { @span.add_covered(entries) }

  fn add_unpacked(edit self, _span: Int, floods: [Flood]) { @span.add_unpacked(floods) }
}

// Sorts one core's floods into outboxes. Each has its part of `outboxes`, which is filled from its
// start up to its end. `runs`, `entries` and `addresses` are only scratch space.
pub type Collector {
  packing: Packing,
  floor: Amount,
  flood_count: Size = 0,
  runs: YearRuns,
  outboxes: List<u64>,
  outbox_starts: [u32; max_outboxes] = [0; max_outboxes],
  outbox_ends: [u32; max_outboxes] = [0; max_outboxes],
  entries: [u64; floods_per_run] = [0; floods_per_run],
  addresses: [Int; floods_per_run] = [0; floods_per_run],
}

pub fn empty_spans(year_count: Year) -> List<LockedSpan> {
  packing = packing_for(year_count)
  List.filled_by(packing.span_of(year_count) + 1, i => {
    years_before = i << packing.slot_bits
    size = min(1 << packing.slot_bits, year_count - years_before)
    LockedSpan { span: Span(years_before + 1, size, packing) }
  })
}

pub fn into_catalog(
  take spans: List<LockedSpan>,
  year_count: Year,
  flood_count: Size,
  floor: Amount,
) -> Catalog {
  var unlocked = List<Span>()
  for span in take spans { unlocked.push(take span.span) }
  Catalog(year_count, flood_count, floor, unlocked)
}

// Floods above `floor` are covered.
pub fn Collector.new(year_count: Year, floor: Amount) -> Collector {
  packing = packing_for(year_count)
  span_count = packing.span_of(year_count) + 1
  var starts = [u32(0); max_outboxes]
  for span in 0..span_count {
    starts[span] = u32(span * outbox_size)
    starts[max_spans + span] = u32((span_count + span) * outbox_size)
  }

  outboxes = List.filled(2 * span_count * outbox_size, u64(0))
  Collector {
    packing,
    floor,
    runs: YearRuns(floor),
    outboxes,
    outbox_starts: starts,
    outbox_ends: starts,
  }
}

// Takes each flood's year and its cents.
pub fn Collector.add(edit self, years: [Int], cents: [Int]) {
  require years.size == cents.size

  @flood_count += years.size
  for start in 0..years.size by floods_per_run {
    end = min(start + floods_per_run, years.size)
    (run_years, run_cents) = (years[start..end], cents[start..end])
    if not @try_post_by_year(run_years, run_cents) and not @try_post(run_years, run_cents) {
      @post_each(run_years, run_cents)
    }

    @deliver(entries_per_delivery)
  }
}

// Returns the number of floods that were added.
pub fn Collector.finish(take self) -> Size {
  @deliver(1)
  @flood_count
}

fn packing_for(year_count: Year) -> Packing {
  Packing { slot_bits: max((year_count - 1).bit_width() - span_bits, min_slot_bits) }
}

// If the floods are in order of their years, it posts one entry for all of a year's small ones.
fn Collector.try_post_by_year(edit self, years: [Int], cents: [Int]) -> Bool {
  @runs.clear()
  if not @runs.try_add(years, cents) { return false }
  if @runs.batch.losses.any(loss => u64(loss) > @packing.most_cents()) { return false }

  batch = copy @runs.batch
  var small_losses = copy batch.losses, position = 0
  for flood in batch.covered {
    position = batch.position_of(flood.year, position)
    small_losses[position] -= flood.loss.units
    @post_one(flood.year, flood.loss.units, is_covered: true)
  }

  // The words of two years in a row overlap in the table, and the second would wait for the first.
  for first in 0..2 {
    for i in first..batch.years.size by 2 {
      @post_one(batch.years[i], small_losses[i], is_covered: false)
    }
  }

  true
}

// Puts the floods in their outboxes, unless one is too large for an entry.
simd fn Collector.try_post(edit self, years: [Int], cents: [Int]) -> Bool {
  require years.size == cents.size, years.size <= floods_per_run

  simd512.enable()
  (packing, floor) = (@packing, @floor.units)
  var all_bits = 0
  for i, year in years {
    is_covered = cents[i] > floor
    all_bits |= cents[i]
    @entries[i] = packing.entry(year, cents[i], is_covered)
    @addresses[i] = outbox_for(packing, year, is_covered)
  }

  if u64(all_bits) > packing.most_cents() { return false }
  edit outboxes = @outboxes[..]
  for i in 0..years.size {
    post(edit outboxes, edit @outbox_ends[@addresses[i]], @entries[i])
  }

  true
}

inline fn post(edit outboxes: [u64], edit end: u32, entry: u64) {
  at = Int(end)
  end += 1
  outboxes[at] = entry
  outboxes.prefetch(at + 16)
}

// Floods that are too large for an entry go straight to their spans.
fn Collector.post_each(edit self, years: [Int], cents: [Int]) {
  var unpacked = List<Flood>()
  for i, year in years {
    if u64(cents[i]) > @packing.most_cents() {
      unpacked.push(Flood { year, loss: Amount.units(cents[i]) })
    } else {
      @post_one(year, cents[i], is_covered: cents[i] > @floor.units)
    }
  }

  packing = @packing
  unpacked.sort_by_int(flood => packing.span_of(flood.year))
  for floods in unpacked.chunks_by(flood => packing.span_of(flood.year)) {
    Spans.add_unpacked(packing.span_of(floods[0].year), floods)
  }
}

inline fn Collector.post_one(edit self, year: Int, cents: Int, is_covered: Bool) {
  entry = @packing.entry(year, cents, is_covered)
  post(edit @outboxes, edit @outbox_ends[outbox_for(@packing, year, is_covered)], entry)
}

inline fn outbox_for(packing: Packing, year: Int, is_covered: Bool) -> Int {
  packing.span_of(year) | if is_covered { max_spans } else { 0 }
}

// Empties each outbox that has at least `min_entries`.
fn Collector.deliver(edit self, min_entries: Int) {
  for outbox in 0..max_outboxes {
    entries = @outboxes[@outbox_starts[outbox]..@outbox_ends[outbox]]
    if entries.size < min_entries { continue }
    if outbox < max_spans {
      Spans.add_small(outbox, entries)
    } else {
      Spans.add_covered(outbox - max_spans, entries)
    }

    @outbox_ends[outbox] = @outbox_starts[outbox]
  }
}
