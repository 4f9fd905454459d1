// Gathers a catalog from floods that come in any order, on any number of cores.
//
// Provide `Spans` from `empty_spans`, give each core a Collector, finish them all, and then pass
// the spans to `into_catalog`.
import cpu/simd512
import ./catalog { Catalog, Flood, Year }
import ./money { Amount }
import ./span { Packing, Span }

// There are enough spans that two cores seldom want the same one.
const span_bits = 6
const max_spans = 1 << span_bits
const min_slot_bits = 4

// A collector gathers this many entries for a span before it takes the span's lock. It looks for
// full outboxes after each run of floods.
const entries_per_delivery = 2048
const floods_per_run = 1024

// The extra line keeps the outboxes from starting in the same set of the cache.
const outbox_size = entries_per_delivery + floods_per_run + 8

// The first Int of each operation picks the span.
pub port Spans {
  add(span: Int, entries: [u64])
  add_unpacked(span: Int, flood: Flood)
}

pub locked type LockedSpan { span: Span }

pub LockedSpan is Spans {
  fn add(edit self, _span: Int, entries: [u64]) { @span.add(entries) }

  fn add_unpacked(edit self, _span: Int, flood: Flood) { @span.add_unpacked(flood) }
}

type SpanNumber = u8 where it < max_spans

// Sorts one core's floods by their spans. Each span has its part of `outboxes`, which is filled up
// to its item of `outbox_ends`. `entries` and `spans` are only scratch space.
pub type Collector {
  packing: Packing,
  floor: Amount,
  span_count: Int where 1 <= it <= max_spans,
  flood_count: Size = 0,
  outboxes: List<u64>,
  outbox_ends: [u32; max_spans] = [0; max_spans],
  entries: [u64; floods_per_run] = [0; floods_per_run],
  spans: [SpanNumber; floods_per_run] = [0; floods_per_run],
}

pub fn empty_spans(year_count: Year) -> List<LockedSpan> {
  packing = packing_for(year_count)
  List.filled_by(packing.span_of(year_count) + 1, i => {
    years_before = i << packing.slot_bits
    size = min(1 << packing.slot_bits, year_count - years_before)
    LockedSpan { span: Span(years_before + 1, size, packing) }
  })
}

pub fn into_catalog(
  take spans: List<LockedSpan>,
  year_count: Year,
  flood_count: Size,
  floor: Amount,
) -> Catalog {
  var unlocked = List<Span>()
  for span in take spans { unlocked.push(take span.span) }
  Catalog(year_count, flood_count, floor, unlocked)
}

// Floods above `floor` are covered.
pub fn Collector.new(year_count: Year, floor: Amount) -> Collector {
  packing = packing_for(year_count)
  span_count = packing.span_of(year_count) + 1
  outboxes = List.filled(span_count * outbox_size, u64(0))
  var collector = Collector { packing, floor, span_count, outboxes }
  for span in 0..span_count { collector.outbox_ends[span] = u32(span * outbox_size) }
  collector
}

// Takes each flood's year and its cents.
pub fn Collector.add(edit self, years: [Int], cents: [Int]) {
  require years.size == cents.size

  @flood_count += years.size
  for start in 0..years.size by floods_per_run {
    end = min(start + floods_per_run, years.size)
    if not @try_post(years[start..end], cents[start..end]) {
      for i in start..end { @post_one(years[i], cents[i]) }
    }

    @deliver(entries_per_delivery)
  }
}

// Returns the number of floods that were added.
pub fn Collector.finish(take self) -> Size {
  @deliver(1)
  @flood_count
}

fn packing_for(year_count: Year) -> Packing {
  Packing { slot_bits: max((year_count - 1).bit_width() - span_bits, min_slot_bits) }
}

// Puts the floods in their outboxes, unless one is too large for an entry.
simd fn Collector.try_post(edit self, years: [Int], cents: [Int]) -> Bool {
  require years.size == cents.size, years.size <= floods_per_run

  simd512.enable()
  (packing, floor) = (@packing, @floor.units)
  var all_bits = 0
  for i, year in years {
    all_bits |= cents[i]
    @entries[i] = packing.entry(year, cents[i], is_covered: cents[i] > floor)
    @spans[i] = SpanNumber(packing.span_of(year) & (max_spans - 1))
  }

  if u64(all_bits) > packing.most_cents() { return false }
  edit outboxes = @outboxes[..]
  for i in 0..years.size {
    end = @outbox_ends[@spans[i]]
    outboxes[end] = @entries[i]
    @outbox_ends[@spans[i]] = end + 1
  }

  true
}

fn Collector.post_one(edit self, year: Int, cents: Int) {
  if @try_post([year], [cents]) { return }
  Spans.add_unpacked(@packing.span_of(year), Flood { year, loss: Amount.units(cents) })
}

// Empties each outbox that has at least `min_entries`.
fn Collector.deliver(edit self, min_entries: Int) {
  for span in 0..@span_count {
    (start, end) = (span * outbox_size, Int(@outbox_ends[span]))
    if end - start < min_entries { continue }
    Spans.add(span, @outboxes[start..end])
    @outbox_ends[span] = u32(start)
  }
}
