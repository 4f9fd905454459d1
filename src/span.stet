// One of the few long runs of years that a catalog is cut into. It takes floods in any order.
//
// Only the floods that a layer could pay for are kept. The rest are added to a sum for their year,
// once there are enough of them to be worth a table. So years with no floods may take no space.
import parallel
import ./batch { Batch }
import ./catalog { Flood, Year, YearTooLarge }
import ./money { Amount }
import ./year_sums { YearSums }

// A table is made when there's one entry for this many years.
const years_per_entry = 4

// An entry packs an amount and its year into a word. From the top, it has the year's slot in its
// span, a bit that's set for a covered flood, and the cents. Without that bit, it may be the sum of
// several floods.
pub data Packing { slot_bits: Int where 1 <= it <= 62 }

pub inline fn Packing.most_cents(self) -> u64 { u64.max_value() >> (@slot_bits + 1) }

// Years start at 1 and cents at 0, so neither wraps here, and these can run in vector lanes.
pub inline fn Packing.span_of(self, year: Int) -> Int { (year -% 1) >> @slot_bits }

// The cents have to be at most `most_cents`. The year's span is shifted out.
pub inline fn Packing.entry(self, year: Int, cents: Int, is_covered: Bool) -> u64 {
  spec fits = year >= 1 and 0 <= cents <= @most_cents()
  claim if fits { (@span_of(year) << @slot_bits) + @slot(result) + 1 == year }
  claim if fits { @cents(result) == cents } by bits
  claim if fits { @is_covered(result) == is_covered } by bits

  flag = if is_covered { @most_cents() + 1 } else { 0 }
  proof if year >= 1 and 0 <= cents <= @most_cents() {
    slot_comes_back(self, u64(year - 1), flag | u64(cents))
  }

  (u64.wrap(year -% 1) <<% (64 - @slot_bits)) | (flag | u64.wrap(cents))
}

proof fn slot_comes_back(packing: Packing, index: u64, rest: u64) {
  spec bits = packing.slot_bits

  require rest >> (64 - bits) == 0

  claim ((index >> bits) << bits) + packing.slot((index <<% (64 - bits)) | rest) == index

  prove ((index <<% (64 - bits)) | rest) >> (64 - bits)
      == (index <<% (64 - bits)) >> (64 - bits) by {
    cases bits
  }

  prove ((index >> bits) << bits) + ((index <<% (64 - bits)) >> (64 - bits)) == index by {
    cases bits
  }
}

pub inline fn Packing.slot(self, entry: u64) -> Int { Int(entry >> (64 - @slot_bits)) }

pub inline fn Packing.is_covered(self, entry: u64) -> Bool { entry & (@most_cents() + 1) != 0 }

pub inline fn Packing.cents(self, entry: u64) -> u64 { entry & @most_cents() }

// A year's loss is its part of `sums`, `entries` and `unpacked`. Those are the floods that are too
// large for an entry.
pub type Span {
  pub readonly first_year: Year,
  pub readonly year_count: Year,
  packing: Packing,
  sums: YearSums = YearSums(0),
  entries: List<u64> = [],
  unpacked: List<Flood> = [],
}

pub fn Span.new(first_year: Year, year_count: Year, packing: Packing) -> Span {
  Span { first_year, year_count, packing }
}

pub fn Span.add_unpacked(edit self, floods: [Flood]) { @unpacked.extend(floods) }

pub fn Span.add_covered(edit self, entries: [u64]) { @entries.extend(entries) }

// None of these entries may be covered.
pub fn Span.add_small(edit self, entries: [u64]) {
  if @sums.size > 0 { return @add_to_table(entries) }

  @entries.extend(entries)
  if @entries.size > @year_count / years_per_entry {
    packing = @packing
    small = @entries.filter(entry => not packing.is_covered(entry))
    @entries = @entries.filter(entry => packing.is_covered(entry))
    @sums = YearSums(@year_count)
    @add_to_table(small)
  }
}

// What's too large for the table is left for `finish` to find.
fn Span.add_to_table(edit self, entries: [u64]) {
  @entries.extend(entries[@sums.add(entries, @packing)..])
}

// Call this after the last flood. It fails with the first year whose loss isn't an Amount.
pub fn Span.finish(edit self) {
  packing = @packing
  parallel.sort_by_int(edit @entries, entry => packing.slot(entry))
  parallel.sort_by_int(edit @unpacked, flood => flood.year)

  // Only amounts near the largest could overflow, and then every year has to be added up.
  most = i128(@sums.most_possible()) + i128(@entries.size) * i128(packing.most_cents())
  if most + @unpacked.sum(flood => i128(flood.loss.units)) <= money.largest.units { return }
  for (start, end) in @batch_ranges(1 << 14) { _ = @batch(start, end, money.largest) }
}

// Cuts the span into ranges of slots, which each have about `size` years with floods, or fewer.
pub fn Span.batch_ranges(self, size: Size) -> List<(Int, Int)> {
  require size > 0

  var starts: List<Int> = [0]
  if @sums.size > 0 {
    for slot in size..@year_count by size { starts.push(slot) }
  } else {
    for i in size..@entries.size by size { starts.push(@packing.slot(@entries[i])) }
    for i in size..@unpacked.size by size { starts.push(@unpacked[i].year - @first_year) }
    starts.sort()
    starts.dedup()
  }

  List.filled_by(starts.size, i => (starts[i], starts.get(i + 1) else @year_count))
}

// Returns the years from one slot up to another. The span has to be finished. Unpacked floods
// above `floor` are covered.
pub simd fn Span.batch(self, start: Int, end: Int, floor: Amount) -> Batch {
  entries = between(@entries, start, end, entry => @packing.slot(entry))
  unpacked = between(@unpacked, start, end, flood => flood.year - @first_year)

  var batch = Batch {}
  if @sums.size > 0 {
    batch.years = List.filled_by(end - start, i => @first_year + start + i)
    batch.losses = List.filled_by(end - start, i => @sums.get(start + i))
  } else {
    batch.years = entries.map(entry => @year_of(entry)) + unpacked.map(flood => flood.year)
    if not unpacked.is_empty() { batch.years.sort_by_int(year => year) }
    batch.years.dedup()
    batch.losses = List.filled(batch.years.size, 0)
  }

  // The two lists are merged, so that the first year to overflow is the one that's reported.
  var position = 0, next = 0
  for entry in entries {
    flood = Flood { year: @year_of(entry), loss: Amount.units(Int(@packing.cents(entry))) }
    while next < unpacked.size and unpacked[next].year < flood.year {
      batch.add_flood(edit position, unpacked[next], unpacked[next].loss > floor)
      next += 1
    }

    batch.add_flood(edit position, flood, @packing.is_covered(entry))
  }

  for flood in unpacked[next..] { batch.add_flood(edit position, flood, flood.loss > floor) }
  batch
}

inline fn Span.year_of(self, entry: u64) -> Year { @first_year + @packing.slot(entry) }

// The items have to be in order of their slots.
inline fn between<T: Any>(items: [T], start: Int, end: Int, slot_of: fn(T) -> Int) -> [T] {
  before_end = items[..items.partition_point(item => slot_of(item) < end)]
  before_end[before_end.partition_point(item => slot_of(item) < start)..]
}
