// One of the few long runs of years that a catalog is cut into. It takes floods in any order.
//
// Only the floods that a layer could pay for are kept. The rest are added to a sum for their year,
// once there are enough of them to be worth a table. So years with no floods may take no space.
import parallel
import ./batch { Batch, is_by_year, losses_by_position }
import ./catalog { Flood, Year }
import ./money { Amount }
import ./queries { Query, loss_in }
import ./year_sums { YearSums, added_to }

// A table is made when there's one entry for this many years.
const years_per_entry = 4

// An entry packs an amount and its year into a word. From the top, it has the year's slot in its
// span, a bit that's set for a covered flood, and the cents. Without that bit, it may be the sum of
// several floods.
pub data Packing { slot_bits: Int where 1 <= it <= 62 }

pub inline fn Packing.most_cents(self) -> u64 { u64.max_value() >> (@slot_bits + 1) }

// Years start at 1 and cents at 0, so neither wraps here, and these can run in vector lanes.
pub inline fn Packing.span_of(self, year: Int) -> Int { (year -% 1) >> @slot_bits }

// The cents have to be at most `most_cents`. The year's span is shifted out.
pub inline fn Packing.entry(self, year: Int, cents: Int, is_covered: Bool) -> u64 {
  spec fits = year >= 1 and 0 <= cents <= @most_cents()
  claim if fits { (@span_of(year) << @slot_bits) + @slot(result) + 1 == year }
  claim if fits { @cents(result) == cents } by bits
  claim if fits { @is_covered(result) == is_covered } by bits

  flag = if is_covered { @most_cents() + 1 } else { 0 }
  proof if year >= 1 and 0 <= cents <= @most_cents() {
    slot_comes_back(self, u64(year - 1), flag | u64(cents))
  }

  (u64.wrap(year -% 1) <<% (64 - @slot_bits)) | (flag | u64.wrap(cents))
}

proof fn slot_comes_back(packing: Packing, index: u64, rest: u64) {
  spec bits = packing.slot_bits

  require rest >> (64 - bits) == 0

  claim ((index >> bits) << bits) + packing.slot((index <<% (64 - bits)) | rest) == index

  prove ((index <<% (64 - bits)) | rest) >> (64 - bits) == (index <<% (64 - bits)) >> (64 - bits)

  prove ((index >> bits) << bits) + ((index <<% (64 - bits)) >> (64 - bits)) == index
}

pub inline fn Packing.slot(self, entry: u64) -> Int { Int(entry >> (64 - @slot_bits)) }

pub inline fn Packing.is_covered(self, entry: u64) -> Bool { entry & (@most_cents() + 1) != 0 }

pub inline fn Packing.cents(self, entry: u64) -> u64 { entry & @most_cents() }

// A year's loss is its part of `sums`, `entries` and `unpacked`. Those are the floods that are too
// large for an entry.
pub type Span {
  pub readonly first_year: Year,
  pub readonly year_count: Year,
  pub readonly packing: Packing,
  sums: YearSums = YearSums(0),
  entries: List<u64> = [],
  unpacked: List<Flood> = [],
}
  claim @sums.size == 0 or @sums.size == @year_count

// Unpacked floods above `floor` are covered.
pub spec fn Span.answer(self, query: Query, floor: Int) -> Int {
  (if query.measure is :whole { @sums.sum_at(query.year - @first_year) } else { 0 })
    + @packing.answer(query, @first_year, @entries)
    + query.of_floods(@unpacked, floor)
}

pub spec fn Packing.first_year(self, span: Int) -> Int { (span << @slot_bits) + 1 }

// For entries of the span that starts with `first_year`.
pub spec fn Packing.answer(self, query: Query, first_year: Int, entries: [u64]) -> Int {
  entries.sum(
    entry => query.of_flood(first_year + @slot(entry), Int(@cents(entry)), @is_covered(entry))
  )
}

// Its floods are in order, and all in its own years.
pub spec fn Span.is_finished(self) -> Bool {
  @packing.is_by_slot(@entries)
    and is_by_year(@unpacked)
    and (every entry in @entries { @packing.slot(entry) < @year_count })
    and every flood in @unpacked { 0 <= flood.year - @first_year < @year_count }
}

spec fn Packing.is_by_slot(self, entries: [u64]) -> Bool {
  every j in 0..entries.size {
    every i in 0..j { @slot(entries[i]) <= @slot(entries[j]) }
  }
}

pub fn Span.new(first_year: Year, year_count: Year, packing: Packing) -> Span {
  claim result.first_year == first_year
    and result.year_count == year_count
    and result.packing == packing
  claim every query: Query {
    every floor: Int { result.answer(query, floor) == 0 }
  }

  Span { first_year, year_count, packing }
}

pub fn Span.add_unpacked(edit self, floods: [Flood]) {
  claim @has_added_unpacked(floods, old self)

  @unpacked.extend(floods)
}

pub spec fn Span.has_added_unpacked(self, floods: [Flood], before: Span) -> Bool {
  every query: Query {
    every floor: Int {
      @answer(query, floor) == before.answer(query, floor) + query.of_floods(floods, floor)
    }
  }
}

pub fn Span.add_covered(edit self, entries: [u64]) {
  claim @has_added(entries, old self)

  @entries.extend(entries)
}

pub spec fn Span.has_added(self, entries: [u64], before: Span) -> Bool {
  every query: Query {
    every floor: Int {
      @answer(query, floor)
        == before.answer(query, floor) + @packing.answer(query, @first_year, entries)
    }
  }
}

pub fn Span.add_small(edit self, entries: [u64]) {
  claim if @packing.are_small(entries) { @has_added(entries, old self) }

  if @sums.size > 0 { return @add_to_table(entries) }

  @entries.extend(entries)
  if @entries.size > @year_count / years_per_entry {
    packing = @packing
    spec all = @entries
    small = @entries.filter(entry => not packing.is_covered(entry))
    @entries = @entries.filter(entry => packing.is_covered(entry))
    prove every query: Query {
      packing.answer(query, @first_year, all)
        == packing.answer(query, @first_year, small) + packing.answer(query, @first_year, @entries)
    }

    @sums = YearSums(@year_count)
    @add_to_table(small)
  }
}

pub spec fn Packing.are_small(self, entries: [u64]) -> Bool {
  every entry in entries { not @is_covered(entry) }
}

// What's too large for the table is left for `check_years` to find.
fn Span.add_to_table(edit self, entries: [u64]) {
  claim if @packing.are_small(entries) { @has_added(entries, old self) }

  done = @sums.add(entries, @packing)
  prove every query: Query {
    if @packing.are_small(entries) {
      @packing.answer(query, @first_year, entries[..done])
        == if query.measure is :whole {
          added_to(query.year - @first_year, entries[..done], @packing)
        } else {
          0
        }
    }
  }

  @entries.extend(entries[done..])
}

// Call this after the last flood.
pub fn Span.finish(edit self) {
  claim @is_finished() and @has_added([], old self)
  claim @first_year == old @first_year and @year_count == old @year_count

  packing = @packing
  parallel.sort_by_int(edit @entries, entry => packing.slot(entry))
  parallel.sort_by_int(edit @unpacked, flood => flood.year)

  // No batch would have such a flood.
  if @entries.last() is some(entry) and packing.slot(entry) >= @year_count { stray_flood() }
  if @unpacked.first() is some(flood) and flood.year < @first_year { stray_flood() }
  if @unpacked.last() is some(flood) and flood.year - @first_year >= @year_count { stray_flood() }
}

// Fails with the first year whose loss isn't an Amount.
pub fn Span.check_years(self) {
  proved require @is_finished()

  // Only amounts near the largest could overflow, and then every year has to be added up.
  most = i128(@sums.most_possible()) + i128(@entries.size) * i128(@packing.most_cents())
  if most + @unpacked.sum(flood => i128(flood.loss.units)) <= money.largest.units { return }
  for (start, end) in @batch_ranges(1 << 14) { _ = @batch(start, end, money.largest) }
}

fn stray_flood() -> never { panic("a flood was sent to the wrong span") }

// Cuts the span into ranges of slots, which each have about `size` years with floods, or fewer.
pub fn Span.batch_ranges(self, size: Size) -> List<(Int, Int)> {
  require size > 0
  proved require @is_finished()
  claim result.size > 0 and result[0].0 == 0 and result[result.size - 1].1 == @year_count
  claim every i in 1..result.size { result[i].0 == result[i - 1].1 }
  claim every slots in result { slots.0 <= slots.1 }

  var starts: List<Int> = [0]
  if @sums.size > 0 {
    for slot in size..@year_count by size { starts.push(slot) }
  } else {
    for i in size..@entries.size by size { starts.push(@packing.slot(@entries[i])) }
    for i in size..@unpacked.size by size { starts.push(@unpacked[i].year - @first_year) }
    prove starts.has(0) and every slot in starts { 0 <= slot < @year_count }
    starts.sort()
    starts.dedup()
  }

  List.filled_by(starts.size, i => (starts[i], starts.get(i + 1) else @year_count))
}

// Returns the years from one slot up to another. Unpacked floods above `floor` are covered.
pub simd fn Span.batch(self, start: Int, end: Int, floor: Amount) -> Batch {
  require 0 <= start <= end <= @year_count
  proved require @is_finished()
  claim if succeeds { result.is_sound() and result.floor == floor }
  claim if succeeds {
    every year in result.years { start <= year - @first_year < end }
  }

  claim if succeeds {
    every query: Query {
      result.answer(query)
        == if start <= query.year - @first_year < end { @answer(query, floor.units) } else { 0 }
    }
  }

  entries = @entries_between(start, end)
  unpacked = @unpacked_between(start, end)
  var batch = if @sums.size > 0 {
    @years_in_table(start, end, floor)
  } else {
    @years_of(entries, unpacked, floor)
  }

  @add_floods(edit batch, entries, unpacked, floor)
  batch
}

inline fn Span.entries_between(self, start: Int, end: Int) -> [u64] {
  proved require @is_finished()
  claim @packing.is_by_slot(result)
    and every entry in result { start <= @packing.slot(entry) < end }
  claim every query: Query {
    @packing.answer(query, @first_year, result)
      == if start <= query.year - @first_year < end {
        @packing.answer(query, @first_year, @entries)
      } else {
        0
      }
  }

  high = @entries.partition_point(entry => @packing.slot(entry) < end)
  low = @entries[..high].partition_point(entry => @packing.slot(entry) < start)
  @entries[low..high]
}

inline fn Span.unpacked_between(self, start: Int, end: Int) -> [Flood] {
  proved require @is_finished()
  claim is_by_year(result) and every flood in result { start <= flood.year - @first_year < end }
  claim every query: Query {
    every floor: Int {
      query.of_floods(result, floor)
        == if start <= query.year - @first_year < end {
          query.of_floods(@unpacked, floor)
        } else {
          0
        }
    }
  }

  high = @unpacked.partition_point(flood => flood.year - @first_year < end)
  low = @unpacked[..high].partition_point(flood => flood.year - @first_year < start)

  @unpacked[low..high]
}

// Lists every year of the range, with its sum from the table.
inline fn Span.years_in_table(self, start: Int, end: Int, floor: Amount) -> Batch {
  proved require 0 <= start <= end <= @sums.size
  claim result.is_sound() and result.covered.size == 0 and result.floor == floor
  claim every year in result.years { start <= year - @first_year < end }
  claim every slot in start..end { result.lists(@first_year + slot) }
  claim every year: Int {
    loss_in(year, result.years, result.losses)
      == if start <= year - @first_year < end { @sums.sum_at(year - @first_year) } else { 0 }
  }

  years: List<Year> = List.filled_by(end - start, i => @first_year + start + i)
  losses = List.filled_by(end - start, i => @sums.get(start + i))
  prove every slot in start..end { years[slot - start] == @first_year + slot }

  Batch { floor, years, losses }
}

// Lists just the years of these floods, with no losses yet.
inline fn Span.years_of(self, entries: [u64], unpacked: [Flood], floor: Amount) -> Batch {
  proved require @packing.is_by_slot(entries)
  claim result.floor == floor
    and result.is_sound()
    and every query: Query { result.answer(query) == 0 }
  claim every entry in entries { result.lists(@first_year + @packing.slot(entry)) }
  claim every flood in unpacked { result.lists(flood.year) }
  claim every year in result.years {
    (any entry in entries { year == @first_year + @packing.slot(entry) })
      or any flood in unpacked { year == flood.year }
  }

  var years = entries.map(entry => @year_of(entry)) + unpacked.map(flood => flood.year)
  prove every i, entry in entries { years[i] == @first_year + @packing.slot(entry) }
  prove every i, flood in unpacked { years[entries.size + i] == flood.year }
  if not unpacked.is_empty() { years.sort_by_int(year => year) }
  years.dedup()
  losses = List.filled(years.size, 0)
  proof losses_by_position(years, losses)
  Batch { floor, years, losses }
}

// The two lists are merged, so that the first year to overflow is the one that's reported.
inline fn Span.add_floods(
  self,
  edit batch: Batch,
  entries: [u64],
  unpacked: [Flood],
  floor: Amount,
) {
  proved require batch.is_sound(), batch.covered.size == 0
  proved require @packing.is_by_slot(entries), is_by_year(unpacked)
  proved require every entry in entries { batch.lists(@first_year + @packing.slot(entry)) }
  proved require every flood in unpacked { batch.lists(flood.year) }
  claim if succeeds {
    batch.is_sound() and batch.years == old batch.years and batch.floor == old batch.floor
  }

  claim if succeeds {
    every query: Query {
      batch.answer(query)
        == (old batch).answer(query)
          + @packing.answer(query, @first_year, entries)
          + query.of_floods(unpacked, floor.units)
    }
  }

  var position = 0, done = 0, next = 0
  while done < entries.size or next < unpacked.size {
    invariant done == entries.size
      or batch.is_ready_for(position, @first_year + @packing.slot(entries[done]))
    invariant next == unpacked.size or batch.is_ready_for(position, unpacked[next].year)
    invariant every query: Query {
      batch.answer(query)
        == (old batch).answer(query)
          + @packing.answer(query, @first_year, entries[..done])
          + query.of_floods(unpacked[..next], floor.units)
    }

    if next < unpacked.size
        and (done == entries.size or unpacked[next].year < @year_of(entries[done])) {
      batch.add_flood(edit position, unpacked[next], unpacked[next].loss > floor)
      next += 1
    } else {
      entry = entries[done]
      flood = Flood { year: @year_of(entry), loss: Amount.units(Int(@packing.cents(entry))) }
      batch.add_flood(edit position, flood, @packing.is_covered(entry))
      done += 1
    }
  }
}

inline fn Span.year_of(self, entry: u64) -> Year { @first_year + @packing.slot(entry) }

pub proof fn has_only_its_years(span: Span, query: Query, floor: Int) {
  require span.is_finished()
  claim 0 <= query.year - span.first_year < span.year_count or span.answer(query, floor) == 0
}
