// Adds up floods that are already in order of their years, with no table.
import masks
import cpu/simd512
import ./batch { Batch, is_by_year, is_rising }
import ./catalog { Flood, Year }
import ./money { Amount }
import ./queries { Query, loss_in }

// `totals` and `found` are only scratch space.
pub type YearRuns { pub readonly batch: Batch, totals: List<Int> = [], found: List<Int> = [] }
  claim @batch.is_sound()

// Floods above `floor` are covered.
pub fn YearRuns.new(floor: Amount) -> YearRuns {
  claim result.batch.floor == floor and result.batch.is_empty()

  YearRuns { batch: Batch { floor } }
}

pub fn YearRuns.clear(edit self) {
  claim @batch.floor == old @batch.floor and @batch.is_empty()

  @batch.clear()
}

pub fn YearRuns.take_edges(edit self) -> Batch {
  claim result.is_sound() and @batch.floor == old @batch.floor and result.floor == @batch.floor
  claim @batch.is_inside(result) and @batch.years.last() == result.years.last()
  claim every query: Query {
    @batch.answer(query) + result.answer(query) == (old @batch).answer(query)
  }

  @batch.take_edges()
}

// Adds floods to the end of `batch`. It returns false, and may empty the batch, if they're out of
// order or may add up to too much.
pub simd fn YearRuns.try_add(edit self, years: [Int], cents: [Int]) -> Bool {
  require years.size == cents.size
  claim @batch.floor == old @batch.floor
  claim if result {
    every query: Query {
      @batch.answer(query)
        == (old @batch).answer(query) + query.of_rows(years, cents, @batch.floor.units)
    }
  }

  simd512.enable()
  if years.is_empty() { return true }

  // The collector tries this on every run of floods. If they're shuffled, the first few nearly
  // always show it, which saves adding them up. `add_losses` checks the order of them all.
  if not years.first_items(8).is_sorted() { return false }

  spec before = @batch
  if not add_losses(
    edit @batch.years,
    edit @batch.losses,
    years,
    cents,
    edit @totals,
    edit @found,
  ) {
    @batch.clear()
    return false
  }

  add_covered(edit @batch.covered, years, cents, @batch.floor.units, edit @found)
  proof stays_sound(before, @batch, years, cents, @batch.floor.units)
  true
}

// A year's loss is the difference of two running totals, so no loop depends on a year's length.
inline fn add_losses(
  edit listed: List<Year>,
  edit losses: List<Int>,
  years: [Int],
  cents: [Int],
  edit all_totals: List<Int>,
  edit found: List<Int>,
) -> Bool {
  proved require years.size == cents.size,
    years.size > 0,
    listed.size == losses.size,
    is_rising(listed)
  claim if result {
    listed.size == losses.size
      and is_rising(listed)
      and every year in old listed { listed.has(year) }
  }

  claim if result {
    never_falls(years) and every year in old listed { year <= years[0] }
  }

  claim if result {
    every year in years { listed.has(year) }
  }

  claim if result {
    every year: Int {
      loss_in(year, listed, losses)
        == loss_in(year, old listed, old losses) + loss_in(year, years, cents)
    }
  }

  var total = 0
  if listed.last() is some(last) {
    if last > years[0] { return false }
    if last == years[0] {
      listed.pop()
      total = losses.pop() else panic("each year has a loss")
    }
  }

  spec carried = total
  all_totals.grow_to(cents.size, 0)
  edit totals = all_totals[..cents.size]
  for i, loss in cents {
    invariant total == carried + cents[..i].sum()
    invariant every k in 0..i { totals[k] == carried + cents[..k + 1].sum() }

    total = total.checked_add(loss) else return false
    totals[i] = total
  }

  var before = 0
  next_years = years[1..]
  find_where(next_years.size, i => years[i] != next_years[i], edit found)

  // The rows before `done` are in the lists.
  spec var done = 0
  for n, last in found {
    invariant done == if n == 0 { 0 } else { found[n - 1] + 1 }
    invariant listed.size == losses.size and is_rising(listed)
    invariant every year in listed { year < years[done] }
    invariant every i in 0..done { listed.has(years[i]) }
    invariant before == if done == 0 { 0 } else { totals[done - 1] }
    invariant every year: Int {
      loss_in(year, listed, losses) + (if done == 0 and year == years[0] { carried } else { 0 })
        == loss_in(year, old listed, old losses) + loss_in(year, years[..done], cents[..done])
    }

    if years[last] > next_years[last] { return false }
    proof run_of_one_year(years, cents, done, last + 1)
    listed.push(years[last])
    losses.push(totals[last] - before)
    before = totals[last]
    spec done = last + 1
  }

  proof run_of_one_year(years, cents, done, years.size)
  listed.push(years[years.size - 1])
  losses.push(total - before)
  true
}

spec fn never_falls(years: [Int]) -> Bool {
  every j in 0..years.size {
    every i in 0..j { years[i] <= years[j] }
  }
}

proof fn run_of_one_year(years: [Int], cents: [Int], start: Int, end: Int) {
  require years.size == cents.size, 0 <= start < end <= years.size
  require every i in start..end - 1 { years[i] == years[i + 1] }
  claim every i in start..end { years[i] == years[start] }
  claim every year: Int {
    loss_in(year, years[..end], cents[..end])
      == loss_in(year, years[..start], cents[..start])
        + if year == years[start] { cents[start..end].sum() } else { 0 }
  }

  if end > start + 1 { run_of_one_year(years, cents, start, end - 1) }
}

inline fn add_covered(
  edit covered: List<Flood>,
  years: [Int],
  cents: [Int],
  floor: Int,
  edit found: List<Int>,
) {
  proved require years.size == cents.size, floor >= 0, never_falls(years)
  proved require is_by_year(covered),
    every flood in covered {
      every year in years { flood.year <= year }
    }

  claim every loss in cents { loss >= 0 }
  claim is_by_year(covered)
  claim every flood in covered { (old covered).has(flood) or years.has(flood.year) }
  claim every query: Query {
    query.measure is :whole
      or query.of_covered(covered)
        == query.of_covered(old covered) + query.of_rows(years, cents, floor)
  }

  // A negative loss passes this test too, and then isn't an Amount.
  most_small = u64(floor)
  find_where(cents.size, i => u64.wrap(cents[i]) > most_small, edit found)

  spec var done = 0
  for n, i in found {
    invariant done == if n == 0 { 0 } else { found[n - 1] + 1 }
    invariant every k in 0..done { cents[k] >= 0 }
    invariant every query: Query {
      query.measure is :whole
        or query.of_covered(covered)
          == query.of_covered(old covered) + query.of_rows(years[..done], cents[..done], floor)
    }

    proof run_of_small_floods(years, cents, floor, done, i)
    covered.push(Flood { year: years[i], loss: Amount.units(cents[i]) })
    spec done = i + 1
  }

  proof run_of_small_floods(years, cents, floor, done, cents.size)
}

proof fn run_of_small_floods(years: [Int], cents: [Int], floor: Int, start: Int, end: Int) {
  require years.size == cents.size, 0 <= start <= end <= years.size
  require every i in start..end { cents[i] <= floor }
  claim every query: Query {
    query.measure is :whole
      or query.of_rows(years[..end], cents[..end], floor)
        == query.of_rows(years[..start], cents[..start], floor)
  }

  if end > start { run_of_small_floods(years, cents, floor, start, end - 1) }
}

proof fn stays_sound(before: Batch, after: Batch, years: [Int], cents: [Int], floor: Int) {
  require before.is_sound(), after.is_in_order(), every loss in cents { loss >= 0 }
  require every query: Query {
    after.answer(query) == before.answer(query) + query.of_rows(years, cents, floor)
  }

  claim after.is_sound()

  prove every year: Int {
    after.covered_loss(year) <= loss_in(year, after.years, after.losses)
  } by {
    prove after.answer(Query { year, measure: :covered })
      <= after.answer(Query { year, measure: :whole })
  }
}

// Sets `found` to the numbers below `count` that pass the test. It tests 64 at a time.
inline fn find_where(count: Size, passes: fn(Int) -> Bool, edit found: List<Int>) {
  claim is_rising(found)
  claim every i in found { 0 <= i < count and passes(i) }
  claim every i in 0..count { not passes(i) or found.has(i) }

  found.clear()
  if count < 64 {
    for i in 0..count {
      invariant is_rising(found) and every k in found { 0 <= k < i and passes(k) }
      invariant every k in 0..i { not passes(k) or found.has(k) }

      if passes(i) { found.push(i) }
    }

    return
  }

  for start in 0..count by 64 {
    invariant is_rising(found) and every i in found { 0 <= i < start and passes(i) }
    invariant every i in 0..start { not passes(i) or found.has(i) }

    // The last block tests some numbers again, and drops their bits.
    first = min(start, count - 64)
    var bits = bits_where(first, passes) >> (start - first)
    spec var done = start
    while bits != 0 {
      invariant start <= done <= first + 64
      invariant is_rising(found) and every i in found { 0 <= i < done and passes(i) }
      invariant every i in 0..done { not passes(i) or found.has(i) }
      invariant every k in 0..64 {
        has_bit(bits, k) == (done <= start + k < first + 64 and passes(start + k))
      }

      at = start + masks.first_set_bit(bits)
      prove has_bit(bits, at - start) and done <= at and passes(at)
      prove every i in done..at { not has_bit(bits, i - start) and not passes(i) }
      found.push(at)
      spec done = at + 1
      bits = masks.clear_first_set_bit(bits)
    }

    prove every i in done..first + 64 { not has_bit(bits, i - start) and not passes(i) }
  }
}

// Eight at a time is a vector of Ints, and is quicker than `masks.bitmask_x64`.
inline fn bits_where(first: Int, passes: fn(Int) -> Bool) -> u64 {
  claim every k in 0..64 { has_bit(result, k) == passes(first + k) }

  var found: u64 = 0
  for group in 0..8 {
    var bits: u8 = 0
    for k in 0..8 {
      bits |= if passes(first + 8 * group + k) { u8(1) << k } else { 0 }
    }

    found |= u64(bits) << (8 * group)
  }

  found
}
