// Adds up floods that are already in order of their years, with no table.
import masks
import cpu/simd512
import ./batch { Batch }
import ./catalog { Flood }
import ./money { Amount }

// `totals` is only scratch space.
pub type YearRuns { pub batch: Batch = Batch {}, floor: Amount, totals: List<Int> = [] }

// Floods above `floor` are covered.
pub fn YearRuns.new(floor: Amount) -> YearRuns { YearRuns { floor } }

// Adds floods to the end of `batch`. It returns false, and spoils the batch, if they're out of
// order or may add up to too much.
pub simd fn YearRuns.try_add(edit self, years: [Int], cents: [Int]) -> Bool {
  require years.size == cents.size

  simd512.enable()
  if years.is_empty() { return true }
  if not years.first_items(8).is_sorted() { return false }

  // A year's loss is the difference of two running totals, so no loop depends on a year's length.
  var total = 0
  if @batch.years.last() is some(last) {
    if last > years[0] { return false }
    if last == years[0] {
      @batch.years.pop()
      total = @batch.losses.pop() else panic("each year has a loss")
    }
  }

  @totals.grow_to(cents.size, 0)
  edit totals = @totals[..cents.size]
  for i, loss in cents {
    total = total.checked_add(loss) else return false
    totals[i] = total
  }

  var is_in_order = true, before = 0
  next_years = years[1..]
  each_where(
    next_years.size,
    i => years[i] != next_years[i],
    last => {
      is_in_order &= years[last] < next_years[last]
      @batch.years.push(years[last])
      @batch.losses.push(totals[last] - before)
      before = totals[last]
    },
  )

  @batch.years.push(years[years.size - 1])
  @batch.losses.push(total - before)

  floor = @floor.units
  each_where(
    cents.size,
    i => cents[i] > floor,
    i => {
      @batch.covered.push(Flood { year: years[i], loss: Amount.units(cents[i]) })
    },
  )

  is_in_order
}

// Calls `visit` with each number below `count` that passes the test. It tests 64 at a time.
inline fn each_where(count: Size, passes: fn(Int) -> Bool, visit: fn(Int)) {
  if count < 64 {
    for i in 0..count {
      if passes(i) { visit(i) }
    }

    return
  }

  for start in 0..count by 64 {
    // The last block tests some numbers again, and drops their bits.
    first = min(start, count - 64)

    // Eight at a time is a vector of Ints, and is quicker than `masks.bitmask_x64`.
    var found: u64 = 0
    for group in 0..8 {
      var bits: u8 = 0
      for k in 0..8 {
        bits |= if passes(first + 8 * group + k) { u8(1) << k } else { 0 }
      }

      found |= u64(bits) << (8 * group)
    }

    found >>= start - first
    while found != 0 {
      visit(start + masks.first_set_bit(found))
      found = masks.clear_first_set_bit(found)
    }
  }
}
