// A run of whole years, in the form that the layers need.
import ./catalog { Flood, Year, YearTooLarge }

// `years` is in order, and may leave out years with no floods. `losses` has each one's whole loss,
// in cents. `covered` has every flood that's large enough for some layer to pay, in order of
// their years. Most floods are smaller, and needn't be there.
pub data Batch { years: List<Year> = [], losses: List<Int> = [], covered: List<Flood> = [] }

pub fn Batch.clear(edit self) {
  @years.clear()
  @losses.clear()
  @covered.clear()
}

// Adds a flood to one of `years`. Floods have to come in order of their years, and `position` is
// where the last one's was, or 0.
pub inline fn Batch.add_flood(edit self, edit position: Int, flood: Flood, is_covered: Bool) {
  position = @position_of(flood.year, position)
  @losses[position] = @losses[position].checked_add(flood.loss.units)
    else fail YearTooLarge { year: flood.year }
  if is_covered { @covered.push(flood) }
}

// Returns the first and the last year, and leaves them here with no floods.
pub fn Batch.take_edges(edit self) -> Batch {
  var edges = Batch {}
  for position in [0, @years.size - 1].first_items(@years.size) {
    year = @years[position]
    start = @covered.partition_point(flood => flood.year < year)
    end = @covered.partition_point(flood => flood.year <= year)
    edges.years.push(year)
    edges.losses.push(replace(edit @losses[position], 0))
    edges.covered.extend(@covered[start..end])
    @covered.remove_range(start, end)
  }

  edges
}

// Adds a batch that starts in this one's last year, or after it. It returns false if that starts
// sooner, or if the year that they share would lose too much.
pub fn Batch.try_append(edit self, later: Batch) -> Bool {
  var shared_count = 0
  if @years.last() is some(last) and later.years.first() is some(first) {
    if last > first { return false }
    if last == first {
      edit loss = @losses[@losses.size - 1]
      loss = loss.checked_add(later.losses[0]) else return false
      shared_count = 1
    }
  }

  @years.extend(later.years[shared_count..])
  @losses.extend(later.losses[shared_count..])
  @covered.extend(later.covered)
  true
}

// Calls `visit` for each year that has covered floods, with its position in `years`.
pub inline fn Batch.each_covered_year(self, visit: fn(Int, [Flood])) {
  var position = 0, end = 0
  while end < @covered.size {
    (start, year) = (end, @covered[end].year)
    while end < @covered.size and @covered[end].year == year { end += 1 }
    position = @position_of(year, position)
    visit(position, @covered[start..end])
  }
}

// The year has to be at `earlier` or after it. If few years are left out, counting on from there
// finds it. If most are, it's often the next.
pub inline fn Batch.position_of(self, year: Year, earlier: Int) -> Int {
  furthest = earlier + min(year - @years[earlier], @years.size - 1 - earlier)
  if @years[furthest] == year { return furthest }
  if @years[earlier + 1] == year { return earlier + 1 }
  earlier + @years[earlier..furthest].partition_point(other => other < year)
}
