// A run of whole years, in the form that the layers need.
import ./catalog { Flood, Year }
import ./money { Amount }

// `years` is in order, and may leave out years with no floods. `losses` has each one's whole loss,
// in cents. `covered` has just the floods that are large enough for some layer to pay, in order of
// their years. Most floods are smaller.
pub data Batch { years: List<Year> = [], losses: List<Int> = [], covered: List<Flood> = [] }

// The floods have to be in order of their years, and each year's have to add up to an Amount. Those
// above `floor` are covered.
pub fn Batch.of(floods: [Flood], floor: Amount) -> Batch {
  var batch = Batch {}
  for flood in floods {
    if batch.years.last() != flood.year {
      batch.years.push(flood.year)
      batch.losses.push(0)
    }

    batch.losses[batch.losses.size - 1] += flood.loss.units
    if flood.loss > floor { batch.covered.push(flood) }
  }

  batch
}

// Calls `visit` for each year that has covered floods, with its position in `years`.
pub inline fn Batch.each_covered_year(self, visit: fn(Int, [Flood])) {
  var position = 0, end = 0
  while end < @covered.size {
    (start, year) = (end, @covered[end].year)
    while end < @covered.size and @covered[end].year == year { end += 1 }
    position = @position_of(year, position)
    visit(position, @covered[start..end])
  }
}

// Few years are left out, so counting on from an earlier one usually finds it.
inline fn Batch.position_of(self, year: Year, earlier: Int) -> Int {
  furthest = earlier + min(year - @years[earlier], @years.size - 1 - earlier)
  if @years[furthest] == year { return furthest }
  earlier + @years[earlier..furthest].partition_point(other => other < year)
}
