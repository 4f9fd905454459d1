// The simulated floods. Only years that have floods take any space.
import parallel
import ./money { Amount }

pub type Year = Int where it >= 1
pub data Flood { year: Year, loss: Amount }

// The simulation ran from year 1 to `year_count`. The floods are in order of their years, and each
// year's losses add up to an Amount, so no sum within a year can overflow.
pub type Catalog { pub readonly year_count: Year, pub readonly floods: List<Flood> }

pub data YearTooLarge { year: Year }

// The floods may come in any order, but none may be after `year_count`.
pub fn Catalog.new(year_count: Year, take floods: List<Flood>) -> Catalog {
  if not is_in_order(floods) { parallel.sort_by_int(edit floods, flood => flood.year) }
  if floods.last() is some(last) and last.year > year_count { panic("a flood is out of range") }

  catalog = Catalog { year_count, floods }
  _ = parallel.map(catalog.batches(1 << 16), check_year_totals)
  catalog
}

// Cuts the floods into runs of whole years. Each but the last has at least `min_floods`.
pub fn Catalog.batches(self, min_floods: Size) -> List<[Flood]> {
  require min_floods > 0

  var batches = List<[Flood]>(), start = 0
  while start < @floods.size {
    var end = min(start + min_floods, @floods.size)
    while end < @floods.size and @floods[end].year == @floods[end - 1].year { end += 1 }
    batches.push(@floods[start..end])
    start = end
  }

  batches
}

fn is_in_order(floods: [Flood]) -> Bool {
  every i in 1..floods.size { floods[i - 1].year <= floods[i].year }
}

fn check_year_totals(floods: [Flood]) {
  var year = 0, total: Amount = 0
  for flood in floods {
    earlier: Amount = if flood.year == year { total } else { 0 }
    total = earlier.checked_add(flood.loss) else fail YearTooLarge { year: flood.year }
    year = flood.year
  }
}
