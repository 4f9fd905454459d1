// The words in which claims say that no flood is lost, repeated or moved to another year.
//
// A Query asks for one sum over one year's floods. Each form that the floods take on their way to
// the layers can answer it, and each step claims that every answer stays the same.
import ./catalog { Flood }
import ./layer { Layer }
import ./rules

// A flood's whole loss, its loss if it's covered, or what a layer owes for it if it's covered.
pub spec type Measure = whole | covered | owed(Layer)

pub spec data Query { year: Int, measure: Measure }

pub spec fn Query.of_flood(self, year: Int, cents: Int, is_covered: Bool) -> Int {
  if year != @year { return 0 }
  match @measure {
    :whole => cents
    :covered => if is_covered { cents } else { 0 }
    :owed(layer) => if is_covered { rules.owed_for(layer, cents) } else { 0 }
  }
}

pub spec fn Query.of_covered(self, floods: [Flood]) -> Int {
  claim result >= 0

  floods.sum(flood => @of_flood(flood.year, flood.loss.units, true))
}

// Those above `floor` are covered.
pub spec fn Query.of_floods(self, floods: [Flood], floor: Int) -> Int {
  floods.sum(flood => @of_flood(flood.year, flood.loss.units, flood.loss.units > floor))
}

// For floods as they're read, in two columns. Those above `floor` are covered.
pub spec fn Query.of_rows(self, years: [Int], cents: [Int], floor: Int) -> Int {
  claim if @measure is :whole { result == loss_in(@year, years, cents) }
  decreases years.size

  if years.size == 0 or years.size != cents.size { return 0 }
  last = years.size - 1
  @of_rows(years[..last], cents[..last], floor)
    + @of_flood(years[last], cents[last], cents[last] > floor)
}

// The sum of the cents that stand beside this year.
pub spec fn loss_in(year: Int, years: [Int], cents: [Int]) -> Int {
  decreases years.size

  if years.size == 0 or years.size != cents.size { return 0 }
  last = years.size - 1
  loss_in(year, years[..last], cents[..last]) + if years[last] == year { cents[last] } else { 0 }
}

pub proof fn losses_split(years: [Int], cents: [Int], at: Int) {
  require years.size == cents.size, 0 <= at <= years.size
  claim every year: Int {
    loss_in(year, years, cents)
      == loss_in(year, years[..at], cents[..at]) + loss_in(year, years[at..], cents[at..])
  }

  last = years.size - 1
  if at <= last { losses_split(years[..last], cents[..last], at) }
}

pub proof fn rows_split(years: [Int], cents: [Int], floor: Int, at: Int) {
  require years.size == cents.size, 0 <= at <= years.size
  claim every query: Query {
    query.of_rows(years, cents, floor)
      == query.of_rows(years[..at], cents[..at], floor)
        + query.of_rows(years[at..], cents[at..], floor)
  }

  last = years.size - 1
  if at <= last { rows_split(years[..last], cents[..last], floor, at) }
}

// The answers for a plain list of floods are what the rules need of each year. It doesn't matter to
// a layer that starts at `floor` or higher that the smaller floods aren't covered.
pub proof fn answers_describe_year(floods: [Flood], floor: Int, year: Int) {
  spec plain = rules.year_of(floods, year)
  claim Query { year, measure: :whole }.of_floods(floods, floor) == plain.loss
  claim every layer: Layer {
    layer.from.units < floor
      or Query { year, measure: :owed(layer) }.of_floods(floods, floor) == plain.owed(layer)
  }
}

// A list of floods has the same answers as its two columns. The claims on gathering floods are
// about columns, and those on pricing them are about lists, so this is why the two fit together. No
// proof calls it, because the link between those steps is only tested.
pub proof fn rows_are_floods(
  query: Query,
  floods: [Flood],
  years: [Int],
  cents: [Int],
  floor: Int,
) {
  require years.size == floods.size, cents.size == floods.size
  require every i, flood in floods { years[i] == flood.year and cents[i] == flood.loss.units }
  claim query.of_rows(years, cents, floor) == query.of_floods(floods, floor)

  last = floods.size - 1
  if last >= 0 {
    rows_are_floods(query, floods[..last], years[..last], cents[..last], floor)
  }
}
