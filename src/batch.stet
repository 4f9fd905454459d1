// A run of whole years, in the form that the layers need.
import ./catalog { Flood, Year, YearTooLarge }
import ./layer { Layer }
import ./money { Amount }
import ./queries { Measure, Query, loss_in }
import ./rules { FloodYear }

// `years` is in order, and may leave out years with no floods. `losses` has each one's whole loss,
// in cents. `covered` has every flood above `floor`, in order of their years. Most floods are
// smaller, and are only in `losses`.
pub data Batch {
  floor: Amount,
  years: List<Year> = [],
  losses: List<Int> = [],
  covered: List<Flood> = [],
}

pub spec fn Batch.answer(self, query: Query) -> Int {
  if query.measure is :whole {
    loss_in(query.year, @years, @losses)
  } else {
    query.of_covered(@covered)
  }
}

// The lists are in order, and each year's loss includes its covered floods.
pub spec fn Batch.is_sound(self) -> Bool {
  @is_in_order() and every year: Int { @covered_loss(year) <= loss_in(year, @years, @losses) }
}

pub spec fn Batch.covered_loss(self, year: Int) -> Int {
  Query { year, measure: :covered }.of_covered(@covered)
}

pub spec fn Batch.is_in_order(self) -> Bool {
  @years.size == @losses.size
    and is_rising(@years)
    and is_by_year(@covered)
    and every flood in @covered { @years.has(flood.year) }
}

pub spec fn is_rising(numbers: [Int]) -> Bool {
  every j in 0..numbers.size {
    every i in 0..j { numbers[i] < numbers[j] }
  }
}

pub spec fn is_by_year(floods: [Flood]) -> Bool {
  every j in 0..floods.size {
    every i in 0..j { floods[i].year <= floods[j].year }
  }
}

pub spec fn Batch.lists(self, year: Int) -> Bool {
  any listed in @years { listed == year }
}

pub spec fn Batch.is_empty(self) -> Bool {
  @years.size == 0 and @losses.size == 0 and @covered.size == 0
}

pub fn Batch.clear(edit self) {
  claim @is_empty() and @floor == old @floor

  @years.clear()
  @losses.clear()
  @covered.clear()
}

// Adds a flood to one of `years`. Floods have to come in order of their years, and `position` is
// where the last one's was, or 0.
pub inline fn Batch.add_flood(edit self, edit position: Int, flood: Flood, is_covered: Bool) {
  proved require @is_ready_for(position, flood.year), @years.has(flood.year)
  claim @years == old @years and @floor == old @floor
  claim if succeeds { @is_ready_for(position, flood.year) }
  claim if succeeds {
    every query: Query {
      @answer(query)
        == (old self).answer(query) + query.of_flood(flood.year, flood.loss.units, is_covered)
    }
  }

  proof losses_by_position(@years, @losses)
  position = @position_of(flood.year, position)
  @losses[position] = @losses[position].checked_add(flood.loss.units)
    else fail YearTooLarge { year: flood.year }
  if is_covered { @covered.push(flood) }
  proof losses_by_position(@years, @losses)
  prove every year: Int {
    loss_in(year, @years, @losses)
      == loss_in(year, @years, old @losses) + if year == flood.year { flood.loss.units } else { 0 }
  }
}

// No flood that's been added is after this year.
pub spec fn Batch.is_ready_for(self, position: Int, year: Int) -> Bool {
  @is_sound()
    and 0 <= position < @years.size
    and @years[position] <= year
    and every flood in @covered { flood.year <= year }
}

// The year is after this batch's first and before its last, and isn't one of its own.
pub spec fn Batch.surrounds(self, year: Int) -> Bool {
  @years.size == 2 and @years[0] < year < @years[1]
}

// It only has floods in the years between the two edges.
pub spec fn Batch.is_inside(self, edges: Batch) -> Bool {
  every query: Query { edges.surrounds(query.year) or @answer(query) == 0 }
}

// Returns the first and the last year, and leaves them here with no floods.
pub fn Batch.take_edges(edit self) -> Batch {
  proved require @is_sound()
  claim @is_sound() and result.is_sound() and @years == old @years
  claim @floor == old @floor and result.floor == @floor
  claim result.years.size <= 2
  claim result.years.first() == @years.first() and result.years.last() == @years.last()
  claim every query: Query {
    if result.lists(query.year) {
      @answer(query) == 0 and result.answer(query) == (old self).answer(query)
    } else {
      @answer(query) == (old self).answer(query) and result.answer(query) == 0
    }
  }

  var edges = Batch { floor: @floor }
  if @years.size > 0 { @move_year(0, edit edges) }
  if @years.size > 1 { @move_year(@years.size - 1, edit edges) }
  edges
}

fn Batch.move_year(edit self, position: Int, edit to: Batch) {
  proved require @is_sound(), to.is_sound(), 0 <= position < @years.size
  proved require every year in to.years { year < @years[position] }
  claim @is_sound() and to.is_sound() and @floor == old @floor and to.floor == old to.floor
  claim @years == old @years and to.years == old to.years + [@years[position]]
  claim every query: Query {
    moved = if query.year == @years[position] { (old self).answer(query) } else { 0 }
    @answer(query) == (old self).answer(query) - moved
      and to.answer(query) == (old to).answer(query) + moved
  }

  year = @years[position]
  start = @covered.partition_point(flood => flood.year < year)
  end = @covered.partition_point(flood => flood.year <= year)
  spec all = @covered
  proof one_year_of(all, start, end, year)
  proof losses_by_position(@years, @losses)

  to.years.push(year)
  to.losses.push(replace(edit @losses[position], 0))
  to.covered.extend(@covered[start..end])
  @covered.remove_range(start, end)

  prove every other: Int {
    loss_in(other, @years, @losses)
      == if other == year { 0 } else { loss_in(other, @years, old @losses) }
  }

  prove every query: Query {
    query.of_covered(@covered) == query.of_covered(all) - query.of_covered(all[start..end])
  }

  prove every query: Query {
    query.of_covered(to.covered)
      == query.of_covered(old to.covered) + query.of_covered(all[start..end])
  }
}

// Adds a batch that starts in this one's last year, or after it. It returns false if that starts
// sooner, or if the year that they share would lose too much.
pub fn Batch.try_append(edit self, later: Batch) -> Bool {
  require later.floor == @floor
  proved require @is_sound(), later.is_sound()
  claim @floor == old @floor
  claim if result { @is_sound() }
  claim if result {
    every query: Query {
      @answer(query) == (old self).answer(query) + later.answer(query)
    }
  }

  claim if result {
    every year in old @years {
      every next in later.years { year <= next }
    }
  }

  claim if result {
    every year: Int {
      @lists(year) == ((old self).lists(year) or later.lists(year))
    }
  }

  var shared_count = 0
  if @years.last() is some(last) and later.years.first() is some(first) {
    if last > first { return false }
    if last == first {
      edit loss = @losses[@losses.size - 1]
      loss = loss.checked_add(later.losses[0]) else return false
      shared_count = 1
    }
  }

  spec kept = @losses

  @years.extend(later.years[shared_count..])
  @losses.extend(later.losses[shared_count..])
  @covered.extend(later.covered)
  proof queries.losses_split(@years, @losses, kept.size)
  proof queries.losses_split(later.years, later.losses, shared_count)
  prove @years[..kept.size] == old @years and @losses[..kept.size] == kept
  prove every year: Int {
    loss_in(year, @years, @losses)
      == loss_in(year, old @years, old @losses) + loss_in(year, later.years, later.losses)
  }

  prove every query: Query {
    query.of_covered(@covered) == query.of_covered(old @covered) + query.of_covered(later.covered)
  }

  true
}

// Returns each year's loss without its covered floods.
pub inline fn Batch.small_losses(self) -> List<Int> {
  proved require @is_sound()
  claim result.size == @losses.size and every i, loss in result { 0 <= loss <= @losses[i] }
  claim every year: Int {
    loss_in(year, @years, result) + @covered_loss(year) == loss_in(year, @years, @losses)
  }

  proof losses_by_position(@years, @losses)
  var small = copy @losses, position = 0
  for n, flood in @covered {
    invariant n == @covered.size
      or (0 <= position < @years.size and @years[position] <= @covered[n].year)
    invariant every i, year in @years {
      small[i] == @losses[i] - Query { year, measure: :covered }.of_covered(@covered[..n])
    }

    position = @position_of(flood.year, position)
    small[position] -= flood.loss.units
  }

  proof losses_by_position(@years, small)
  small
}

pub spec fn Batch.year_at(self, position: Int) -> FloodYear {
  if not 0 <= position < min(@years.size, @losses.size) { return FloodYear { loss: 0, floods: [] } }
  FloodYear {
    loss: @losses[position],
    floods: @covered.filter(flood => flood.year == @years[position]),
  }
}

// The year with this number, whether it's listed or not.
pub spec fn Batch.year(self, year: Int) -> FloodYear {
  FloodYear {
    loss: loss_in(year, @years, @losses),
    floods: @covered.filter(flood => flood.year == year),
  }
}

// For this year, it has the same answers as a plain list of floods.
pub spec fn Batch.has_year_of(self, floods: [Flood], year: Int) -> Bool {
  every measure: Measure {
    @answer(Query { year, measure }) == Query { year, measure }.of_floods(floods, @floor.units)
  }
}

// How far a walk through a batch's years has got.
pub data Cursor { years_done: Size = 0, floods_done: Size = 0 }

pub spec fn Batch.is_at(self, cursor: Cursor) -> Bool {
  cursor.years_done <= @years.size
    and cursor.floods_done <= @covered.size
    and every i, flood in @covered {
      (i < cursor.floods_done)
        == (cursor.years_done > 0 and flood.year <= @years[cursor.years_done - 1])
    }
}

// Returns the next year that has covered floods, as its position in `years` and those floods.
pub inline fn Batch.next_covered_year(self, edit cursor: Cursor) -> (Int, [Flood])? {
  proved require @is_sound(), @is_at(cursor)
  claim @is_at(cursor)
  claim if result is some((position, floods)) {
    old cursor.years_done <= position
      and cursor.years_done == position + 1
      and floods.size > 0
      and @year_at(position) == FloodYear { loss: @losses[position], floods }
      and @year_at(position).is_sound()
      and every i in old cursor.years_done..position { @year_at(i).floods.size == 0 }
  } else {
    every i in old cursor.years_done..@years.size { @year_at(i).floods.size == 0 }
  }

  start = cursor.floods_done
  if start == @covered.size { return none }

  year = @covered[start].year
  var end = start + 1
  while end < @covered.size and @covered[end].year == year {
    invariant start < end <= @covered.size and every i in start..end { @covered[i].year == year }

    end += 1
  }

  position = @position_of(year, cursor.years_done)
  prove every i in cursor.years_done..position {
    every flood in @covered { flood.year != @years[i] }
  }

  proof run_is_filtered(@covered, start, end, year)
  proof listed_year(self, position)
  cursor = Cursor { years_done: position + 1, floods_done: end }
  (position, @covered[start..end])
}

// The year has to be at `earlier` or after it. If few years are left out, counting on from there
// finds it. If most are, it's often the next.
pub inline fn Batch.position_of(self, year: Year, earlier: Int) -> Int {
  proved require is_rising(@years),
    @years.has(year),
    0 <= earlier < @years.size,
    @years[earlier] <= year
  claim earlier <= result < @years.size and @years[result] == year

  prove every i in earlier..@years.size { @years[i] - @years[earlier] >= i - earlier }
  furthest = earlier + min(year - @years[earlier], @years.size - 1 - earlier)
  if @years[furthest] == year { return furthest }
  if @years[earlier + 1] == year { return earlier + 1 }
  earlier + @years[earlier..furthest].partition_point(other => other < year)
}

pub proof fn losses_by_position(years: [Int], losses: [Int]) {
  require years.size == losses.size, is_rising(years)
  claim every i, year in years { loss_in(year, years, losses) == losses[i] }
  claim every year: Int { years.has(year) or loss_in(year, years, losses) == 0 }

  if years.size > 0 {
    losses_by_position(years[..years.size - 1], losses[..years.size - 1])
  }
}

proof fn one_year_of(floods: [Flood], start: Int, end: Int, year: Int) {
  require 0 <= start <= end <= floods.size
  require every i, flood in floods { (start <= i < end) == (flood.year == year) }
  claim every query: Query {
    query.of_covered(floods[start..end])
      == if query.year == year { query.of_covered(floods) } else { 0 }
  }
}

pub proof fn flood_is_within_a_loss(batch: Batch, flood: Flood) {
  require batch.is_sound(), batch.covered.has(flood)
  claim any loss in batch.losses { flood.loss.units <= loss }

  losses_by_position(batch.years, batch.losses)
  prove flood.loss.units <= batch.covered_loss(flood.year)
}

proof fn run_is_filtered(floods: [Flood], start: Int, end: Int, year: Int) {
  require 0 <= start <= end <= floods.size
  require every i, flood in floods { (start <= i < end) == (flood.year == year) }
  claim floods.filter(flood => flood.year == year) == floods[start..end]
}

pub proof fn listed_year(batch: Batch, position: Int) {
  require batch.is_sound(), 0 <= position < batch.years.size
  claim batch.year_at(position) == batch.year(batch.years[position])
  claim batch.year_at(position).is_sound()

  losses_by_position(batch.years, batch.losses)
  prove batch.year_at(position).listed_loss() == batch.covered_loss(batch.years[position])
}

pub proof fn unlisted_year(batch: Batch, year: Int) {
  require batch.is_sound(), not batch.lists(year)
  claim batch.year(year) == FloodYear { loss: 0, floods: [] }
  claim every measure: Measure { batch.answer(Query { year, measure }) == 0 }
}

// If a batch has a plain list's answers for a year, the layers treat that year alike in both.
pub proof fn year_matches(batch: Batch, floods: [Flood], year: Int) {
  spec floor = batch.floor.units
  spec plain = rules.year_of(floods, year)

  require batch.is_sound(), batch.has_year_of(floods, year)

  claim batch.year(year).is_sound() and batch.year(year).acts_like(plain, floor)

  queries.answers_describe_year(floods, floor, year)
  prove batch.year(year).listed_loss() == batch.covered_loss(year)
  prove batch.answer(Query { year, measure: :whole }) == plain.loss
  prove every layer: Layer {
    batch.year(year).owed(layer) == batch.answer(Query { year, measure: :owed(layer) })
  }
}
