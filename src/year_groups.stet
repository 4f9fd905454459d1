// Holds years back until there's a grid of similar ones. Such a grid has few gaps, and most of the
// layers are above its largest flood, so they can be skipped.
import ./catalog { Flood }
import ./effects { effect_in, effect_of }
import ./grid { Grid }
import ./money { Amount }
import ./rules { FloodYear }
import ./sums { Sums }
import ./totals { Figure, Question }

// Years are grouped by their largest flood, by how many floods they have, and by whether they're
// over the reserves.
const size_classes = 64 * 8
const count_classes = 4
const group_count = size_classes * count_classes * 2

// `grid_of_group` has each group's position in `grids`, once it has one.
pub type YearGroups { floor: Amount, grid_of_group: List<u16?>, grids: List<Grid> = [] }

// The layers' effect on a figure, in the years that are held back.
pub spec fn YearGroups.effect(self, question: Question, figure: Figure) -> Int {
  @grids.sum(grid => effect_in(question, figure, grid.years))
}

// Floods above `floor` are covered.
pub fn YearGroups.new(floor: Amount) -> YearGroups {
  claim result.grids.size == 0

  YearGroups { floor, grid_of_group: List<u16?>.filled(group_count, none) }
}

// Puts the year in its group's grid. If that's full, it's emptied into `sums` first.
pub inline fn YearGroups.add_year(edit self, loss: Amount, floods: [Flood], edit sums: Sums) {
  spec year = FloodYear { loss: loss.units, floods }
  spec question = old sums.question
  proved require year.is_sound()
  claim sums.question == question
  claim every figure: Figure {
    effect_in(question, figure, sums.years) + @effect(question, figure)
      == effect_in(question, figure, old sums.years)
        + (old self).effect(question, figure)
        + effect_of(question, figure, year)
  }

  group = group_of(floods, is_over_reserves: loss > sums.reserves)
  position = @grid_of_group[group] else {
    @grid_of_group[group] = u16(@grids.size)
    @grids.push(Grid(@floor))
    u16(@grids.size - 1)
  }

  prove every figure: Figure {
    @effect(question, figure) == (old self).effect(question, figure)
  }

  spec held = @grids
  edit grid = @grids[position]
  if not grid.has_room_for(loss) {
    sums.add_grid(grid)
    grid.clear()
  }

  grid.add_year(loss, floods)
  prove every figure: Figure {
    effect_in(question, figure, sums.years) + effect_in(question, figure, @grids[position].years)
      == effect_in(question, figure, old sums.years)
        + effect_in(question, figure, held[position].years)
        + effect_of(question, figure, year)
  }
}

// Adds the grids that never filled up. Call this once, after the last year.
pub fn YearGroups.add_rest_to(self, edit sums: Sums) {
  spec question = old sums.question
  claim sums.question == question
  claim every figure: Figure {
    effect_in(question, figure, sums.years)
      == effect_in(question, figure, old sums.years) + @effect(question, figure)
  }

  for i, grid in @grids {
    invariant every figure: Figure {
      effect_in(question, figure, sums.years)
        == effect_in(question, figure, old sums.years)
          + @grids[..i].sum(done => effect_in(question, figure, done.years))
    }

    sums.add_grid(grid)
  }
}

// The groups only affect the speed. There are eight size classes for each power of two.
inline fn group_of(floods: [Flood], is_over_reserves: Bool) -> Int {
  var largest = 0
  for flood in floods { largest = max(largest, flood.loss.units) }
  dropped_bits = max(largest.bit_width() - 4, 0)
  size_class = dropped_bits * 8 + (largest >> dropped_bits)
  count_class = min(floods.size.bit_width(), count_classes) - 1
  (size_class * count_classes + count_class) * 2 + Int(is_over_reserves)
}
