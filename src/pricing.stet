// Runs years through the layers and combinations, and adds up what happens in them.
import ./batch { Batch, Cursor }
import ./catalog { Flood }
import ./effects {
  batch_adds_up, batch_effect, effect_in, effect_of, no_effect_between, without_layers,
}
import ./grid { Grid }
import ./layer { floor_of }
import ./money { Amount }
import ./rules { FloodYear }
import ./sums { Sums }
import ./tally
import ./totals { Figure, Question, Risk, Totals }

// Years are grouped by their largest flood, by how many floods they have, and by whether they're
// over the reserves.
const size_classes = 64 * 8
const count_classes = 4
const group_count = size_classes * count_classes * 2

// A pricer holds years back until it has a grid of similar ones. Such a grid has few gaps, and
// most of the layers are above its largest flood, so they can be skipped.
//
// `grid_of_group` has each group's position in `grids`, once it has one.
pub type Pricer {
  pub readonly question: ProofOnly<Question>,
  grid_of_group: List<u16?>,
  grids: List<Grid>,
  uncovered: Risk = Risk {},
  sums: Sums,
}
  claim @sums.question == @question

// What a figure comes to for all the years that have been added, even those that are held back.
pub spec fn Pricer.value(self, figure: Figure) -> Int {
  without_layers(@question, figure, @uncovered)
    + effect_in(@question, figure, @sums.years)
    + @grids.sum(grid => effect_in(@question, figure, grid.years))
}

pub spec fn Pricer.is_empty(self) -> Bool {
  every figure: Figure { @value(figure) == 0 }
}

pub fn Pricer.new(question: Question) -> Pricer {
  claim result.question == question and result.is_empty()

  grid_of_group = List<u16?>.filled(group_count, none)
  Pricer { question: proof_only(question), grid_of_group, grids: [], sums: Sums(question) }
}

pub fn Pricer.floor(self) -> Amount {
  claim @question.has_no_layer_below(result)

  floor_of(@sums.tree.layers)
}

pub fn Pricer.add(edit self, batch: Batch) {
  require batch.floor <= @floor(), "no layer may pay for a flood that the batch left out"
  proved require batch.is_sound()
  claim @question == old @question and @question.has_no_layer_below(batch.floor)
  claim every figure: Figure {
    @value(figure)
      == (old self).value(figure) + @question.batch_total(figure, batch, batch.years.size)
  }

  spec question = @question
  @uncovered.retained_cents += tally.excess_over(batch.losses, 0).cents
  @uncovered.over_reserves.add(tally.excess_over(batch.losses, @sums.reserves.units))
  spec uncovered = @uncovered

  var cursor = Cursor {}
  spec var done = 0
  while batch.next_covered_year(edit cursor) is some((position, floods)) {
    invariant batch.is_at(cursor) and done == cursor.years_done and @question == question
    invariant every figure: Figure {
      @value(figure) - (old self).value(figure)
        == without_layers(question, figure, uncovered)
          - without_layers(question, figure, old @uncovered)
          + batch_effect(question, figure, batch, done)
    }

    proof no_effect_between(question, batch, done, position)
    @add_year(Amount.units(batch.losses[position]), floods)
    spec done = position + 1
    prove every figure: Figure {
      batch_effect(question, figure, batch, position + 1)
        == batch_effect(question, figure, batch, position)
          + effect_of(question, figure, batch.year_at(position))
    }
  }

  proof no_effect_between(question, batch, done, batch.years.size)
  prove every figure: Figure {
    @value(figure)
      == (old self).value(figure) + question.batch_total(figure, batch, batch.years.size)
  } by {
    batch_adds_up(question, figure, batch, batch.years.size)
  }
}

// Returns the totals for all the batches that were added.
pub fn Pricer.finish(take self) -> Totals {
  claim result.is_for(@question) and every figure: Figure { result.value(figure) == @value(figure) }

  for i, grid in @grids {
    invariant @sums.question == @question
    invariant every figure: Figure {
      effect_in(@question, figure, @sums.years)
        == effect_in(@question, figure, old @sums.years)
          + @grids[..i].sum(done => effect_in(@question, figure, done.years))
    }

    @sums.add_grid(grid)
  }

  @sums.totals(@uncovered)
}

inline fn Pricer.add_year(edit self, loss: Amount, floods: [Flood]) {
  spec year = FloodYear { loss: loss.units, floods }
  proved require year.is_sound()
  claim @question == old @question
  claim every figure: Figure {
    @value(figure) == (old self).value(figure) + effect_of(@question, figure, year)
  }

  group = group_of(floods, is_over_reserves: loss > @sums.reserves)
  position = @grid_of_group[group] else {
    @grid_of_group[group] = u16(@grids.size)
    @grids.push(Grid(@floor()))
    u16(@grids.size - 1)
  }

  prove every figure: Figure { @value(figure) == (old self).value(figure) }
  spec held = @grids
  edit grid = @grids[position]
  if not grid.has_room_for(loss) {
    @sums.add_grid(grid)
    grid.clear()
  }

  grid.add_year(loss, floods)
  prove every figure: Figure {
    effect_in(@question, figure, @sums.years) + effect_in(@question, figure, @grids[position].years)
      == effect_in(@question, figure, old @sums.years)
        + effect_in(@question, figure, held[position].years)
        + effect_of(@question, figure, year)
  }
}

// The groups only affect the speed. There are eight size classes for each power of two.
inline fn group_of(floods: [Flood], is_over_reserves: Bool) -> Int {
  var largest = 0
  for flood in floods { largest = max(largest, flood.loss.units) }
  dropped_bits = max(largest.bit_width() - 4, 0)
  size_class = dropped_bits * 8 + (largest >> dropped_bits)
  count_class = min(floods.size.bit_width(), count_classes) - 1
  (size_class * count_classes + count_class) * 2 + Int(is_over_reserves)
}
