// Runs years through the layers and combinations, and adds up what happens in them.
//
// Make a Pricer for a question, `add` batches that have each year once, and then `finish` it.
import ./batch { Batch, Cursor }
import ./effects {
  batch_adds_up, batch_effect, effect_in, effect_of, no_effect_between, without_layers,
}
import ./layer { floor_of }
import ./money { Amount }
import ./sums { Sums }
import ./tally
import ./totals { Figure, Question, Risk, Totals }
import ./year_groups { YearGroups }

// Every year counts in `uncovered`. One with covered floods also waits in `groups`, and from there
// goes to `sums`.
pub type Pricer {
  pub readonly question: ProofOnly<Question>,
  uncovered: Risk = Risk {},
  groups: YearGroups,
  sums: Sums,
}
  claim @sums.question == @question

// What a figure comes to for all the years that have been added, even those that are held back.
pub spec fn Pricer.value(self, figure: Figure) -> Int {
  without_layers(@question, figure, @uncovered)
    + effect_in(@question, figure, @sums.years)
    + @groups.effect(@question, figure)
}

pub spec fn Pricer.is_empty(self) -> Bool {
  every figure: Figure { @value(figure) == 0 }
}

pub fn Pricer.new(question: Question) -> Pricer {
  claim result.question == question and result.is_empty()

  groups = YearGroups(floor_of(question.layers))
  Pricer { question: proof_only(question), groups, sums: Sums(question) }
}

// A batch only has to list the floods above this.
pub fn Pricer.floor(self) -> Amount {
  claim @question.has_no_layer_below(result)

  floor_of(@sums.tree.layers)
}

pub fn Pricer.add(edit self, batch: Batch) {
  require batch.floor <= @floor(), "no layer may pay for a flood that the batch left out"
  proved require batch.is_sound()
  claim @question == old @question and @question.has_no_layer_below(batch.floor)
  claim every figure: Figure {
    @value(figure)
      == (old self).value(figure) + @question.batch_total(figure, batch, batch.years.size)
  }

  spec question = @question
  @uncovered.retained_cents += tally.excess_over(batch.losses, 0).cents
  @uncovered.over_reserves.add(tally.excess_over(batch.losses, @sums.reserves.units))
  spec uncovered = @uncovered

  var cursor = Cursor {}
  spec var done = 0
  while batch.next_covered_year(edit cursor) is some((position, floods)) {
    invariant batch.is_at(cursor) and done == cursor.years_done and @question == question
    invariant every figure: Figure {
      @value(figure) - (old self).value(figure)
        == without_layers(question, figure, uncovered)
          - without_layers(question, figure, old @uncovered)
          + batch_effect(question, figure, batch, done)
    }

    proof no_effect_between(question, batch, done, position)
    @groups.add_year(Amount.units(batch.losses[position]), floods, edit @sums)
    spec done = position + 1
    prove every figure: Figure {
      batch_effect(question, figure, batch, position + 1)
        == batch_effect(question, figure, batch, position)
          + effect_of(question, figure, batch.year_at(position))
    }
  }

  proof no_effect_between(question, batch, done, batch.years.size)
  prove every figure: Figure {
    @value(figure)
      == (old self).value(figure) + question.batch_total(figure, batch, batch.years.size)
  } by {
    batch_adds_up(question, figure, batch, batch.years.size)
  }
}

// Returns the totals for all the batches that were added.
pub fn Pricer.finish(take self) -> Totals {
  claim result.is_for(@question) and every figure: Figure { result.value(figure) == @value(figure) }

  @groups.add_rest_to(edit @sums)
  @sums.totals(@uncovered)
}
