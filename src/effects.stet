// The words in which the pricer's claims split each figure in two: what it would be with no layers,
// and the layers' effect on it. Nothing here is run.
import ./batch { Batch, listed_year }
import ./rules { FloodYear }
import ./totals { Figure, Question, Risk, RiskFigure }

// What a figure would be if no layer paid anything.
pub spec fn without_layers(question: Question, figure: Figure, uncovered: Risk) -> Int {
  if risk_figure(question, figure) is some(which) { uncovered.value(which) } else { 0 }
}

spec fn risk_figure(question: Question, figure: Figure) -> RiskFigure? {
  match figure {
    :uncovered(which) => which
    :combination(i, which) if 0 <= i < question.combinations.size => which
    else => none
  }
}

// How the layers change a figure. They only do in a year with covered floods.
pub spec fn effect_of(question: Question, figure: Figure, year: FloodYear) -> Int {
  question.value(figure, year) - question.value(figure, FloodYear { ..year, floods: [] })
}

pub spec fn effect_in(question: Question, figure: Figure, years: [FloodYear]) -> Int {
  years.sum(year => effect_of(question, figure, year))
}

// The effect in the first `count` years of a batch.
pub spec fn batch_effect(question: Question, figure: Figure, batch: Batch, count: Int) -> Int {
  range_list(0, count).sum(position => effect_of(question, figure, batch.year_at(position)))
}

pub proof fn no_effect_between(question: Question, batch: Batch, start: Int, end: Int) {
  require 0 <= start <= end, every i in start..end { batch.year_at(i).floods.size == 0 }
  claim every figure: Figure {
    batch_effect(question, figure, batch, end) == batch_effect(question, figure, batch, start)
  }

  if end > start { no_effect_between(question, batch, start, end - 1) }
}

// Apart from that effect, a batch's figures only depend on its years' losses.
pub proof fn batch_adds_up(question: Question, figure: Figure, batch: Batch, count: Int) {
  require batch.is_sound(), 0 <= count <= batch.years.size

  spec losses = batch.losses[..count]
  spec reserves = question.reserves.units

  decreases count

  claim question.batch_total(figure, batch, count) - batch_effect(question, figure, batch, count)
    == match risk_figure(question, figure) {
      some(:retained) => losses.sum(cents => max(cents, 0))
      some(:over_reserves(:years)) => losses.count(cents => cents > reserves)
      some(:over_reserves(:cents)) => losses.sum(cents => max(cents - reserves, 0))
      none => 0
    }

  if count > 0 {
    batch_adds_up(question, figure, batch, count - 1)
    listed_year(batch, count - 1)
    if figure is :combination(i, _) and 0 <= i < question.combinations.size {
      rules.nothing_is_paid_without_floods(
        FloodYear { loss: losses[count - 1], floods: [] },
        question.combinations[i].stakes,
      )
    }
  }
}
