// Prices a catalog that has been gathered in memory. Its years are cut into ranges, and each core
// gives its own to a copy of an empty pricer.
import parallel
import ./batch { Batch }
import ./catalog { Catalog, Flood, Range, run_up_to, years_in }
import ./pricing { Pricer }
import ./rules
import ./totals { Figure, Priced, Question, Totals }

pub const years_per_batch = 1 << 13

// The answer doesn't depend on `core_count` or `batch_size`.
pub fn price(
  catalog: Catalog,
  empty: Pricer,
  core_count: Size,
  batch_size: Size = years_per_batch,
) -> Priced {
  require core_count > 0, catalog.floor <= empty.floor()
  spec question = empty.question
  proved require empty.is_empty()
  claim result.year_count == catalog.year_count and result.flood_count == catalog.flood_count
  claim every floods: List<Flood> {
    if catalog.holds(floods) { result.is_exact(question, floods) }
  }

  ranges = catalog.ranges(batch_size)
  count = min(core_count, ranges.size)
  by_core = parallel.filled_by(count, core => price_on_core(catalog, empty, ranges, core, count))
  var sum = copy by_core[0]
  for done in 1..count {
    invariant every figure: Figure {
      sum.value(figure) == by_core[..done].sum(one => one.value(figure))
    }

    sum.add(by_core[done])
  }

  prove every floods: List<Flood> {
    every figure: Figure {
      if catalog.holds(floods) {
        sum.value(figure) == question.plain_total(figure, floods, 1, catalog.year_count + 1)
      }
    }
  } by {
    prove every core in 0..count {
      by_core[core].value(figure) == core_total(question, figure, floods, ranges, core, count)
    }

    prove by_core.sum(one => one.value(figure))
      == range_list(0, count).sum(core => core_total(question, figure, floods, ranges, core, count))
    cores_add_up(question, figure, floods, ranges, count)
  }

  Priced { year_count: catalog.year_count, flood_count: catalog.flood_count, totals: sum }
}

// The ranges are dealt out to the cores in turn.
fn price_on_core(
  catalog: Catalog,
  empty: Pricer,
  ranges: [Range],
  core: Int,
  core_count: Int,
) -> Totals {
  require core_count > 0
  spec question = empty.question
  proved require empty.is_empty()
  claim result.is_for(question)
  claim every floods: List<Flood> {
    every figure: Figure {
      if catalog.holds(floods) {
        result.value(figure) == core_total(question, figure, floods, ranges, core, core_count)
      }
    }
  }

  var pricer = copy empty
  for i, range in ranges {
    invariant every floods: List<Flood> {
      every figure: Figure {
        if catalog.holds(floods) {
          pricer.value(figure)
            == core_total(question, figure, floods, ranges[..i], core, core_count)
        }
      }
    }

    if i % core_count != core { continue }
    batch = catalog.batch(range)
    pricer.add(batch)
    prove every floods: List<Flood> {
      every figure: Figure {
        if catalog.holds(floods) {
          question.batch_total(figure, batch, batch.years.size)
            == range_total(question, figure, floods, range)
        }
      }
    } by {
      batch_has_range(question, figure, floods, batch, range)
    }
  }

  pricer.finish()
}

spec fn range_total(question: Question, figure: Figure, floods: [Flood], range: Range) -> Int {
  question.plain_total(figure, floods, range.first_year, range.first_year + range.size)
}

spec fn core_total(
  question: Question,
  figure: Figure,
  floods: [Flood],
  ranges: [Range],
  core: Int,
  core_count: Int,
) -> Int {
  require core_count > 0

  last = ranges.last() else return 0
  core_total(question, figure, floods, ranges[..ranges.size - 1], core, core_count)
    + if (ranges.size - 1) % core_count == core {
      range_total(question, figure, floods, last)
    } else {
      0
    }
}

proof fn batch_has_range(
  question: Question,
  figure: Figure,
  floods: [Flood],
  batch: Batch,
  range: Range,
) {
  spec end = range.first_year + range.size

  require batch.is_sound(), question.has_no_layer_below(batch.floor), range.size >= 0
  require every year in batch.years { range.first_year <= year < end }
  require every year in range.first_year..end { batch.has_year_of(floods, year) }

  claim question.batch_total(figure, batch, batch.years.size)
    == range_total(question, figure, floods, range)

  totals.total_by_year(question, figure, batch, batch.years.size, range.first_year, end)
  prove every year in range.first_year..end {
    question.value(figure, batch.year(year)) == question.value(figure, rules.year_of(floods, year))
  } by {
    totals.same_answers_same_value(question, figure, batch, floods, year)
  }
}

proof fn cores_add_up(
  question: Question,
  figure: Figure,
  floods: [Flood],
  ranges: [Range],
  count: Int,
) {
  spec last_year = years_in(ranges, ranges.size)

  require count > 0, run_up_to(ranges, last_year)

  claim range_list(0, count).sum(core => core_total(question, figure, floods, ranges, core, count))
    == question.plain_total(figure, floods, 1, last_year + 1)

  if ranges.size > 0 {
    earlier = ranges[..ranges.size - 1]
    cores_add_up(question, figure, floods, earlier, count)
    sum_differs_at(
      range_list(0, count),
      earlier.size % count,
      core => core_total(question, figure, floods, ranges, core, count),
      core => core_total(question, figure, floods, earlier, core, count),
    )
  }
}
