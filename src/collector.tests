import cores
import sim
import tasks
import ./samples

test "cores that add to the same years at once lose nothing" {
  floods_per_core = 2 * entries_per_delivery + 100
  years = List.filled_by(floods_per_core, i => i % 2 * 16 + 1)
  cents = List.filled_by(floods_per_core, i => if i < 2 { 500 } else { 1 })
  simulate(() => {
    var spans = empty_spans(20)
    counts = with Spans = edit spans {
      cores.map([1, 2, 3], _ => {
        var collector = Collector(20, 1)
        collector.add(years, cents)
        collector.finish()
      })
    }

    contents = samples.contents_of(into_catalog(spans, 20, counts.sum(), 1))
    loss = 3 * (floods_per_core / 2 + 499)
    expect contents.flood_count == 3 * floods_per_core
    expect contents.losses == [(1, loss), (17, loss)]
    expect contents.covered == [(1, 500), (1, 500), (1, 500), (17, 500), (17, 500), (17, 500)]
  })
}

test "a year outside the catalog stops the run, and isn't dropped or moved" {
  sim.allow_panics(1)
  year = each(0, 20, 21, 33, 1000)
  (first_year, cents) = (each(1, 20), each(5, Int.max_value() / 2))
  was_gathered = tasks.isolated(() => {
    var spans = empty_spans(20)
    count = with Spans = edit spans {
      var collector = Collector(20, 1)
      collector.add([first_year, 2, year], [5, 5, cents])
      collector.finish()
    }

    into_catalog(spans, 20, count, 1).flood_count == 3
  }) catch _ {
    false
  }

  expect was_gathered == (year == 20)
}
