import sim
import tasks

test "a flood that isn't in a span's years stops the run, and isn't dropped" {
  sim.allow_panics(1)
  packing = Packing { slot_bits: 4 }
  year = each(20, 21)
  form = each("small", "covered", "unpacked")
  count = each(1, 2)  // Two small ones go in a table.
  was_kept = tasks.isolated(() => {
    var span = Span(17, 4, packing)
    entries = List.filled(count, packing.entry(year, 5, is_covered: form == "covered"))
    match form {
      "small" => span.add_small(entries)
      "covered" => span.add_covered(entries)
      else => span.add_unpacked([Flood { year, loss: 5 }])
    }

    span.finish()
    true
  }) catch _ {
    false
  }

  expect was_kept == (year == 20)
}
