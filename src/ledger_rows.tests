import sim
import tasks
import ./plain { decimal }

fn expect_written(first_year: Int, losses: [Int], recoveries: [Int]) {
  expected = List.filled_by(losses.size, i => {
    amounts = [losses[i], recoveries[i], losses[i] - recoveries[i]].map(decimal)
    "{first_year + i},{amounts.join(",")}"
  })

  retained = List.filled_by(losses.size, i => losses[i] - recoveries[i])
  entries = Entries { losses, recovered: recoveries, retained }
  expect rows_of(first_year, entries).utf8_lossy() == expected.join("\n") + "\n"
}

test "numbers of every length are written" {
  most_digits = each(14, 15, 19)
  losses = List.filled_by(rows_per_run + 1, i => 10.pow(i / 3 % most_digits) + i % 3 - 1)
  first_year = each(1, 9990, 9_999_990, year_limit - rows_per_run, year_limit - rows_per_run + 1)
  expect_written(first_year, losses, losses.map(cents => cents / 7))
}

test "the longest rows are written" {
  loss = each(cents_limit - 1, cents_limit, Int.max_value())
  first_year = each(10_000_000, Int.max_value() - rows_per_run + 1)
  expect_written(first_year, List.filled(rows_per_run, loss), List.filled(rows_per_run, loss / 2))
}

test "any rows are written" (extra_rows: u8) {
  losses = List.filled_by(rows_per_run + extra_rows, _ => {
    (Sim.below(10_000_000) * 10_000_000 + Sim.below(10_000_000)) / 10.pow(Sim.below(14))
  })

  expect_written(1 + Sim.below(year_limit), losses, losses.map(cents => cents / sim.one_of([1, 3])))
}

test "every group of four digits is split" {
  for first in 0..10_000 by 8 {
    var numbers = [u64(0); 8]
    for k in 0..8 { numbers[k] = u64((first + k) * 10_000 + 9999 - (first + k)) }
    for k, digits in digits_of(numbers) {
      expect (digits | zero_digits).le_bytes()[..].utf8_lossy() == numbers[k].zero_pad(8)
    }
  }
}

test "a row is only written if it adds up" {
  sim.allow_panics(1)
  (recovered, retained) = each((3, 7), (3, 6), (3, 8), (-1, 11), (11, -1))
  size = each(1, rows_per_run)
  entries = Entries {
    losses: List.filled(size, 10),
    recovered: List.filled(size - 1, 10) + [recovered],
    retained: List.filled(size - 1, 0) + [retained],
  }

  was_written = tasks.isolated(() => checked_rows_of(1, entries).size > 0) catch _ { false }
  expect was_written == (retained == 7)
}
