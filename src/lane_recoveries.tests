// Tries a run of payouts that ends with `most`.
fn check_recoveries(share: Share, most: Int) {
  var payouts = [0; lane_count]
  for lane, edit cents in payouts { cents = max(most - lane, 0) }
  for lane, recovery in with_recoveries(payouts, share, recoveries => recoveries) {
    expect recovery == i128(payouts[lane]) * share.units / 100_000_000
  }
}

test "recoveries are exact near 0, the edges of blocks and the largest amount" {
  check_recoveries(
    Share.units(each(1, 33_333_333, 50_000_000, 99_999_999, 100_000_000)),
    each(99, 100_000_099, block_cents + 99, block_cents * 100_000_000 + 99, Int.max_value()),
  )
}

test "recoveries match a plain division" (units: u32, bits: u64) {
  check_recoveries(Share.units(1 + units % 100_000_000), Int(bits >> 1))
}
