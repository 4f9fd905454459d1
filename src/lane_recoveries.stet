// Takes a share of a grid's payouts in vector code, which can't divide and has no 128-bit products.
// A grain is what one unit of a share takes of a cent, so a cent has `units_in_100_percent` grains.
import cpu/simd512
import ./grid { Lanes, lane_count }
import ./money { units_in_100_percent }
import ./share { Share, whole }

// A payout is split into blocks of this many cents, and the rest.
const block_cents = 1 << 32

// Passes `use` the share of each payout, rounded down. A whole layer takes no work.
pub inline fn with_recoveries<R: Plain>(payouts: Lanes, share: Share, use: fn(Lanes) -> R) -> R {
  proved require every cents in payouts { cents >= 0 }

  if share == whole { use(payouts) } else { use(recoveries_of(payouts, share)) }
}

simd fn recoveries_of(payouts: Lanes, share: Share) -> Lanes {
  require share < whole
  proved require every cents in payouts { cents >= 0 }
  claim every lane in 0..lane_count { result[lane] == payouts[lane] * share.units / 100_000_000 }

  simd512.enable()
  cents_per_block = u32(share.units * block_cents / units_in_100_percent)
  grains_per_block = u32(share.units * block_cents % units_in_100_percent)
  var recoveries = [0; lane_count]
  for lane in 0..lane_count {
    cents = payouts[lane]
    (blocks, rest) = (Int(u32.wrap(cents >> 32)), Int(u32.wrap(cents)))
    grains = blocks * grains_per_block + rest * u32(share.units)

    // Nothing wraps, as a recovery is at most its payout.
    recoveries[lane] = (blocks *% Int(cents_per_block)) +% whole_cents(grains)
  }

  recoveries
}

// Multiplying the top bits by a reciprocal gives an estimate that's a few cents too low at most.
// The grains that it leaves are few enough for a second reciprocal to be exact.
inline fn whole_cents(grains: Int) -> Int {
  require 0 <= grains < 2 * block_cents * units_in_100_percent
  claim result == grains / 100_000_000

  estimate = (Int(u32(grains >> 28)) * ((1 << 57) / units_in_100_percent)) >> 29
  left = Int(u32.wrap(grains - estimate * units_in_100_percent))
  estimate + ((left * ((1 << 57) / units_in_100_percent + 1)) >> 57)
}
