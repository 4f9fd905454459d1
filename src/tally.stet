// Vector sums and threshold counts over some years' amounts, which are in cents and never negative.
import cpu/simd512

// A sum over many years may not fit in an Int, and vectors have no wider lanes. So the high and the
// low 32 bits are summed apart, and with this many amounts neither sum can wrap.
const max_amounts = 1 << 30
const low_half = 0xffff_ffff

// How many years went over a threshold, and by how many cents in all.
pub data Excess { years: Int = 0, cents: i128 = 0 }

// The two things that an Excess counts.
pub spec type Unit = years | cents

pub spec fn Excess.amount(self, unit: Unit) -> Int {
  match unit {
    :years => @years
    :cents => @cents
  }
}

// What a year adds to an Excess if it's `gap` over the threshold, or under it if that's negative.
pub spec fn Unit.of_gap(self, gap: Int) -> Int {
  if gap <= 0 { return 0 }
  match self {
    :years => 1
    :cents => gap
  }
}

pub fn Excess.add(edit self, other: Excess) {
  @years += other.years
  @cents += other.cents
}

pub simd fn excess_over(amounts: [Int], threshold: Int) -> Excess {
  require amounts.size <= max_amounts, threshold >= 0
  claim result.years == amounts.count(cents => cents > threshold)
  claim result.cents == amounts.sum(cents => max(cents - threshold, 0))

  simd512.enable()
  var years = 0, high = 0, low = 0
  for i, cents in amounts {
    invariant 0 <= high <= i * low_half and 0 <= low <= i * low_half

    excess = max(cents, threshold) - threshold
    years += Int(cents > threshold)
    high = high +% (excess >> 32)
    low = low +% (excess & low_half)
  }

  Excess { years, cents: i128(high) * (1 << 32) + low }
}

pub simd fn count_reaching(amounts: [Int], threshold: Int) -> Int {
  claim result == amounts.count(cents => cents >= threshold)

  simd512.enable()
  var years = 0
  for cents in amounts { years += Int(cents >= threshold) }
  years
}
