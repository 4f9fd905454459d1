// Chooses the combination to recommend.
import ./catalog { Year }
import ./money { Amount, Percent, units_in_100_percent }

// The percentage of years that have to stay within the reserves. No pool wants 1% or less, so such
// a number was meant as a fraction.
pub type Target = Percent
  where 0 <= it <= 100, "must be a percentage from 0 to 100",
    it == 0 or it > 1, "must be 0 or above 1: 99% is written as 99, not 0.99"

pub data Candidate { premium: Amount, years_within: Int }

// Returns the fewest years that meet the target.
pub fn years_needed(target: Target, year_count: Year) -> Int {
  claim result * 100_000_000 >= target.units * year_count
  claim (result - 1) * 100_000_000 < target.units * year_count

  year_count.mul_div(target.units, units_in_100_percent, :ceiling) else never
}

// Returns the position of the cheapest candidate that meets the target. If several cost the same,
// it's the one at `current`, then the one with the most years within the reserves, and then the
// first.
pub fn recommend(
  candidates: [Candidate],
  target: Target,
  year_count: Year,
  current: Int? = none,
) -> Int? {
  require if current is some(held) { 0 <= held < candidates.size }
  claim (result is none)
    == every candidate in candidates { not meets(candidate, target, year_count) }
  claim if result is some(chosen) {
    0 <= chosen < candidates.size and meets(candidates[chosen], target, year_count)
  }

  claim if result is some(chosen) {
    every other in candidates {
      if meets(other, target, year_count) { candidates[chosen].premium <= other.premium }
    }
  }

  // The pool is only told to leave a cover that meets the target if that saves money.
  claim if result is some(chosen) and current is some(held) and chosen != held {
    candidates[chosen].premium < candidates[held].premium
      or not meets(candidates[held], target, year_count)
  }

  // Unless it's the current one, no other combination is both as cheap and safer.
  claim if result is some(chosen) and current != chosen {
    every other in candidates {
      other.premium > candidates[chosen].premium
        or other.years_within <= candidates[chosen].years_within
    }
  }

  // Of those that tie in both, it's the first.
  claim if result is some(chosen) and current != chosen {
    every earlier in 0..chosen { candidates[earlier] != candidates[chosen] }
  }

  needed = years_needed(target, year_count)
  var best: Int? = none
  for i, candidate in candidates {
    if candidate.years_within < needed { continue }
    if best is some(earlier) and not candidate.beats(candidates[earlier]) { continue }
    best = i
  }

  cheapest = try best
  held = current else return cheapest
  stays = candidates[held].years_within >= needed
    and candidates[held].premium <= candidates[cheapest].premium
  if stays { held } else { cheapest }
}

// Naming the current cover never changes whether one is recommended, or what it costs.
pub proof fn current_keeps_the_premium(
  candidates: [Candidate],
  target: Target,
  year_count: Year,
  current: Int,
) {
  require 0 <= current < candidates.size

  claim recommend(candidates, target, year_count, current).map(i => candidates[i].premium)
    == recommend(candidates, target, year_count).map(i => candidates[i].premium)
}

fn Candidate.beats(self, other: Candidate) -> Bool {
  @premium < other.premium or (@premium == other.premium and @years_within > other.years_within)
}

// The target as exact fractions, with nothing rounded: years_within / year_count >= target / 100.
spec fn meets(candidate: Candidate, target: Target, year_count: Year) -> Bool {
  candidate.years_within * 100 * 1_000_000 >= target.units * year_count
}
