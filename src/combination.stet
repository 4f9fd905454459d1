// A set of layers that the pool could buy together, with its share of each.
import ./money { Amount }
import ./rules { owed_for, premium_for }
import ./stake { Stake }

// What the report calls buying nothing.
pub const no_cover = "(no cover)"

// Its stakes go from the lowest to the highest. It may have none.
pub type Combination {
  pub readonly name: Text,
  pub readonly stakes: List<Stake>,
  pub readonly premium: Amount,
}
  claim is_stacked(@stakes)
  claim @premium.units == @stakes.sum(stake => premium_for(stake))
  claim if @name == no_cover { @stakes.is_empty() }

pub type Refusal = overlap(lower: Text, upper: Text) | premium_too_large | named_no_cover

// The stakes may come in any order.
pub fn Combination.new(name: Str, chosen: [Stake]) -> Combination {
  claim if succeeds { is_permutation(result.stakes, chosen) }

  if name == no_cover and not chosen.is_empty() { fail Refusal.named_no_cover }

  stakes = chosen.sorted_by(stake => stake.layer.from)
  for i in 1..stakes.size {
    if stakes[i - 1].layer.overlaps(stakes[i].layer) {
      fail Refusal.overlap(stakes[i - 1].layer.name, stakes[i].layer.name)
    }
  }

  var premium: Amount = 0
  for stake in stakes {
    premium = premium.checked_add(stake.premium()) else fail Refusal.premium_too_large
  }

  Combination { name, stakes, premium }
}

// Returns the largest loss for which none of its layers pays anything.
pub fn Combination.floor(self) -> Amount {
  claim every stake in @stakes { result <= stake.layer.from }

  @stakes.map(stake => stake.layer.from).min() else money.largest
}

pub spec fn is_stacked(stakes: [Stake]) -> Bool {
  every i in 1..stakes.size { stakes[i - 1].layer.to <= stakes[i].layer.from }
}

// Together, a combination's shares never owe more for a flood than the pool lost.
pub proof fn never_owes_more_than_the_loss(combination: Combination, loss: Amount) {
  claim combination.stakes.sum(stake => owed_for(stake.layer, loss.units) * stake.share.units)
    <= loss.units * 100_000_000

  rules.each_cent_falls_once(combination.stakes, loss.units)
}
