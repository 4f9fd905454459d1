// A set of layers that the pool could buy together, with its share of each.
import ./layer { floor_of }
import ./money { Amount, Percent }
import ./rules { bought_at, owed_for, premium_for }
import ./stake { Stake, is_in_order }

// What the report calls buying nothing.
pub const no_cover = "(no cover)"

// Its stakes are in order of where their layers start. It may have none.
pub type Combination {
  pub readonly name: Text,
  pub readonly stakes: List<Stake>,
  pub readonly premium: Amount,
}
  claim is_stacked(@stakes) and @stakes.all_distinct(stake => stake.layer.name)
  claim @premium.units == @stakes.sum(stake => premium_for(stake))
  claim if @name == no_cover { @stakes.is_empty() }

// These layers all cover the cent just above `loss`, and `bought` is the sum of their shares.
pub data Overlap { loss: Amount, bought: Percent, layers: List<Text> }

pub type Refusal = listed_twice(layer: Text) | overlap(Overlap) | premium_too_large | named_no_cover

// The stakes may come in any order. Those that start together stay in theirs.
pub fn Combination.new(name: Str, chosen: [Stake]) -> Combination {
  claim if succeeds { is_permutation(result.stakes, chosen) }

  if name == no_cover and not chosen.is_empty() { fail Refusal.named_no_cover }

  stakes = chosen.sorted_by(stake => stake.layer.from)
  if repeated_layer(stakes) is some(layer) { fail Refusal.listed_twice(layer) }
  if lowest_overbought(stakes) is some(loss) { fail Refusal.overlap(overlap_at(stakes, loss)) }

  var premium: Amount = 0
  for stake in stakes {
    premium = premium.checked_add(stake.premium()) else fail Refusal.premium_too_large
  }

  Combination { name, stakes, premium }
}

fn repeated_layer(stakes: [Stake]) -> Text? {
  claim (result is none) == stakes.all_distinct(stake => stake.layer.name)

  var names = Set<Text>()
  for n, stake in stakes {
    invariant every name: Text {
      names.has(name) == any i in 0..n { stakes[i].layer.name == name }
    }

    if names.has(stake.layer.name) { return stake.layer.name }
    names.add(stake.layer.name)
  }

  none
}

// Returns the lowest loss just above which the shares add up to more than 100. Their sum only rises
// where a layer starts. `open` has the stakes so far that reach past there.
fn lowest_overbought(stakes: [Stake]) -> Amount? {
  proved require is_in_order(stakes)
  claim if result is some(lowest) {
    is_overbought(stakes, lowest.units)
      and every loss: Int { loss >= lowest.units or not is_overbought(stakes, loss) }
  } else {
    is_stacked(stakes)
  }

  var open = List<Stake>()
  for n, stake in stakes {
    invariant every loss: Int { not is_overbought(stakes[..n], loss) }
    invariant n == stakes.size
      or every earlier in open { earlier.layer.from <= stakes[n].layer.from }
    invariant n == stakes.size or every loss: Int {
      loss < stakes[n].layer.from.units or bought_at(open, loss) == bought_at(stakes[..n], loss)
    }

    spec start = stake.layer.from.units
    open.retain(earlier => earlier.layer.to > stake.layer.from)
    open.push(stake)
    prove every loss: Int {
      loss < start or bought_at(open, loss) == bought_at(stakes[..n + 1], loss)
    }

    prove bought_at(open, start) == open.sum(one => one.share.units)
    prove every loss: Int {
      loss >= start or bought_at(stakes, loss) == bought_at(stakes[..n], loss)
    }

    if sum_of_shares(open) > 100 { return stake.layer.from }
  }

  none
}

fn overlap_at(stakes: [Stake], loss: Amount) -> Overlap {
  covering = stakes.filter(stake => stake.layer.covers(loss))
  Overlap { loss, bought: sum_of_shares(covering), layers: covering.map(stake => stake.layer.name) }
}

fn sum_of_shares(stakes: [Stake]) -> Percent {
  Percent.units(stakes.sum(stake => stake.share.units))
}

pub fn Combination.floor(self) -> Amount {
  claim every stake in @stakes { result <= stake.layer.from }

  floor_of(@stakes.map(stake => stake.layer))
}

pub spec fn is_bought(stake: Stake, combinations: [Combination]) -> Bool {
  any combination in combinations { combination.stakes.has(stake) }
}

// They're in order, and no more than 100% of any cent of a loss is bought.
pub spec fn is_stacked(stakes: [Stake]) -> Bool {
  opaque

  is_in_order(stakes) and every loss: Int { not is_overbought(stakes, loss) }
}

spec fn is_overbought(stakes: [Stake], loss: Int) -> Bool { bought_at(stakes, loss) > 100_000_000 }

pub proof fn lower_part_is_stacked(stakes: [Stake], count: Int) {
  require is_stacked(stakes), 0 <= count <= stakes.size
  claim is_stacked(stakes[..count])
}

// Together, a combination's shares never owe more for a flood than the pool lost.
pub proof fn never_owes_more_than_the_loss(combination: Combination, loss: Amount) {
  claim combination.stakes.sum(stake => owed_for(stake.layer, loss.units) * stake.share.units)
    <= loss.units * 100_000_000

  rules.each_cent_falls_once(combination.stakes, loss.units)
}
