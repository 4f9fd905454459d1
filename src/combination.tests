import sim
import ./layer { Layer }
import ./plain
import ./samples { all_offered }
import ./share { Share }

fn quote(name: Str, from: Amount, to: Amount, premium: Amount = 10) -> Stake {
  all_offered(Layer { name, from, to, yearly_cap: 100, premium })
}

fn share_of(share: Share, name: Str, from: Amount, to: Amount) -> Stake {
  Stake { ..quote(name, from, to), share }
}

fn refusal_of(stakes: [Stake]) -> Refusal? {
  _ = Combination("x", stakes) catch refusal { return refusal }
  none
}

test "layers are stacked from the lowest, and their premiums add up" {
  (low, middle, high) = (quote("low", 0, 5), quote("middle", 5, 8, 0.25), quote("high", 20, 30))
  combination = Combination("all", [high, low, middle])
  expect combination.stakes == [low, middle, high] and combination.premium == 20.25
}

test "each share of a premium is rounded up by itself" {
  halves =
    [quote("low", 0, 5, 0.01), quote("high", 5, 8, 0.03)].map(all => Stake { ..all, share: 50 })
  expect Combination("x", halves).premium == 0.03
}

test "a combination with no layers costs nothing" { expect Combination("bare", []).premium == 0 }

test "whole layers that overlap are refused, even by a cent" {
  (low, high) = (quote("low", 0, 5.01), quote("high", 5, 8))
  expect refusal_of([high, quote("top", 9, 10), low])
    == :overlap(Overlap { loss: 5, bought: 200, layers: ["low", "high"] })
}

test "shares may overlap up to 100, and those that start together keep their order" {
  stakes = [
    share_of(40, "north", 1, 4),
    share_of(25, "bond", 1, 10),
    share_of(35, "south", 1, 4),
    share_of(75, "top", 4, 10),
  ]
  expect Combination("x", stakes[3..] + stakes[..3]).stakes == stakes
}

test "an overlap names all the layers on the lowest part that's over 100, and no others" {
  stakes = [
    share_of(100, "higher", 6, 9),
    share_of(50, "touching", 0, 5),
    share_of(50, "wide", 0, 9),
    share_of(50.000001, "too much", 5, 7),
    share_of(1, "as well", 5, 6),
  ]

  expect refusal_of(stakes)
    == :overlap(Overlap { loss: 5, bought: 101.000001, layers: ["wide", "too much", "as well"] })
}

test "a layer can't be listed twice, whatever its shares" {
  low = share_of(each(Share(1), Share(100)), "low", 0, 5)
  expect Combination("x", [low, low]) fails :listed_twice("low")
  expect Combination("x", [
    low,
    share_of(1, "other", 0, 5),
    share_of(2, "low", 0, 5),
  ]) fails :listed_twice("low")
}

test "premiums that add up past the largest amount are refused" {
  dearest = quote("dearest", 0, 1, money.largest)
  expect Combination("x", [dearest, quote("free", 1, 2, 0)]).premium == dearest.layer.premium
  expect Combination("x", [dearest, quote("cheap", 1, 2, 0.01)]) fails :premium_too_large

  // Only the shares that are bought count.
  tenths = [dearest, quote("as dear", 1, 2, money.largest)].map(all => Stake { ..all, share: 10 })
  expect Combination("x", tenths).premium == 18_446_744_073_709_551.62
}

test "a combination is refused just when over 100% of a cent is bought" (
  spans: List<(u8, u8)>,
  are_whole: Bool,
) {
  var stakes = List<Stake>()
  for i, (from, width) in spans.first_items(sim.one_of([4, 8])) {
    share = if are_whole { Share(100) } else { samples.any_share() }
    stakes.push(
      share_of(share, "L{i}", Amount.units(from % 16), Amount.units(from % 16 + width % 4 + 1))
    )
  }

  bought = List.filled_by(20, cent => plain.units_bought(stakes, cent))
  if bought.find_where(units => units > 100_000_000) is some(cent) {
    layers = stakes
      .sorted_by(stake => stake.layer.from)
      .filter(stake => stake.layer.from.units <= cent < stake.layer.to.units)
      .map(stake => stake.layer.name)
    overlap = Overlap { loss: Amount.units(cent), bought: Percent.units(bought[cent]), layers }
    expect refusal_of(stakes) == :overlap(overlap)
  } else {
    expect Combination("x", stakes).stakes.size == stakes.size
  }
}
