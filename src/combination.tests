import ./layer { Layer }

fn quote(name: Str, from: Amount, to: Amount, premium: Amount = 10) -> Stake {
  Stake(Layer { name, from, to, yearly_cap: 100, premium })
}

test "layers are stacked from the lowest, and their premiums add up" {
  (low, middle, high) = (quote("low", 0, 5), quote("middle", 5, 8, 0.25), quote("high", 20, 30))
  combination = Combination("all", [high, low, middle])
  expect combination.stakes == [low, middle, high] and combination.premium == 20.25
}

test "each share of a premium is rounded up by itself" {
  halves =
    [quote("low", 0, 5, 0.01), quote("high", 5, 8, 0.03)].map(all => Stake { ..all, share: 50 })
  expect Combination("x", halves).premium == 0.03
}

test "a combination with no layers costs nothing" { expect Combination("bare", []).premium == 0 }

test "layers that overlap are refused, even by a cent" {
  (low, high) = (quote("low", 0, 5.01), quote("high", 5, 8))
  expect Combination("x", [high, quote("top", 9, 10), low]) fails :overlap("low", "high")
  expect Combination("x", [low, low]) fails :overlap("low", "low")
}

test "premiums that add up past the largest amount are refused" {
  dearest = quote("dearest", 0, 1, money.largest)
  expect Combination("x", [dearest, quote("free", 1, 2, 0)]).premium == dearest.layer.premium
  expect Combination("x", [dearest, quote("cheap", 1, 2, 0.01)]) fails :premium_too_large

  // Only the shares that are bought count.
  parts = [dearest, quote("as dear", 1, 2, money.largest)].map(all => Stake { ..all, share: 10 })
  expect Combination("x", parts).premium == 18_446_744_073_709_551.62
}

test "a combination is refused just when two layers share a cent" (spans: List<(u8, u8)>) {
  layers = spans.first_items(4).map(((from, width)) => {
    quote("x", Amount.units(from % 16), Amount.units(from % 16 + width % 4 + 1))
  })

  is_shared = List.filled_by(20, cent => cent).any(cent => {
    layers.count(stake => stake.layer.from.units <= cent < stake.layer.to.units) > 1
  })

  if is_shared {
    expect Combination("x", layers) fails :overlap(_, _)
  } else {
    expect Combination("x", layers).stakes.size == layers.size
  }
}
