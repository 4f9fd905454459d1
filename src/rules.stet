// What the layers pay in a year and what the pool retains, in exact cents. This is the plain
// version that the claims compare the fast code with. It's never run, and calls none of that code.
import ./catalog { Flood }
import ./combination { is_stacked }
import ./layer { Layer }
import ./stake { Stake }

// A share's units count grains of each cent, so in grains a share of any amount is exact.
const grains_per_cent = 100_000_000

// The share bought of the layer's premium, rounded up.
pub spec fn premium_for(stake: Stake) -> Int {
  (stake.layer.premium.units * stake.share.units + grains_per_cent - 1) / grains_per_cent
}

// `loss` is the year's whole loss. `floods` may leave out those that are too small for the layers.
pub spec data FloodYear { loss: Int, floods: List<Flood> }

// One year of a plain list of floods, with none left out.
pub spec fn year_of(floods: [Flood], year: Int) -> FloodYear {
  claim result.is_sound()

  own = floods.filter(flood => flood.year == year)
  FloodYear { loss: own.sum(flood => flood.loss.units), floods: own }
}

// The two lose the same, and each layer that starts at `floor` or higher owes the same in both.
pub spec fn FloodYear.acts_like(self, other: FloodYear, floor: Int) -> Bool {
  @loss == other.loss and every layer: Layer {
    layer.from.units < floor or @owed(layer) == other.owed(layer)
  }
}

pub spec fn FloodYear.is_sound(self) -> Bool { @listed_loss() <= @loss }

pub spec fn FloodYear.listed_loss(self) -> Int {
  claim result >= 0

  @floods.sum(flood => flood.loss.units)
}

// What a layer owes for one flood, before its yearly cap.
pub spec fn owed_for(layer: Layer, loss: Int) -> Int {
  if loss <= layer.from.units { 0 } else { min(loss, layer.to.units) - layer.from.units }
}

pub spec fn FloodYear.owed(self, layer: Layer) -> Int {
  claim 0 <= result <= @listed_loss()

  @floods.sum(flood => owed_for(layer, flood.loss.units))
}

pub spec fn FloodYear.payout(self, layer: Layer) -> Int {
  min(@owed(layer), layer.yearly_cap.units)
}

// The share bought of the whole layer's payout, rounded down.
pub spec fn FloodYear.recovery(self, stake: Stake) -> Int {
  claim 0 <= result <= @payout(stake.layer)

  @payout(stake.layer) * stake.share.units / grains_per_cent
}

pub spec fn FloodYear.recovered(self, stakes: [Stake]) -> Int {
  claim result >= 0

  stakes.sum(stake => @recovery(stake))
}

// This is built from the parts that nobody pays, and not from what's recovered: the small floods,
// what wasn't bought of the others, and what each stake leaves unpaid.
pub spec fn FloodYear.retained(self, stakes: [Stake]) -> Int {
  opaque

  grains =
    @floods.sum(flood => uninsured(stakes, flood.loss.units)) + stakes.sum(stake => @unpaid(stake))
  @loss - @listed_loss() + grains / grains_per_cent
}

// The stake's share of what's owed beyond the yearly cap, and what's lost to rounding, in grains.
spec fn FloodYear.unpaid(self, stake: Stake) -> Int {
  claim result >= 0

  max(@owed(stake.layer) - stake.layer.yearly_cap.units, 0) * stake.share.units
    + @payout(stake.layer) * stake.share.units % grains_per_cent
}

// The grains of one flood's loss that weren't bought, a cent at a time.
spec fn uninsured(stakes: [Stake], loss: Int) -> Int {
  if loss <= 0 { return 0 }
  uninsured(stakes, loss - 1) + grains_per_cent - bought_at(stakes, loss - 1)
}

// The grains that are bought of the cent just above this loss.
pub spec fn bought_at(stakes: [Stake], loss: Int) -> Int {
  stakes.sum(stake => if stake.layer.from.units <= loss < stake.layer.to.units {
    stake.share.units
  } else {
    0
  })
}

// What's recovered and what's retained add up to the year's loss. Neither is negative, so the pool
// never recovers more than it lost.
pub proof fn amounts_add_up(year: FloodYear, stakes: [Stake]) {
  require year.is_sound(), is_stacked(stakes)
  claim year.recovered(stakes) + year.retained(stakes) == year.loss
  claim year.recovered(stakes) >= 0 and year.retained(stakes) >= 0

  prove every flood in year.floods {
    uninsured(stakes, flood.loss.units) >= 0
      and uninsured(stakes, flood.loss.units)
          + stakes.sum(stake => owed_for(stake.layer, flood.loss.units) * stake.share.units)
        == flood.loss.units * grains_per_cent
  } by {
    each_cent_falls_once(stakes, flood.loss.units)
  }

  sum_by_rows_or_columns(
    year.floods,
    stakes,
    (flood, stake) => owed_for(stake.layer, flood.loss.units) * stake.share.units,
    flood => flood.loss.units * grains_per_cent - uninsured(stakes, flood.loss.units),
    stake => year.owed(stake.layer) * stake.share.units,
  )
}

// Each grain of each cent of a flood's loss is owed by one stake or by none, and never by two.
pub proof fn each_cent_falls_once(stakes: [Stake], loss: Int) {
  require is_stacked(stakes), loss >= 0
  claim uninsured(stakes, loss) >= 0
  claim uninsured(stakes, loss)
      + stakes.sum(stake => owed_for(stake.layer, loss) * stake.share.units)
    == loss * grains_per_cent

  if loss > 0 { each_cent_falls_once(stakes, loss - 1) }
}

// A year's payout is within the yearly cap, and within one event cap for each flood that reaches
// the layer.
pub proof fn payout_is_capped(year: FloodYear, layer: Layer) {
  claim 0 <= year.payout(layer) <= layer.yearly_cap.units
  claim year.payout(layer)
    <= year.floods.count(flood => flood.loss > layer.from) * (layer.to.units - layer.from.units)

  width = layer.to.units - layer.from.units
  sum_le(
    year.floods,
    flood => owed_for(layer, flood.loss.units),
    flood => if flood.loss > layer.from { width } else { 0 },
  )
}

// A stake never recovers more than its share of the whole layer's payout, and loses under a cent.
pub proof fn recovery_is_the_share(year: FloodYear, stake: Stake) {
  spec exact = year.payout(stake.layer) * stake.share.units
  claim year.recovery(stake) * 100_000_000 <= exact < (year.recovery(stake) + 1) * 100_000_000
}

// Buying larger shares of the same layers never raises what the pool retains.
pub proof fn larger_shares_retain_no_more(year: FloodYear, smaller: [Stake], larger: [Stake]) {
  require year.is_sound(), is_stacked(smaller), is_stacked(larger), smaller.size == larger.size
  require every i, stake in smaller {
    stake.layer == larger[i].layer and stake.share <= larger[i].share
  }

  claim year.retained(larger) <= year.retained(smaller)

  amounts_add_up(year, smaller)
  amounts_add_up(year, larger)
}

// One more flood adds no more than the event cap to a year's payout, and takes nothing from it.
pub proof fn one_flood_is_capped(year: FloodYear, flood: Flood, layer: Layer) {
  spec worse = FloodYear { loss: year.loss + flood.loss.units, floods: year.floods + [flood] }
  claim 0 <= worse.payout(layer) - year.payout(layer) <= layer.to.units - layer.from.units
}

// Leaving out the floods up to `floor` changes nothing for a layer that starts there or higher.
pub proof fn small_floods_are_not_paid(year: FloodYear, floor: Int, layer: Layer) {
  spec large = FloodYear { ..year, floods: year.floods.filter(flood => flood.loss.units > floor) }

  require floor <= layer.from.units

  claim large.payout(layer) == year.payout(layer)
}

pub proof fn like_years_settle_alike(a: FloodYear, b: FloodYear, floor: Int, stakes: [Stake]) {
  require a.is_sound(), b.is_sound(), a.acts_like(b, floor)
  require is_stacked(stakes), every stake in stakes { stake.layer.from.units >= floor }
  claim a.recovered(stakes) == b.recovered(stakes) and a.retained(stakes) == b.retained(stakes)

  amounts_add_up(a, stakes)
  amounts_add_up(b, stakes)
}

pub proof fn nothing_is_paid_without_floods(year: FloodYear, stakes: [Stake]) {
  require year.floods.size == 0
  claim year.recovered(stakes) == 0 and year.retained(stakes) == year.loss
}

// A claims office would pay one flood at a time, from what's left of the yearly cap.
spec fn paid_in_turn(layer: Layer, floods: [Flood]) -> Int {
  last = floods.last() else return 0
  paid = paid_in_turn(layer, floods[..floods.size - 1])
  paid + min(owed_for(layer, last.loss.units), layer.yearly_cap.units - paid)
}

// That comes to the same, so the order of a year's floods doesn't matter.
pub proof fn payout_is_paid_in_turn(year: FloodYear, layer: Layer) {
  claim year.payout(layer) == paid_in_turn(layer, year.floods)
  decreases year.floods.size

  if year.floods.size > 0 {
    payout_is_paid_in_turn(FloodYear { ..year, floods: year.floods[..year.floods.size - 1] }, layer)
  }
}
