// What the layers pay in a year and what the pool retains, in exact cents. This is the plain
// version that the claims compare the fast code with. It's never run, and calls none of that code.
import ./catalog { Flood }
import ./combination { is_stacked }
import ./layer { Layer }

// `loss` is the year's whole loss. `floods` may leave out those that are too small for the layers.
pub spec data FloodYear { loss: Int, floods: List<Flood> }

// One year of a plain list of floods, with none left out.
pub spec fn year_of(floods: [Flood], year: Int) -> FloodYear {
  claim result.is_sound()

  own = floods.filter(flood => flood.year == year)
  FloodYear { loss: own.sum(flood => flood.loss.units), floods: own }
}

// The two lose the same, and each layer that starts at `floor` or higher owes the same in both.
pub spec fn FloodYear.acts_like(self, other: FloodYear, floor: Int) -> Bool {
  @loss == other.loss and every layer: Layer {
    layer.from.units < floor or @owed(layer) == other.owed(layer)
  }
}

pub spec fn FloodYear.is_sound(self) -> Bool { @listed_loss() <= @loss }

pub spec fn FloodYear.listed_loss(self) -> Int {
  claim result >= 0

  @floods.sum(flood => flood.loss.units)
}

// What a layer owes for one flood, before its yearly cap.
pub spec fn owed_for(layer: Layer, loss: Int) -> Int {
  if loss <= layer.from.units { 0 } else { min(loss, layer.to.units) - layer.from.units }
}

pub spec fn FloodYear.owed(self, layer: Layer) -> Int {
  claim 0 <= result <= @listed_loss()

  @floods.sum(flood => owed_for(layer, flood.loss.units))
}

pub spec fn FloodYear.payout(self, layer: Layer) -> Int {
  min(@owed(layer), layer.yearly_cap.units)
}

pub spec fn FloodYear.recovered(self, layers: [Layer]) -> Int {
  claim result >= 0

  layers.sum(layer => @payout(layer))
}

// This is built from the parts that nobody pays, and not from what's recovered: the small floods,
// what the layers leave of the others, and what each layer owes beyond its yearly cap.
pub spec fn FloodYear.retained(self, layers: [Layer]) -> Int {
  opaque

  @loss
    - @listed_loss()
    + @floods.sum(flood => uninsured(layers, flood.loss.units))
    + layers.sum(layer => max(@owed(layer) - layer.yearly_cap.units, 0))
}

// The parts of one flood's loss that lie above, between or below the layers.
spec fn uninsured(layers: [Layer], loss: Int) -> Int {
  claim if loss >= 0 { result >= 0 }

  top = layers.last() else return loss
  max(loss - top.to.units, 0) + uninsured(layers[..layers.size - 1], min(loss, top.from.units))
}

// What's recovered and what's retained add up to the year's loss. Neither is negative, so the pool
// never recovers more than it lost.
pub proof fn amounts_add_up(year: FloodYear, layers: [Layer]) {
  require year.is_sound(), is_stacked(layers)
  claim year.recovered(layers) + year.retained(layers) == year.loss
  claim year.recovered(layers) >= 0 and year.retained(layers) >= 0

  prove every flood in year.floods {
    uninsured(layers, flood.loss.units) + layers.sum(layer => owed_for(layer, flood.loss.units))
      == flood.loss.units
  } by {
    each_cent_falls_once(layers, flood.loss.units)
  }

  sum_by_rows_or_columns(
    year.floods,
    layers,
    (flood, layer) => owed_for(layer, flood.loss.units),
    flood => flood.loss.units - uninsured(layers, flood.loss.units),
    layer => year.owed(layer),
  )
}

// Each cent of a flood's loss is owed by one layer or by none, and never by two.
pub proof fn each_cent_falls_once(layers: [Layer], loss: Int) {
  require is_stacked(layers), loss >= 0
  claim uninsured(layers, loss) + layers.sum(layer => owed_for(layer, loss)) == loss

  if layers.last() is some(top) {
    lower = layers[..layers.size - 1]
    each_cent_falls_once(lower, min(loss, top.from.units))
  }
}

pub proof fn stack_is_apart(layers: [Layer]) {
  require is_stacked(layers)
  claim every j in 0..layers.size {
    every i in 0..j { layers[i].to <= layers[j].from }
  }

  if layers.size > 0 { stack_is_apart(layers[..layers.size - 1]) }
}

// A year's payout is within the yearly cap, and within one event cap for each flood that reaches
// the layer.
pub proof fn payout_is_capped(year: FloodYear, layer: Layer) {
  claim 0 <= year.payout(layer) <= layer.yearly_cap.units
  claim year.payout(layer)
    <= year.floods.count(flood => flood.loss > layer.from) * (layer.to.units - layer.from.units)

  width = layer.to.units - layer.from.units
  sum_le(
    year.floods,
    flood => owed_for(layer, flood.loss.units),
    flood => if flood.loss > layer.from { width } else { 0 },
  )
}

// One more flood adds no more than the event cap to a year's payout, and takes nothing from it.
pub proof fn one_flood_is_capped(year: FloodYear, flood: Flood, layer: Layer) {
  spec worse = FloodYear { loss: year.loss + flood.loss.units, floods: year.floods + [flood] }
  claim 0 <= worse.payout(layer) - year.payout(layer) <= layer.to.units - layer.from.units
}

// Leaving out the floods up to `floor` changes nothing for a layer that starts there or higher.
pub proof fn small_floods_are_not_paid(year: FloodYear, floor: Int, layer: Layer) {
  spec large = FloodYear { ..year, floods: year.floods.filter(flood => flood.loss.units > floor) }

  require floor <= layer.from.units

  claim large.payout(layer) == year.payout(layer)
}

pub proof fn like_years_settle_alike(a: FloodYear, b: FloodYear, floor: Int, layers: [Layer]) {
  require a.is_sound(), b.is_sound(), a.acts_like(b, floor)
  require is_stacked(layers), every layer in layers { layer.from.units >= floor }
  claim a.recovered(layers) == b.recovered(layers) and a.retained(layers) == b.retained(layers)

  amounts_add_up(a, layers)
  amounts_add_up(b, layers)
}

pub proof fn nothing_is_paid_without_floods(year: FloodYear, layers: [Layer]) {
  require year.floods.size == 0
  claim year.recovered(layers) == 0 and year.retained(layers) == year.loss
}

// A claims office would pay one flood at a time, from what's left of the yearly cap.
spec fn paid_in_turn(layer: Layer, floods: [Flood]) -> Int {
  last = floods.last() else return 0
  paid = paid_in_turn(layer, floods[..floods.size - 1])
  paid + min(owed_for(layer, last.loss.units), layer.yearly_cap.units - paid)
}

// That comes to the same, so the order of a year's floods doesn't matter.
pub proof fn payout_is_paid_in_turn(year: FloodYear, layer: Layer) {
  claim year.payout(layer) == paid_in_turn(layer, year.floods)
  decreases year.floods.size

  if year.floods.size > 0 {
    payout_is_paid_in_turn(FloodYear { ..year, floods: year.floods[..year.floods.size - 1] }, layer)
  }
}
