// Generated catalogs and quotes. Amounts come from a few multiples of a unit, so that losses often
// land exactly on a layer's ends, on its cap or on the reserves.
import sim
import ./batch { Cursor }
import ./catalog { Catalog, Flood }
import ./collector { Collector, Spans }
import ./combination { Combination }
import ./layer { Layer }
import ./money { Amount }
import ./plain
import ./share { Share }
import ./stake { Stake }
import ./totals { Question }

const most_floods_in_a_year = 12
const most_units = 30

// With `huge`, one year's losses come near the largest amount, and a catalog's go past it.
pub table Scale | cents: Int {
  tiny          | 1
  billions      | 100_000_000_007
  huge          | 25_000_000_000_000_001
}

pub fn any_amount(scale: Scale, least_units: Int = 0) -> Amount {
  Amount.units((least_units + Sim.below(most_units - least_units + 1)) * scale.cents)
}

// The years are out of order, and some have no floods.
pub fn any_floods(year_count: Int, scale: Scale) -> List<Flood> {
  var floods = List<Flood>()
  for year in 1..=year_count {
    for _ in 0..sim.one_of([0, 1, 1, 2, 3, 5, most_floods_in_a_year]) {
      floods.insert(Sim.below(floods.size + 1), Flood { year, loss: any_amount(scale) })
    }
  }

  floods
}

pub fn any_layer(name: Str, scale: Scale) -> Layer {
  from = any_amount(scale)
  Layer {
    name,
    from,
    to: from + Amount.units((1 + Sim.below(8)) * scale.cents),
    yearly_cap: any_amount(scale, least_units: 1),
    premium: Amount.units(Sim.below(4) * scale.cents),
    offered: if Sim.below(3) == 2 { any_share() } else { 100 },
  }
}

// Some of these add up to exactly 100, or miss it by the least that they can.
pub fn any_share() -> Share {
  shares: List<Share> = [100, 100, 100, 50, 50, 25, 33.333333, 66.666667, 0.000001, 99.999999]
  if Sim.below(4) == 0 { Share.units(1 + Sim.below(100_000_000)) } else { sim.one_of(shares) }
}

pub fn all_offered(layer: Layer) -> Stake { Stake { layer, share: layer.offered } }

// Buys all that's offered of each layer.
pub fn buying(name: Str, layers: [Layer]) -> Combination {
  Combination(name, layers.map(layer => all_offered(layer)))
}

// Offers each layer in turn, and takes a share of most of those that there's room for.
pub fn any_combination(name: Str, layers: [Layer]) -> Combination {
  var chosen = List<Stake>()
  takes_all = sim.one_of([true, false])
  for layer in layers {
    stake = Stake {
      layer,
      share: if takes_all { layer.offered } else { min(any_share(), layer.offered) },
    }

    with_it = chosen + [stake]
    fits = with_it.all(taken => plain.units_bought(with_it, taken.layer.from.units) <= 100_000_000)
    if Sim.below(3) > 0 and fits { chosen.insert(Sim.below(chosen.size + 1), stake) }
  }

  Combination(name, chosen)
}

pub fn any_question(scale: Scale) -> Question {
  layers = List.filled_by(Sim.below(8), i => any_layer("L{i}", scale))
  Question {
    layers,
    combinations: List.filled_by(1 + Sim.below(4), i => any_combination("C{i}", layers)),
    reserves: any_amount(scale) * sim.one_of([1, 3]),
  }
}

pub fn catalog_of(year_count: Int, floods: [Flood], floor: Amount = 0) -> Catalog {
  var spans = collector.empty_spans(year_count)
  flood_count = with Spans = edit spans {
    var gathered = Collector(year_count, floor)
    gathered.add(floods.map(flood => Int(flood.year)), floods.map(flood => flood.loss.units))
    gathered.finish()
  }

  collector.into_catalog(spans, year_count, flood_count, floor)
}

// All that a catalog has to keep: each year's loss unless it's 0, and the floods above its floor.
// Both lists have years and cents, in order.
pub data Contents { flood_count: Int, losses: List<(Int, Int)>, covered: List<(Int, Int)> }

pub fn contents_of(catalog: Catalog, batch_size: Size = 1000) -> Contents {
  var contents = Contents { flood_count: catalog.flood_count, losses: [], covered: [] }
  for range in catalog.ranges(batch_size) {
    batch = catalog.batch(range)
    for i, year in batch.years {
      if batch.losses[i] > 0 { contents.losses.push((year, batch.losses[i])) }
    }

    var cursor = Cursor {}
    while batch.next_covered_year(edit cursor) is some((position, floods)) {
      for loss in floods.map(flood => flood.loss).sorted() {
        if loss > catalog.floor { contents.covered.push((batch.years[position], loss.units)) }
      }
    }
  }

  contents
}

pub fn plain_contents(floods: [Flood], floor: Amount) -> Contents {
  var losses = Map<Int, Int>(), covered = List<(Int, Int)>()
  for flood in floods {
    if flood.loss > 0 { losses.get_or_insert(flood.year, 0) += flood.loss.units }
    if flood.loss > floor { covered.push((flood.year, flood.loss.units)) }
  }

  Contents {
    flood_count: floods.size,
    losses: losses.map((year, cents) => (year, cents)).sorted(),
    covered: covered.sorted(),
  }
}
