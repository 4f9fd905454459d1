// Prints one file of a national pool's renewal study. It's the same in every run.
//
//     make_study by-year | by-event | layers | combinations | share-layers | share-combinations
import io
import random

const year_count = 10_000_000
const flood_count = 100_000_000
const million = 1_000_000

// Losses are lognormal, with a median of 40 million. The largest are tens of billions.
const median_cents = 4e9
const spread = 1.6
const most_cents = 9_000_000_000_000

type Flood { year: u32, event_id: u32, cents: Int }

// Amounts are in millions. `percent` is the share that's offered or bought.
type Quote { name: Text, from: Int, to: Int, percent: Int = 100 }

fn main() -> u8 {
  [file] = Env.args() else return 2
  if file == "layers" { print_layers(quotes()) }
  if file == "combinations" { print_combinations() }
  if file == "share-layers" { print_layers(part_quotes()) }
  if file == "share-combinations" { print_share_combinations() }
  if file == "by-event" { print_floods(floods()) }
  if file == "by-year" {
    var sorted = floods()
    sorted.sort_by_int(flood => flood.year)
    print_floods(sorted)
  }

  0
}

fn floods() -> List<Flood> {
  var rng = random.new(1)
  List.filled_by(flood_count, i => Flood {
    year: u32(1 + rng.below(year_count)),
    event_id: u32(i + 1),
    cents: (median_cents * (spread * rng.normal()).exp()).to_int_clamped(0, most_cents),
  })
}

fn print_floods(floods: [Flood]) {
  io.with_stdout(add => {
    add("year,event_id,loss\n")
    for flood in floods {
      add("{flood.year},{flood.event_id},{flood.cents / 100}.{(flood.cents % 100).zero_pad(2)}\n")
    }
  })
}

// They start at 1 to 30 billion, with more of them low, and end by 40 billion.
fn quotes() -> List<Quote> {
  var rng = random.new(2)
  List.filled_by(100, i => {
    from = 50 * (20.0 * 30.0.pow(F64(i) / 99.0)).to_int_clamped(20, 600)
    Quote { name: "L{i}", from, to: min(from + from * (2 + rng.below(9)) / 10, 40_000) }
  })
}

// The same layers, of which 25% to 100% is offered.
fn part_quotes() -> List<Quote> {
  var rng = random.new(5)
  quotes().map(quote => Quote { ..quote, percent: 25 + 5 * rng.below(16) })
}

fn print_layers(offers: [Quote]) {
  var rng = random.new(3)
  has_shares = offers.any(offer => offer.percent < 100)
  Console.print("layer,from,to,yearly_cap,premium{if has_shares { ",share_percent" } else { "" }}")
  for quote in offers {
    (from, width) = (quote.from * million, (quote.to - quote.from) * million)
    yearly_cap = width * (2 + rng.below(5)) / 2
    premium = width * (240 + rng.below(120)) / quote.from
    offered = if has_shares { ",{quote.percent}" } else { "" }
    Console.print("{quote.name},{from},{from + width},{yearly_cap},{premium}{offered}")
  }
}

fn print_combinations() {
  var rng = random.new(4), offers = quotes()
  Console.print("combination,layers")
  for i in 0..2000 {
    wanted = 2 + rng.below(5)
    var chosen = List<Quote>()
    while chosen.size < wanted {
      chosen.clear()
      rng.shuffle(edit offers)
      for offer in offers {
        is_apart = chosen.all(quote => quote.to <= offer.from or offer.to <= quote.from)
        if is_apart and chosen.size < wanted { chosen.push(offer) }
      }
    }

    Console.print("C{i},{chosen.map(quote => quote.name).join("+")}")
  }
}

// Each buys 4 to 12 layers, which may overlap. Half of the shares are all that there's room for.
fn print_share_combinations() {
  var rng = random.new(6), offers = part_quotes()
  Console.print("combination,layers")
  for i in 0..2000 {
    wanted = 4 + rng.below(9)
    var chosen = List<Quote>()
    rng.shuffle(edit offers)
    for offer in offers {
      overlapping = chosen.filter(quote => quote.from < offer.to and offer.from < quote.to)
      room = min(offer.percent, 100 - overlapping.sum(quote => quote.percent))
      if room <= 0 or chosen.size == wanted { continue }
      chosen.push(Quote {
        ..offer,
        percent: if rng.below(2) == 0 { room } else { 1 + rng.below(room) },
      })
    }

    Console.print("C{i},{chosen.map(quote => "{quote.name}@{quote.percent}").join("+")}")
  }
}
