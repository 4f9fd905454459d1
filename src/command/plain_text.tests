// A model of the report's text. Like plain.tests, it shares none of the program's logic.
import ../catalog { Flood }
import ../combination { Combination }
import ../layer { Layer }
import ../money { Money }
import ../plain
import ../share { Share }

pub const no_change = "No change from the current cover."

pub fn mean(cents: i128, year_count: Int) -> Money {
  Money.units(Int((2 * cents + year_count) / (2 * year_count)))
}

// `slack` is added before rounding down.
pub fn percentage(years: Int, year_count: Int, slack: Int) -> Text {
  thousandths = (years * 100_000 + slack) / year_count
  "{thousandths / 1000}.{(thousandths % 1000).zero_pad(3)}%"
}

pub fn share_text(share: Share) -> Text {
  var digits = "{share}"
  while digits.ends_with("0") { digits.truncate(digits.size - 1) }
  "{digits.trim_suffix(".")}%"
}

// How a report that recommends this combination ends, without its commas or padding.
pub fn verdict_lines(
  floods: [Flood],
  year_count: Int,
  quotes: [Layer],
  chosen: Combination,
  current: Combination?,
) -> List<Text> {
  var names = List<Text>(), total = Money(0)
  var rows: List<Text> = ["", "Layer Bought Yearly cap Premium Expected payout"]
  for layer in quotes.sorted_by(quote => quote.from) {
    stake = chosen.stakes.first_where(one => one.layer == layer) else continue
    (bought, units) = (share_text(stake.share), i128(stake.share.units))
    cap = Money.units(Int(units * layer.yearly_cap.units / 100_000_000))
    premium = Money.units(Int((units * layer.premium.units + 99_999_999) / 100_000_000))
    payout = mean(plain.recovered_from(floods, year_count, stake), year_count)
    names.push(if bought == "100%" { layer.name } else { "{bought} of {layer.name}" })
    rows.push("{layer.name} {bought} {cap} {premium} {payout}")
    total += premium
  }

  listed = if names.is_empty() { "no layers" } else { names.join(" + ") }
  if not listed.has('%') { rows.clear() }
  rows.insert(0, "Recommended: {chosen.name} ({listed}) for a premium of {total}")
  if current is some(held) {
    change = "Change in premium from {held.name}: {total - held.premium}"
    rows.insert(1, if held.name == chosen.name { no_change } else { change })
  }

  rows
}
