// A part of a layer, as a percentage of the whole.
import ./money { Amount, Percent, units_in_100_percent }

pub type Share = Percent where 0 < it <= 100

pub const whole = Share(100)

// Reads a share such as 40 or 8.5625%. It's none if that would take any rounding.
pub fn read_share(text: Str) -> Share? { Share.of(try Percent.read(text.trim_suffix("%"))) }

pub fn share_rounded_down(amount: Amount, share: Share) -> Amount {
  claim result.units == amount.units * share.units / 100_000_000

  amount.mul_div(share.units, units_in_100_percent, :floor) else never
}

pub fn share_rounded_up(amount: Amount, share: Share) -> Amount {
  claim result.units == (amount.units * share.units + 99_999_999) / 100_000_000

  amount.mul_div(share.units, units_in_100_percent, :ceiling) else never
}
