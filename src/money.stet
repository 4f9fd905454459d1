// Exact amounts of money, in any one currency, and exact percentages.

pub type Money = Decimal(2)
pub type Amount = Money where 0 <= it

pub const largest = Amount.units(Int.max_value())

// Reads a number such as 1200, 0.75 or 1.5e9. It's none if that would take any rounding.
pub fn read_amount(text: Str) -> Amount? { Amount.of(try Money.read(text)) }

expect read_amount("1.5e9") == 1_500_000_000 and read_amount("0.750") == 0.75
expect read_amount("0.755") is none and read_amount("-1") is none and read_amount("") is none
expect read_amount("92233720368547758.07") == largest
expect read_amount("92233720368547758.08") is none

pub table Mistyped | problem: LogLine {
  thousands_point  | "has three digits after its point, which could mark thousands: write 1200 or 1.20, not 1.200"
  not_money        | "has to be a number with at most 2 decimal places"
  negative         | "must be at least 0"
}

// This is stricter than `read_amount`, since a person who types 1.200 may mean 1,200.
pub fn read_typed_amount(text: Str) -> Amount {
  if has_thousands_point(text) { fail Mistyped.thousands_point }
  number = Money.read(text) else fail Mistyped.not_money
  Amount.of(number) else fail Mistyped.negative
}

fn has_thousands_point(text: Str) -> Bool {
  (_, some(end)) = text.cut_last('.') else return false
  end.size == 3 and end.bytes.all(byte => byte.is_digit())
}

pub type Percent = Decimal(6)

pub const units_in_100_percent = 100_000_000

pub fn percent_text(percent: Percent) -> Text { "{percent.text().without_trailing_zeros()}%" }

expect percent_text(8.5625) == "8.5625%" and percent_text(100) == "100%"
