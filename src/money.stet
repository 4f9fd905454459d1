// Exact amounts of money, in any one currency.

pub type Money = Decimal(2)
pub type Amount = Money where 0 <= it
