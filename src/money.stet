// Exact amounts of money, and percentages of them.

pub type Money = Decimal(2)

// The limit keeps a percentage of any price from overflowing.
pub type Price = Money where 0 <= it < 1_000_000_000_000

pub type Hundredths = Decimal(2)
pub type Percent = Hundredths where 0 < it < 100

// Rounds to the nearest cent, and gives half a cent to the customer.
pub fn less_percent(price: Price, percent: Percent) -> Price {
  // The result is less than half a cent above the exact price, and at most half a cent below it.
  claim -5000 <= result.units * 10_000 - price.units * (10_000 - percent.units) < 5000
  claim result <= price

  Money.units((price.units * (10_000 - percent.units) + 4999) / 10_000)
}

expect less_percent(24.00, 5) == 22.80
expect less_percent(0.10, 5) == 0.09
expect less_percent(0.10, 4.99) == 0.10
expect less_percent(999_999_999_999.99, 0.01) == 999_899_999_999.99
