// Exact amounts of money, and percentages of them.

pub type Money = Decimal(2)

// The limit keeps a percentage of any price from overflowing.
pub type Price = Money where 0 <= it < 1_000_000_000_000

// An amount that prices are rounded to a multiple of.
pub type Increment = Price where it > 0

pub type Hundredths = Decimal(2)
pub type Percent = Hundredths where 0 < it < 100

// A percentage by which a figure goes up, or down if it's negative.
pub type Rise = Hundredths where it > -100

// Rounds to the nearest cent, and gives half a cent to the customer.
pub fn less_percent(price: Price, percent: Percent) -> Price {
  // The result is less than half a cent above the exact price, and at most half a cent below it.
  claim -5000 <= result.units * 10_000 - price.units * (10_000 - percent.units) < 5000
  claim result <= price

  Money.units((price.units * (10_000 - percent.units) + 4999) / 10_000)
}

// Rounds to the nearest cent, with half a cent going down. It's none for a trillion or more.
pub fn plus_percent(price: Price, rise: Rise) -> Price? {
  claim never panics
  claim if result is some(raised) {
    -5000 <= raised.units * 10_000 - price.units * (10_000 + rise.units) < 5000
  }

  // The exact amount, in ten-thousandths of a cent, is above 999,999,999,999.995.
  claim (result is none) == (price.units * (10_000 + rise.units) > 999_999_999_999_995_000)

  cents = (i128(price.units) * (i128(rise.units) + 10_000) + 4999) / 10_000
  Price.of(Money.units(try Int.of(cents)))
}

pub fn round_down(price: Price, increment: Increment) -> Price {
  claim result.units % increment.units == 0
  claim price.units - increment.units < result.units <= price.units

  Money.units(price.units / increment.units * increment.units)
}

expect less_percent(24.00, 5) == 22.80
expect less_percent(0.10, 5) == 0.09
expect less_percent(0.10, 4.99) == 0.10
expect less_percent(999_999_999_999.99, 0.01) == 999_899_999_999.99
expect plus_percent(14.00, 6) == 14.84
expect plus_percent(10.10, 5) == 10.60
expect plus_percent(10.10, 5.01) == 10.61
expect plus_percent(10.10, -5) == 9.59
expect plus_percent(999_999_999_999.99, 0) == 999_999_999_999.99
expect plus_percent(500_000_000_000, 100) is none
expect plus_percent(999_999_999_999.99, 90_000_000_000_000_000) is none
expect plus_percent(0, 90_000_000_000_000_000) == 0
expect round_down(each(18.50, 18.52, 18.54), 0.05) == 18.50
expect round_down(18.52, 0.01) == 18.52
expect round_down(1.00, 0.03) == 0.99
expect round_down(0.99, 1.00) == 0
expect round_down(999_999_999_999.99, 999_999_999_999.99) == 999_999_999_999.99
