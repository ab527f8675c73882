// Contracts, promotions and quantity discounts, which are all offers of a lower price.

import ./money { Percent, Price }
import ./spans { Span }

pub type Effect = fixed_price(Price) | percent_off(Percent) | amount_off(Price)

// An offer as it stands for one product. Its `kind` decides what it combines with.
pub data Offer { id: Text, kind: Text, days: Span, min_cases: Int, effect: Effect }

pub fn Offer.is_in_force(self, day: Int, cases: Int) -> Bool {
  claim result == not (day < @days.first or day > @days.last or cases < @min_cases)

  @days.has(day) and cases >= @min_cases
}

// An offer never raises a price, and can't take off more than is left of it.
pub fn Effect.applied_to(self, price: Price) -> Price {
  claim 0 <= result <= price
  claim if self is :fixed_price(fixed) { result <= fixed and (result == fixed or result == price) }
  claim if self is :percent_off(percent) { result == money.less_percent(price, percent) }
  claim if self is :amount_off(amount) { price - result == min(amount, price) }

  match self {
    :fixed_price(fixed) => min(fixed, price)
    :percent_off(percent) => money.less_percent(price, percent)
    :amount_off(amount) => if amount < price { price - amount } else { 0 }
  }
}

pub proof fn keeps_order(effect: Effect, low: Price, high: Price) {
  require low <= high
  claim effect.applied_to(low) <= effect.applied_to(high)
}

expect Effect.fixed_price(9.00).applied_to(10.00) == 9.00
expect Effect.fixed_price(11.00).applied_to(10.00) == 10.00
expect Effect.percent_off(12.5).applied_to(10.00) == 8.75
expect Effect.amount_off(0.75).applied_to(10.00) == 9.25
expect Effect.amount_off(75).applied_to(10.00) == 0
