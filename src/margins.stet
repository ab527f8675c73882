// What the wholesaler earns at a book's prices.

import ./books { Book, Entry }
import ./ladders { Period }
import ./money { Money, Price }
import ./pricing { Terms }
import ./spans { Span }

pub type Tenths = Decimal(1)

// Only `new` can make one, so its figures always agree.
pub type Margin {
  pub readonly price: Price,
  pub readonly cost: Price,
  pub readonly amount: Money,
  pub readonly percent: Tenths,
}
  claim @cost.units + @amount.units == @price.units
  // The percentage is of the price, to the nearest tenth.
  claim -@price.units <= 2 * (@percent.units * @price.units - 1000 * @amount.units) <= @price.units

pub fn Margin.new(price: Price, cost: Price) -> Margin {
  require price > 0
  claim never panics
  claim result.price == price and result.cost == cost

  amount: Money = price - cost
  percent = Tenths.from_ratio(amount.units * 100, price.units, :half_up)
    else panic("any margin's percentage fits")
  Margin { price, cost, amount, percent }
}

pub fn cost_of(entry: Entry, costs: Map<Text, Price>) -> Price {
  claim costs.get(entry.product.code) == result

  costs.get(entry.product.code) else panic("every product is read with its cost")
}

pub spec fn has_step_below(ladder: [Period], cost: Price) -> Bool {
  any period in ladder {
    any step in period.value { step.value < cost }
  }
}

pub fn count_products_below_cost(book: Book, costs: Map<Text, Price>) -> Int {
  claim result == book.entries.count(entry => {
    costs.get(entry.product.code) is some(cost) and has_step_below(entry.ladder, cost)
  })

  book.entries.count(entry => {
    cost = cost_of(entry, costs)
    entry.ladder.any(period => period.value.any(step => step.value < cost))
  })
}

// So a product is counted just if the rules price some order of it below its cost.
pub proof fn counts_real_losses(ladder: List<Period>, terms: Terms, days: Span, cost: Price) {
  require ladders.is_ladder(ladder, terms, days)
  claim if has_step_below(ladder, cost) {
    any day: Int {
      any cases: Int {
        any price: Price {
          days.has(day) and cases >= 1 and terms.gives(day, cases, price) and price < cost
        }
      }
    }
  }

  if ladder.first_where(period => period.value.any(step => step.value < cost)) is some(period)
      and period.value.first_where(step => step.value < cost) is some(step) {
    ladders.step_is_real(ladder, terms, days, period, step)
  }
}

pub proof fn counts_every_loss(
  ladder: List<Period>,
  terms: Terms,
  days: Span,
  cost: Price,
  day: Int,
  cases: Int,
  price: Price,
) {
  require ladders.is_ladder(ladder, terms, days)
  require days.has(day), cases >= 1, terms.gives(day, cases, price), price < cost
  claim has_step_below(ladder, cost)

  // Some period has the day, one of its steps has the quantity, and that step has this price.
  spans.covers_just(ladder, days.first, days.last)
  if ladder.first_where(period => period.span.has(day)) is some(period) {
    spans.covers_just(period.value, 1, ladders.no_limit)
    if period.value.first_where(step => step.span.has(cases)) is some(step) {
      pricing.one_price(terms, day, cases, price, step.value)
    }
  }
}
