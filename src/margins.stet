// What the wholesaler earns at a book's prices.

import ./books { Book, Entry }
import ./ladders { Period }
import ./money { Money, Price }
import ./pricing { Terms }
import ./spans { Run, Span, are_merged, tile }
import ./timelines { Timeline }

pub type Tenths = Decimal(1)

// Only `new` can make one, so its figures always agree.
pub type Margin {
  pub readonly price: Price,
  pub readonly cost: Price,
  pub readonly amount: Money,
  pub readonly percent: Tenths,
}
  claim @cost.units + @amount.units == @price.units
  // The percentage is of the price, to the nearest tenth.
  claim -@price.units <= 2 * (@percent.units * @price.units - 1000 * @amount.units) <= @price.units

pub fn Margin.new(price: Price, cost: Price) -> Margin {
  require price > 0
  claim never panics
  claim result.price == price and result.cost == cost

  amount: Money = price - cost
  percent = Tenths.from_ratio(amount.units * 100, price.units, :half_up)
    else panic("any margin's percentage fits")
  Margin { price, cost, amount, percent }
}

// The margins of a price, for each stretch of its days with the same cost.
pub fn during(days: Span, price: Price, cost: Timeline) -> List<Run<Margin>> {
  claim tile(result, days.first, days.last) and are_merged(result)
  claim every run in result {
    run.value.price == price and every day: Int {
      if run.span.has(day) { run.value.cost == cost.on(day) }
    }
  }

  cost.during(days).map(run => Run { span: run.span, value: Margin.new(price, run.value) })
}

pub fn cost_of(entry: Entry, costs: Map<Text, Timeline>) -> Timeline {
  claim costs.get(entry.product.code) == result

  costs.get(entry.product.code) else panic("every product is read with its cost")
}

// Some step's price is below the cost of one of its own days.
pub spec fn has_step_below(ladder: [Period], cost: Timeline) -> Bool {
  any period in ladder {
    any step in period.value {
      any day: Int { period.span.has(day) and step.value < cost.on(day) }
    }
  }
}

fn loses_money(ladder: [Period], cost: Timeline) -> Bool {
  claim result == has_step_below(ladder, cost)

  ladder.any(period => period.value.any(step => is_ever_below(step.value, cost, period.span)))
}

fn is_ever_below(price: Price, cost: Timeline, days: Span) -> Bool {
  claim result == any day: Int { days.has(day) and price < cost.on(day) }

  runs = cost.during(days)
  proof spans.covers_just(runs, days.first, days.last)
  prove every run in runs {
    days.has(run.span.first) and run.value == cost.on(run.span.first)
  }

  runs.any(run => price < run.value)
}

pub fn count_products_below_cost(book: Book, costs: Map<Text, Timeline>) -> Int {
  claim result == book.entries.count(entry => {
    costs.get(entry.product.code) is some(cost) and has_step_below(entry.ladder, cost)
  })

  book.entries.count(entry => loses_money(entry.ladder, cost_of(entry, costs)))
}

// So a product is counted just if the rules price some order of it below that same day's cost.
pub proof fn counts_real_losses(ladder: List<Period>, terms: Terms, days: Span, cost: Timeline) {
  require ladders.is_ladder(ladder, terms, days)
  claim if has_step_below(ladder, cost) {
    any day: Int {
      any cases: Int {
        any price: Price {
          days.has(day) and cases >= 1 and terms.gives(day, cases, price) and price < cost.on(day)
        }
      }
    }
  }

  spans.covers_just(ladder, days.first, days.last)
  prove every period in ladder {
    every step in period.value {
      every day: Int {
        if period.span.has(day) {
          days.has(day) and step.span.first >= 1 and terms.gives(day, step.span.first, step.value)
        }
      }
    }
  }
}

pub proof fn counts_every_loss(
  ladder: List<Period>,
  terms: Terms,
  days: Span,
  cost: Timeline,
  day: Int,
  cases: Int,
  price: Price,
) {
  require ladders.is_ladder(ladder, terms, days)
  require days.has(day), cases >= 1, terms.gives(day, cases, price), price < cost.on(day)
  claim has_step_below(ladder, cost)

  // Some period has the day, one of its steps has the quantity, and that step has this price.
  spans.covers_just(ladder, days.first, days.last)
  if ladder.first_where(period => period.span.has(day)) is some(period) {
    spans.covers_just(period.value, 1, ladders.no_limit)
    if period.value.first_where(step => step.span.has(cases)) is some(step) {
      pricing.one_price(terms, day, cases, price, step.value)
    }
  }
}
