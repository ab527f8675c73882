// Finds the quantities and dates at which a price really changes.

import ./money { Increment, Price }
import ./pricing { Terms }
import ./spans { Run, Span, add_run, are_merged, tile }

// The last step of every ladder ends here, which a book prints as "or more".
pub const no_limit = Int.max_value()
pub const any_quantity = Span { first: 1, last: no_limit }

// A price, and the numbers of cases that it's for.
pub type Step = Run<Price>

// Steps, and the days that they're for.
pub type Period = Run<List<Step>>

pub spec fn are_right(steps: [Step], terms: Terms, day: Int) -> Bool {
  every step in steps {
    every cases: Int {
      if step.span.has(cases) { terms.gives(day, cases, step.value) }
    }
  }
}

fn steps_on(terms: Terms, day: Int) -> List<Step> {
  claim are_right(result, terms, day)
  claim tile(result, 1, no_limit) and are_merged(result)

  var steps = List<Step>()
  pieces = terms.steady_quantities(day, any_quantity)
  for at, piece in pieces {
    invariant tile(steps, 1, if at == 0 { 0 } else { pieces[at - 1].last }) and are_merged(steps)

    price = terms.price(day, piece.first)
    prove every cases: Int {
      if piece.has(cases) { terms.gives(day, cases, price) }
    } by {
      pricing.same_offers_same_price(terms, day, piece.first, day, cases, price)
    }

    add_run(edit steps, piece, price)
  }

  steps
}

// Each day and quantity has one price, which is the one that the rules give, and no two neighbors
// could be merged.
pub spec fn is_ladder(periods: [Period], terms: Terms, days: Span) -> Bool {
  opaque
  tile(periods, days.first, days.last) and are_merged(periods) and every period in periods {
    tile(period.value, 1, no_limit) and are_merged(period.value) and every day: Int {
      if period.span.has(day) { are_right(period.value, terms, day) }
    }
  }
}

pub fn ladder(terms: Terms, days: Span) -> List<Period> {
  claim is_ladder(result, terms, days)

  var periods = List<Period>()
  pieces = terms.steady_days(days)
  for at, piece in pieces {
    invariant every period in periods {
      every day: Int {
        if period.span.has(day) { are_right(period.value, terms, day) }
      }
    }

    invariant tile(periods, days.first, if at == 0 { days.first - 1 } else { pieces[at - 1].last })
    invariant are_merged(periods)
    invariant every period in periods {
      tile(period.value, 1, no_limit) and are_merged(period.value)
    }

    steps = steps_on(terms, piece.first)
    prove every day: Int {
      if piece.has(day) { are_right(steps, terms, day) }
    } by {
      same_offers_same_steps(terms, piece.first, day, steps)
    }

    add_run(edit periods, piece, steps)
  }

  periods
}

// Each step starts at an order that's in the book's dates, and that the rules give its price for.
pub proof fn step_is_real(periods: [Period], terms: Terms, days: Span, period: Period, step: Step) {
  require is_ladder(periods, terms, days), periods.has(period), period.value.has(step)
  claim days.has(period.span.first) and step.span.first >= 1
  claim terms.gives(period.span.first, step.span.first, step.value)

  spans.covers_just(periods, days.first, days.last)
  spans.covers_just(period.value, 1, no_limit)
}

pub spec fn are_multiples(periods: [Period], increment: Increment) -> Bool {
  opaque
  every period in periods {
    every step in period.value { step.value.units % increment.units == 0 }
  }
}

pub proof fn prices_are_round(periods: [Period], terms: Terms, days: Span) {
  require is_ladder(periods, terms, days)
  claim are_multiples(periods, terms.round_to)

  prove every period in periods {
    every step in period.value { step.value.units % terms.round_to.units == 0 }
  } by {
    step_is_real(periods, terms, days, period, step)
  }
}

proof fn same_offers_same_steps(terms: Terms, day: Int, other_day: Int, steps: [Step]) {
  require are_right(steps, terms, day)
  require terms.list_price.on(day) == terms.list_price.on(other_day)
  require every offer in terms.offers { offer.days.has(day) == offer.days.has(other_day) }
  claim are_right(steps, terms, other_day)
}

// Merged steps can only be written one way, so if two periods' steps differ, so does some price.
pub proof fn other_steps_have_other_prices(a: [Step], b: [Step], last: Int) {
  require tile(a, 1, last), are_merged(a), tile(b, 1, last), are_merged(b)
  require every x in a {
    every y in b {
      if x.span.first <= y.span.last and y.span.first <= x.span.last { x.value == y.value }
    }
  }

  claim a == b

  if a.last() is some(x) and b.last() is some(y) {
    other_steps_have_other_prices(a[..a.size - 1], b[..b.size - 1], x.span.first - 1)
  }
}
