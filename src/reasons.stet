// Finds the offers behind a step's price. A step that was merged can have different ones on some of
// its days, or for some of its quantities.

import ./money { Price }
import ./offers { Effect, Offer }
import ./pricing { Terms }
import ./spans { Run, Span, add_run, are_merged, tile }
import ./ties { is_first_choice }

// What a reason says of an offer. It has no dates and no minimum, so that rows which only differ in
// those, as the lines of one contract may, are one reason.
pub data Citation { id: Text, kind: Text, effect: Effect }

// The offers that are used, and the numbers of cases that they're used for.
pub type Reason = Run<List<Citation>>

// The list price of some days, and the reasons that start from it.
pub data Explanation { list_price: Price, reasons: List<Reason> }

pub fn cite(offer: Offer) -> Citation {
  claim result.id == offer.id and result.kind == offer.kind and result.effect == offer.effect

  Citation { id: offer.id, kind: offer.kind, effect: offer.effect }
}

pub spec fn explains(cited: [Citation], terms: Terms, day: Int, cases: Int) -> Bool {
  opaque
  any used: List<Offer> {
    is_first_choice(used, terms, day, cases) and cited == used.map(offer => cite(offer))
  }
}

pub spec fn are_true(reasons: [Reason], terms: Terms, day: Int) -> Bool {
  every reason in reasons {
    every cases: Int {
      if reason.span.has(cases) { explains(reason.value, terms, day, cases) }
    }
  }
}

// Returns runs of days, each with its list price and reasons. A new run or reason only starts where
// one of those changes.
pub fn find(terms: Terms, days: Span, quantities: Span) -> List<Run<Explanation>> {
  claim tile(result, days.first, days.last) and are_merged(result)
  claim every period in result {
    tile(period.value.reasons, quantities.first, quantities.last)
      and are_merged(period.value.reasons)
  }

  claim every period in result {
    every day: Int {
      if period.span.has(day) {
        period.value.list_price == terms.list_price.on(day)
          and are_true(period.value.reasons, terms, day)
      }
    }
  }

  var periods = List<Run<Explanation>>()
  pieces = terms.steady_days(days)
  for at, piece in pieces {
    invariant tile(periods, days.first, if at == 0 { days.first - 1 } else { pieces[at - 1].last })

    reasons = find_on(terms, piece.first, quantities)
    prove every day: Int {
      if piece.has(day) { are_true(reasons, terms, day) }
    } by {
      same_offers_same_reasons(terms, piece.first, day, reasons)
    }

    list_price = terms.list_price.look_up(piece.first)
    add_run(edit periods, piece, Explanation { list_price, reasons })
  }

  periods
}

fn find_on(terms: Terms, day: Int, quantities: Span) -> List<Reason> {
  claim are_true(result, terms, day) and tile(result, quantities.first, quantities.last)
  claim are_merged(result)

  var reasons = List<Reason>()
  pieces = terms.steady_quantities(day, quantities)
  for at, piece in pieces {
    invariant tile(
      reasons,
      quantities.first,
      if at == 0 { quantities.first - 1 } else { pieces[at - 1].last },
    )

    used = ties.first_choice(terms, day, piece.first)
    cited = used.map(offer => cite(offer))
    prove every cases: Int {
      if piece.has(cases) { explains(cited, terms, day, cases) }
    } by {
      same_offers_same_reason(terms, day, piece.first, day, cases, cited)
    }

    add_run(edit reasons, piece, cited)
  }

  reasons
}

proof fn same_offers_same_reason(
  terms: Terms,
  day: Int,
  cases: Int,
  other_day: Int,
  other_cases: Int,
  cited: [Citation],
) {
  require explains(cited, terms, day, cases)
  require terms.list_price.on(day) == terms.list_price.on(other_day)
  require every offer in terms.offers {
    offer.is_in_force(day, cases) == offer.is_in_force(other_day, other_cases)
  }

  claim explains(cited, terms, other_day, other_cases)
}

proof fn same_offers_same_reasons(terms: Terms, day: Int, other_day: Int, reasons: [Reason]) {
  require are_true(reasons, terms, day)
  require terms.list_price.on(day) == terms.list_price.on(other_day)
  require every offer in terms.offers { offer.days.has(day) == offer.days.has(other_day) }
  claim are_true(reasons, terms, other_day)
}

// A day's prices and reasons are those of terms that always have that day's list price.
pub proof fn only_that_days_list_price_counts(terms: Terms, fixed: Terms, day: Int, cases: Int) {
  require fixed.offers == terms.offers, fixed.combinations == terms.combinations
  require fixed.round_to == terms.round_to
  require fixed.list_price.revisions.value.is_empty(),
    fixed.list_price.first == terms.list_price.on(day)
  claim every price: Price {
    terms.gives(day, cases, price) == fixed.gives(day, cases, price)
  }

  claim every cited: List<Citation> {
    explains(cited, terms, day, cases) == explains(cited, fixed, day, cases)
  }
}

// A reason names the same offers however the price is rounded.
pub proof fn rounding_changes_no_reason(terms: Terms, other: Terms, day: Int, cases: Int) {
  require terms.has_same_deals(other)
  claim every cited: List<Citation> {
    explains(cited, terms, day, cases) == explains(cited, other, day, cases)
  }
}
