// Finds the offers behind a step's price. A step that was merged can have different ones on some of
// its days, or for some of its quantities.

import ./offers { Offer }
import ./pricing { Terms }
import ./spans { Run, Span, add_run, tile }
import ./ties { is_first_choice }

// The offers that are used, and the numbers of cases that they're used for.
pub type Reason = Run<List<Offer>>

pub spec fn are_true(reasons: [Reason], terms: Terms, day: Int) -> Bool {
  every reason in reasons {
    every cases: Int {
      if reason.span.has(cases) { is_first_choice(reason.value, terms, day, cases) }
    }
  }
}

// Returns runs of days, each with its reasons.
pub fn find(terms: Terms, days: Span, quantities: Span) -> List<Run<List<Reason>>> {
  claim tile(result, days.first, days.last)
  claim every period in result { tile(period.value, quantities.first, quantities.last) }
  claim every period in result {
    every day: Int {
      if period.span.has(day) { are_true(period.value, terms, day) }
    }
  }

  var periods = List<Run<List<Reason>>>()
  pieces = terms.steady_days(days)
  for at, piece in pieces {
    invariant tile(periods, days.first, if at == 0 { days.first - 1 } else { pieces[at - 1].last })

    reasons = find_on(terms, piece.first, quantities)
    prove every day: Int {
      if piece.has(day) { are_true(reasons, terms, day) }
    } by {
      same_offers_same_reasons(terms, piece.first, day, reasons)
    }

    add_run(edit periods, piece, reasons)
  }

  periods
}

fn find_on(terms: Terms, day: Int, quantities: Span) -> List<Reason> {
  claim are_true(result, terms, day) and tile(result, quantities.first, quantities.last)

  var reasons = List<Reason>()
  pieces = terms.steady_quantities(day, quantities)
  for at, piece in pieces {
    invariant tile(
      reasons,
      quantities.first,
      if at == 0 { quantities.first - 1 } else { pieces[at - 1].last },
    )

    used = ties.first_choice(terms, day, piece.first)
    prove every cases: Int {
      if piece.has(cases) { is_first_choice(used, terms, day, cases) }
    } by {
      same_offers_same_reason(terms, day, piece.first, day, cases, used)
    }

    add_run(edit reasons, piece, used)
  }

  reasons
}

proof fn same_offers_same_reason(
  terms: Terms,
  day: Int,
  cases: Int,
  other_day: Int,
  other_cases: Int,
  used: [Offer],
) {
  require is_first_choice(used, terms, day, cases)
  require every offer in terms.offers {
    offer.is_in_force(day, cases) == offer.is_in_force(other_day, other_cases)
  }

  claim is_first_choice(used, terms, other_day, other_cases)
}

proof fn same_offers_same_reasons(terms: Terms, day: Int, other_day: Int, reasons: [Reason]) {
  require are_true(reasons, terms, day)
  require every offer in terms.offers { offer.days.has(day) == offer.days.has(other_day) }
  claim are_true(reasons, terms, other_day)
}
