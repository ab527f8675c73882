// Chooses which offers to give as the reason for a price, when several choices lead to it.

import ./money { Price }
import ./offers { Effect, Offer }
import ./pricing { Terms, is_eligible }

pub fn first_choice(terms: Terms, day: Int, cases: Int) -> List<Offer> {
  quote = terms.quote(day, cases)
  row = quote.row else return quote.used
  first_within(terms, day, cases, terms.combinations[row].kinds, [], quote.price)
}

// The first choice of offers of these kinds, after which the `later` effects still reach `price`.
// The best offer of each kind won't do, since rounding or a fixed price can erase its lead.
fn first_within(
  terms: Terms,
  day: Int,
  cases: Int,
  kinds: [Text],
  later: [Effect],
  price: Price,
) -> List<Offer> {
  kind = kinds.last() else return []
  earlier = kinds[..kinds.size - 1]
  lowest = terms.combined(day, cases, earlier).price
  if apply_all(later, lowest) <= price {
    return first_within(terms, day, cases, earlier, later, price)
  }

  at = terms.offers.find_where(offer => {
    is_eligible(offer, day, cases, kind)
      and apply_all(later, offer.effect.applied_to(lowest)) <= price
  }) else panic("some choice of these kinds reaches the price")

  chosen = terms.offers[at]
  first_within(terms, day, cases, earlier, [chosen.effect] + later, price) + [chosen]
}

fn apply_all(effects: [Effect], price: Price) -> Price {
  first = effects.first() else return price
  apply_all(effects[1..], first.applied_to(price))
}
