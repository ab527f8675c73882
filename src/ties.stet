// Chooses which offers to give as the reason for a price, when several choices lead to it.

import ./money { Price }
import ./offers { Effect, Offer, keeps_order }
import ./pricing { Terms, follows, is_eligible, price_after }

// The offers may be used together, lead to the lowest price before rounding down, and go before
// every other allowed choice that does.
pub spec fn is_first_choice(used: [Offer], terms: Terms, day: Int, cases: Int) -> Bool {
  opaque
  price = price_after(terms.list_price.on(day), used)
  terms.allows(day, cases, used)
    and terms.offers_give(day, cases, price)
    and every rival: List<Offer> {
      if terms.allows(day, cases, rival) and price_after(terms.list_price.on(day), rival) == price {
        used == rival or goes_before(used, rival, terms)
      }
    }
}

// No offer at all goes first, then single offers in their order, and then the combinations in
// theirs.
pub spec fn goes_before(a: [Offer], b: [Offer], terms: Terms) -> Bool {
  if a.size == 1 and b.size == 1 { return position(a[0], terms) < position(b[0], terms) }
  if a.size <= 1 or b.size <= 1 { return a.size < b.size }
  row = first_row(a, terms) else return false
  other_row = first_row(b, terms) else return false
  row < other_row
    or (row == other_row and goes_before_within(a, b, terms.combinations[row].kinds, terms))
}

// The last kind in which they differ decides. Leaving it out goes first, and then its offers in
// order.
pub spec fn goes_before_within(a: [Offer], b: [Offer], kinds: [Text], terms: Terms) -> Bool {
  if kinds.is_empty() { return false }
  earlier = kinds[..kinds.size - 1]
  if follows(a, earlier) {
    return not follows(b, earlier) or goes_before_within(a, b, earlier, terms)
  }

  if follows(b, earlier) { return false }
  x = a.last() else return false
  y = b.last() else return false
  if x != y { return position(x, terms) < position(y, terms) }
  goes_before_within(a[..a.size - 1], b[..b.size - 1], earlier, terms)
}

pub spec fn position(offer: Offer, terms: Terms) -> Int {
  terms.offers.find_where(listed => listed == offer) else terms.offers.size
}

pub spec fn first_row(used: [Offer], terms: Terms) -> Int? {
  terms.combinations.find_where(combination => follows(used, combination.kinds))
}

pub fn first_choice(terms: Terms, day: Int, cases: Int) -> List<Offer> {
  claim is_first_choice(result, terms, day, cases)

  quote = terms.quote(day, cases)
  row = quote.row else return quote.used
  first_within(terms, day, cases, terms.combinations[row].kinds, [], quote.price)
}

// The first choice of offers of these kinds, after which the `later` effects still reach `price`.
// The best offer of each kind won't do, since rounding or a fixed price can erase its lead.
fn first_within(
  terms: Terms,
  day: Int,
  cases: Int,
  kinds: [Text],
  later: [Effect],
  price: Price,
) -> List<Offer> {
  proved require any used: List<Offer> { reaches(used, terms, day, cases, kinds, later, price) }
  claim reaches(result, terms, day, cases, kinds, later, price)
  claim every rival: List<Offer> {
    if reaches(rival, terms, day, cases, kinds, later, price) {
      result == rival or goes_before_within(result, rival, kinds, terms)
    }
  }

  kind = kinds.last() else return []
  earlier = kinds[..kinds.size - 1]
  best = terms.combined(day, cases, earlier)
  if apply_all(later, best.price) <= price {
    return first_within(terms, day, cases, earlier, later, price)
  }

  // This kind can't be left out, so the search below finds an offer of it.
  prove every used: List<Offer> {
    if reaches(used, terms, day, cases, kinds, later, price) {
      not follows(used, earlier)
        and used.last() is some(last)
        and terms.offers.has(last)
        and is_eligible(last, day, cases, kind)
        and after_all(later, last.effect.applied_to(best.price)) <= price
    }
  } by {
    needs_last_kind(used, terms, day, cases, kinds, later, price, best.price)
  }

  at = terms.offers.find_where(offer => {
    is_eligible(offer, day, cases, kind)
      and apply_all(later, offer.effect.applied_to(best.price)) <= price
  }) else panic("some choice of these kinds reaches the price")

  chosen = terms.offers[at]
  rest = [chosen.effect] + later
  start = first_within(terms, day, cases, earlier, rest, price)
  prove every rival: List<Offer> {
    if reaches(rival, terms, day, cases, kinds, later, price) {
      start + [chosen] == rival or goes_before_within(start + [chosen], rival, kinds, terms)
    }
  } by {
    // A rival ends with this kind too: either with a later offer, or with the same one after a
    // later start.
    needs_last_kind(start + [chosen], terms, day, cases, kinds, later, price, best.price)
    needs_last_kind(rival, terms, day, cases, kinds, later, price, best.price)
  }

  start + [chosen]
}

// If the `lowest` price from the earlier kinds isn't enough, a choice has to end with the last
// kind.
proof fn needs_last_kind(
  used: [Offer],
  terms: Terms,
  day: Int,
  cases: Int,
  kinds: [Text],
  later: [Effect],
  price: Price,
  lowest: Price,
) {
  require kinds.size > 0
  require terms.is_lowest_for(day, cases, kinds[..kinds.size - 1], lowest)
  require after_all(later, lowest) > price, reaches(used, terms, day, cases, kinds, later, price)
  claim not follows(used, kinds[..kinds.size - 1])
  claim used.last() is some(last)
    and last.kind == kinds[kinds.size - 1]
    and after_all(later, last.effect.applied_to(lowest)) <= price
    and reaches(
      used[..used.size - 1],
      terms,
      day,
      cases,
      kinds[..kinds.size - 1],
      [last.effect] + later,
      price,
    )

  if follows(used, kinds[..kinds.size - 1]) {
    all_keep_order(later, lowest, price_after(terms.list_price.on(day), used))
  } else if used.last() is some(last) {
    all_keep_order(
      [last.effect] + later,
      lowest,
      price_after(terms.list_price.on(day), used[..used.size - 1]),
    )
  }
}

// The offers may be used under these kinds, and the `later` effects take them down to `price`.
spec fn reaches(
  used: [Offer],
  terms: Terms,
  day: Int,
  cases: Int,
  kinds: [Text],
  later: [Effect],
  price: Price,
) -> Bool {
  terms.are_in_force(day, cases, used)
    and follows(used, kinds)
    and after_all(later, price_after(terms.list_price.on(day), used)) <= price
}

spec fn after_all(effects: [Effect], price: Price) -> Price {
  first = effects.first() else return price
  after_all(effects[1..], first.applied_to(price))
}

proof fn all_keep_order(effects: [Effect], low: Price, high: Price) {
  require low <= high
  claim after_all(effects, low) <= after_all(effects, high)

  if effects.first() is some(first) {
    all_keep_order(effects[1..], first.applied_to(low), first.applied_to(high))
  }
}

fn apply_all(effects: [Effect], price: Price) -> Price {
  claim result == after_all(effects, price)

  first = effects.first() else return price
  apply_all(effects[1..], first.applied_to(price))
}

// The order leaves no tie open.
pub proof fn one_first_choice(a: List<Offer>, b: List<Offer>, terms: Terms, day: Int, cases: Int) {
  require is_first_choice(a, terms, day, cases), is_first_choice(b, terms, day, cases)
  claim a == b

  if first_row(a, terms) is some(row) { goes_one_way(a, b, terms.combinations[row].kinds, terms) }
}

proof fn goes_one_way(a: [Offer], b: [Offer], kinds: [Text], terms: Terms) {
  claim not (goes_before_within(a, b, kinds, terms) and goes_before_within(b, a, kinds, terms))
}

// Rounding down what a reason's offers lead to gives the price that's paid.
pub proof fn leads_to_the_price(used: List<Offer>, terms: Terms, day: Int, cases: Int) {
  require is_first_choice(used, terms, day, cases)
  claim terms.gives(
    day,
    cases,
    money.round_down(price_after(terms.list_price.on(day), used), terms.round_to),
  )
}

// A reason never names an offer that makes no difference: without it, the price before rounding
// down would be higher.
pub proof fn every_offer_counts(used: List<Offer>, terms: Terms, day: Int, cases: Int, at: Int) {
  require is_first_choice(used, terms, day, cases), 0 <= at < used.size
  claim price_after(terms.list_price.on(day), used.without(at))
    > price_after(terms.list_price.on(day), used)

  if first_row(used, terms) is some(row) {
    fewer_go_first(used, at, terms.combinations[row].kinds, terms)
  }
}

proof fn fewer_go_first(used: [Offer], at: Int, kinds: [Text], terms: Terms) {
  require follows(used, kinds), 0 <= at < used.size
  claim follows(used.without(at), kinds)
  claim not goes_before_within(used, used.without(at), kinds, terms)

  earlier = kinds[..kinds.size - 1]
  if follows(used, earlier) {
    fewer_go_first(used, at, earlier, terms)
  } else if at < used.size - 1 {
    fewer_go_first(used[..used.size - 1], at, earlier, terms)
  }
}
