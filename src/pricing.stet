// The price of one product for one customer, on one day and for one quantity.

import ./money { Increment, Price }
import ./offers { Offer, keeps_order }
import ./spans { Span }
import ./timelines { Timeline }

// Kinds of offer that may be used together: at most one of each, in this order.
pub data Combination { kinds: List<Text> }

// All that decides what one customer pays for one product.
pub data Terms {
  list_price: Timeline,
  offers: List<Offer>,
  combinations: [Combination],
  round_to: Increment = 0.01,
}

// A price for a case before it's rounded down, and one choice of offers that leads to it from that
// day's list price.
pub data Quote {
  price: Price,
  used: List<Offer>,
  row: Int? = none,  // The first combination that gives the price, if no single offer does.
}

// The spec functions that follow are the pricing rules.

// Each offer works on the price that the one before it left.
pub spec fn price_after(list_price: Price, used: [Offer]) -> Price {
  last = used.last() else return list_price
  last.effect.applied_to(price_after(list_price, used[..used.size - 1]))
}

// Whether the offers have these kinds, in this order, though any of the kinds may be left out.
pub spec fn follows(used: [Offer], kinds: [Text]) -> Bool {
  offer = used.last() else return true
  kind = kinds.last() else return false
  earlier = kinds[..kinds.size - 1]
  follows(used, earlier) or (offer.kind == kind and follows(used[..used.size - 1], earlier))
}

pub spec fn Terms.are_in_force(self, day: Int, cases: Int, used: [Offer]) -> Bool {
  every offer in used { @offers.has(offer) and offer.is_in_force(day, cases) }
}

// An offer that's in force may be used alone. Several need a combination that allows them.
pub spec fn Terms.allows(self, day: Int, cases: Int, used: [Offer]) -> Bool {
  @are_in_force(day, cases, used)
    and (used.size <= 1 or any combination in @combinations { follows(used, combination.kinds) })
}

pub spec fn Terms.is_lowest(self, day: Int, cases: Int, price: Price) -> Bool {
  every used: List<Offer> {
    if @allows(day, cases, used) { price <= price_after(@list_price.on(day), used) }
  }
}

// The price is the lowest that any allowed choice of offers leads to.
pub spec fn Terms.offers_give(self, day: Int, cases: Int, price: Price) -> Bool {
  opaque
  @is_lowest(day, cases, price) and any used: List<Offer> {
    @allows(day, cases, used) and price == price_after(@list_price.on(day), used)
  }
}

// What the customer pays: the price that the offers give, rounded down once.
pub spec fn Terms.gives(self, day: Int, cases: Int, price: Price) -> Bool {
  opaque
  any unrounded: Price {
    @offers_give(day, cases, unrounded) and price == money.round_down(unrounded, @round_to)
  }
}

// Uses whichever offer in force lowers the price most, if any does, and the first in a tie. With a
// `kind`, it only looks at offers of that kind.
fn Quote.use_best(edit self, offers: [Offer], day: Int, cases: Int, kind: Str?) {
  claim @price <= old @price
  claim every offer in offers {
    if is_eligible(offer, day, cases, kind) { @price <= offer.effect.applied_to(old @price) }
  }

  claim @row == old @row
  claim self == old self or any at, offer in offers {
    @price < old @price
      and is_eligible(offer, day, cases, kind)
      and @used == old @used + [offer]
      and @price == offer.effect.applied_to(old @price)
      and every rival in offers[..at] {
        if is_eligible(rival, day, cases, kind) { @price < rival.effect.applied_to(old @price) }
      }
  }

  var best: Int? = none, lowest = @price
  for at, offer in offers {
    invariant if best is some(found) {
      0 <= found < at
        and is_eligible(offers[found], day, cases, kind)
        and lowest == offers[found].effect.applied_to(@price)
        and lowest < @price
        and every rival in offers[..found] {
          if is_eligible(rival, day, cases, kind) { lowest < rival.effect.applied_to(@price) }
        }
    } else {
      lowest == @price
    }

    if not is_eligible(offer, day, cases, kind) { continue }
    price = offer.effect.applied_to(@price)
    if price < lowest {
      best = at
      lowest = price
    }
  }

  if best is some(at) {
    @used.push(offers[at])
    @price = lowest
  }
}

pub fn is_eligible(offer: Offer, day: Int, cases: Int, kind: Str?) -> Bool {
  offer.is_in_force(day, cases) and (kind is not some(wanted) or offer.kind == wanted)
}

// The best offer of each kind can be chosen in turn, since starting from a lower price never makes
// a later offer end at a higher one.
pub fn Terms.combined(self, day: Int, cases: Int, kinds: [Text]) -> Quote {
  claim @are_in_force(day, cases, result.used) and follows(result.used, kinds)
  claim result.price == price_after(@list_price.on(day), result.used)
  claim @is_lowest_for(day, cases, kinds, result.price)

  var quote = Quote { price: @list_price.look_up(day), used: [] }
  for at, kind in kinds {
    invariant @are_in_force(day, cases, quote.used) and follows(quote.used, kinds[..at])

    // No choice of offers from the kinds so far gives a lower price.
    invariant @is_lowest_for(day, cases, kinds[..at], quote.price)

    spec before = quote.price
    quote.use_best(@offers, day, cases, kind)

    // That's still so with this kind added, whether or not a choice uses it.
    prove every used: List<Offer> {
      if @are_in_force(day, cases, used) and follows(used, kinds[..at + 1]) {
        quote.price <= price_after(@list_price.on(day), used)
      }
    } by {
      one_more_kind(self, day, cases, kinds[..at], kind, before, quote.price, used)
    }
  }

  quote
}

pub spec fn Terms.is_lowest_for(self, day: Int, cases: Int, kinds: [Text], price: Price) -> Bool {
  every used: List<Offer> {
    if @are_in_force(day, cases, used) and follows(used, kinds) {
      price <= price_after(@list_price.on(day), used)
    }
  }
}

proof fn one_more_kind(
  terms: Terms,
  day: Int,
  cases: Int,
  kinds: [Text],
  kind: Text,
  before: Price,
  after: Price,
  used: List<Offer>,
) {
  require terms.is_lowest_for(day, cases, kinds, before), after <= before
  require every offer in terms.offers {
    if is_eligible(offer, day, cases, kind) { after <= offer.effect.applied_to(before) }
  }

  require terms.are_in_force(day, cases, used), follows(used, kinds + [kind])
  claim after <= price_after(terms.list_price.on(day), used)

  // The earlier offers can't have beaten `before`, and the last one keeps two prices in order.
  if not follows(used, kinds) and used.last() is some(last) {
    keeps_order(last.effect, before, price_after(terms.list_price.on(day), used[..used.size - 1]))
  }
}

// The quote has no offer, or one that beats the list price and each offer that's listed before it.
pub spec fn Terms.is_first_single(self, day: Int, cases: Int, quote: Quote) -> Bool {
  quote.used.is_empty() or any at, offer in @offers {
    quote.used == [offer] and quote.price < @list_price.on(day) and every rival in @offers[..at] {
      if rival.is_in_force(day, cases) {
        quote.price < rival.effect.applied_to(@list_price.on(day))
      }
    }
  }
}

// The quote follows this combination, and beats each single offer and each earlier combination.
pub spec fn Terms.is_first_row(self, day: Int, cases: Int, quote: Quote, row: Int) -> Bool {
  0 <= row < @combinations.size
    and follows(quote.used, @combinations[row].kinds)
    and every rival: List<Offer> {
      is_ahead = rival.size <= 1
        or any earlier in 0..row { follows(rival, @combinations[earlier].kinds) }
      if is_ahead and @are_in_force(day, cases, rival) {
        quote.price < price_after(@list_price.on(day), rival)
      }
    }
}

// If several choices give the lowest price, a single offer wins, and then the first combination.
pub fn Terms.quote(self, day: Int, cases: Int) -> Quote {
  claim @offers_give(day, cases, result.price)
  claim @allows(day, cases, result.used)
    and result.price == price_after(@list_price.on(day), result.used)
  claim if result.row is some(row) { @is_first_row(day, cases, result, row) }
  claim if result.row is none { @is_first_single(day, cases, result) }

  var best = Quote { price: @list_price.look_up(day), used: [] }
  best.use_best(@offers, day, cases, none)
  spec single = best.price
  for at, combination in @combinations {
    invariant best.price <= single
    invariant @allows(day, cases, best.used)
      and best.price == price_after(@list_price.on(day), best.used)

    // No combination so far gives a lower price.
    invariant every seen in @combinations[..at] {
      @is_lowest_for(day, cases, seen.kinds, best.price)
    }

    quote = @combined(day, cases, combination.kinds)
    if quote.price < best.price { best = Quote { ..quote, row: at } }
  }

  best
}

pub fn Terms.price(self, day: Int, cases: Int) -> Price {
  claim @gives(day, cases, result)

  money.round_down(@quote(day, cases).price, @round_to)
}

// Splits the days wherever an offer starts or ends, or the list price is revised.
pub fn Terms.steady_days(self, days: Span) -> List<Span> {
  claim days.is_split_into(result)
  claim every piece in result {
    every offer in @offers {
      every day: Int {
        if piece.has(day) { offer.days.has(day) == offer.days.has(piece.first) }
      }
    }
  }

  claim every piece in result {
    every day: Int {
      if piece.has(day) { @list_price.on(day) == @list_price.on(piece.first) }
    }
  }

  offer_cuts = @offers.map(offer => offer.days.first) + @offers.map(offer => offer.days.last + 1)
  days.split(offer_cuts + @list_price.cuts_in(days))
}

// Splits the quantities at the minimum of each of that day's offers.
pub fn Terms.steady_quantities(self, day: Int, quantities: Span) -> List<Span> {
  claim quantities.is_split_into(result)
  claim every piece in result {
    every offer in @offers {
      if offer.days.has(day) { not (piece.first < offer.min_cases <= piece.last) }
    }
  }

  var minimums = List<Int>()
  for at, offer in @offers {
    invariant every seen in @offers[..at] {
      if seen.days.has(day) { minimums.has(seen.min_cases) }
    }

    if offer.days.has(day) { minimums.push(offer.min_cases) }
  }

  quantities.split(minimums)
}

pub proof fn same_offers_same_price(
  terms: Terms,
  day: Int,
  cases: Int,
  other_day: Int,
  other_cases: Int,
  price: Price,
) {
  require terms.gives(day, cases, price)
  require terms.list_price.on(day) == terms.list_price.on(other_day)
  require every offer in terms.offers {
    offer.is_in_force(day, cases) == offer.is_in_force(other_day, other_cases)
  }

  claim terms.gives(other_day, other_cases, price)
}

pub proof fn one_price(terms: Terms, day: Int, cases: Int, a: Price, b: Price) {
  require terms.gives(day, cases, a), terms.gives(day, cases, b)
  claim a == b
}

// Whatever else is on offer, nobody pays more than that day's list price or an agreed price.
pub proof fn agreed_price_is_honored(
  terms: Terms,
  day: Int,
  cases: Int,
  price: Price,
  agreed: Offer,
) {
  require terms.gives(day, cases, price)
  claim 0 <= price <= terms.list_price.on(day)
  claim if terms.offers.has(agreed) and agreed.effect is :fixed_price(fixed) {
    if agreed.days.first <= day <= agreed.days.last and cases >= agreed.min_cases { price <= fixed }
  }

  prove terms.allows(day, cases, [])

  if terms.offers.has(agreed) and agreed.is_in_force(day, cases) {
    prove terms.allows(day, cases, [agreed])
  }
}

pub proof fn more_never_costs_more(
  terms: Terms,
  day: Int,
  fewer: Int,
  more: Int,
  a: Price,
  b: Price,
) {
  require fewer <= more, terms.gives(day, fewer, a), terms.gives(day, more, b)
  claim b <= a
}

// The terms only differ in what their prices are rounded to, if in that.
pub spec fn Terms.has_same_deals(self, other: Terms) -> Bool {
  @list_price == other.list_price
    and @offers == other.offers
    and @combinations == other.combinations
}

// A price is the largest multiple of `round_to` that isn't above what's paid with no rounding.
pub proof fn rounding_only_lowers(
  terms: Terms,
  plain: Terms,
  day: Int,
  cases: Int,
  price: Price,
  plain_price: Price,
) {
  require terms.has_same_deals(plain), plain.round_to == 0.01
  require terms.gives(day, cases, price), plain.gives(day, cases, plain_price)
  claim price.units % terms.round_to.units == 0
  claim plain_price.units - terms.round_to.units < price.units <= plain_price.units
}

pub proof fn one_cent_changes_nothing(terms: Terms, day: Int, cases: Int, price: Price) {
  require terms.round_to == 0.01
  claim terms.gives(day, cases, price) == terms.offers_give(day, cases, price)
}
