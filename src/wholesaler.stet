// All that the wholesaler knows, and the part of it that concerns one customer.

import ./money { Increment }
import ./offers { Effect, Offer }
import ./pricing { Combination, Terms }
import ./spans { Span }
import ./timelines { Timeline }

pub type Count = Int where it >= 1

// What any customer may know about a product. Its cost is kept apart, in `Wholesaler.costs`.
pub data Product { code: Text, name: Text, category: Text?, case_size: Count, list_price: Timeline }

pub data Customer { id: Text, name: Text, groups: List<Text>, round_to: Increment = 0.01 }

// A deal for everyone or everything has to say so, so that a cell left blank can't widen it.
pub const every_customer = "everyone"
pub const every_product = "everything"

pub const contract_kind = "contract"

pub type Audience = everyone | group(Text) | customer(Text)
pub type Scope = everything | category(Text) | product(Text)
pub type Minimum = cases(Count) | units(Count)

// A contract or a discount as it was written down. It makes an offer on each product in its scope.
pub data Deal {
  id: Text,
  kind: Text,
  audience: Audience,
  scope: Scope,
  days: Span,
  minimum: Minimum,
  effect: Effect,
}

// Deals in the order that they were written, and where each audience's are among them.
pub type Deals { pub readonly all: List<Deal>, positions: Map<Audience, List<Int>> }
  claim is_index(@positions, @all)

pub data Wholesaler {
  products: List<Product>,
  costs: Map<Text, Timeline>,  // The cost of a case, by product code.
  customers: List<Customer>,
  deals: Deals,
  combinations: List<Combination>,
}

// A customer's book is made from this alone, which has no costs and nobody else's deals.
pub data Account {
  customer: Customer,
  products: [Product],
  deals: Map<Scope, List<Deal>>,
  combinations: [Combination],
}

pub spec fn is_meant_for(deal: Deal, customer: Customer) -> Bool {
  deal.audience is :everyone
    or (deal.audience is :customer(id) and id == customer.id)
    or (deal.audience is :group(group) and customer.groups.has(group))
}

pub spec fn is_about(deal: Deal, product: Product) -> Bool {
  deal.scope is :everything
    or (deal.scope is :product(code) and code == product.code)
    or (deal.scope is :category(category) and product.category == category)
}

spec fn is_index(positions: Map<Audience, List<Int>>, deals: [Deal]) -> Bool {
  has_every_deal = every at, deal in deals {
    positions.get(deal.audience) is some(found) and found.has(at)
  }

  has_every_deal and every audience, found in positions {
    every at in found { 0 <= at < deals.size and deals[at].audience == audience }
  }
}

pub fn Deals.new(take all: List<Deal>) -> Deals {
  claim result.all == all

  var positions = Map<Audience, List<Int>>()
  for at, deal in all {
    invariant is_index(positions, all[..at])

    positions.get_or_insert(deal.audience, []).push(at)
  }

  Deals { all, positions }
}

fn Deals.positions_of(self, audience: Audience) -> [Int] {
  claim every at: Int {
    result.has(at) == (0 <= at < @all.size and @all[at].audience == audience)
  }

  @positions.get(audience) else []
}

// Takes no time for other customers' deals.
fn Deals.meant_for(self, customer: Customer) -> List<Deal> {
  claim identical(result, @all.filter(deal => is_meant_for(deal, customer)))

  var own = @positions_of(:everyone) + @positions_of(:customer(customer.id))
  for done, group in customer.groups {
    invariant every at: Int {
      own.has(at)
        == (0 <= at < @all.size
          and is_meant_for(@all[at], Customer { ..customer, groups: customer.groups[..done] }))
    }

    own.extend(@positions_of(:group(group)))
  }

  own.sort()
  own.dedup()  // A customer may list a group twice.
  proof picks_are_filter(@all, own, customer)
  own.map(at => @all[at])
}

// Picking the deals at these positions, in order, is the same as looking through all of them.
proof fn picks_are_filter(deals: [Deal], picks: [Int], customer: Customer) {
  require every later in 0..picks.size {
    every at in 0..later { picks[at] < picks[later] }
  }

  require every at: Int {
    picks.has(at) == (0 <= at < deals.size and is_meant_for(deals[at], customer))
  }

  claim picks.map(at => deals[at]) == deals.filter(deal => is_meant_for(deal, customer))

  if deals.last() is some(last) {
    earlier = if is_meant_for(last, customer) { picks[..picks.size - 1] } else { picks }
    picks_are_filter(deals[..deals.size - 1], earlier, customer)
  }
}

pub fn Wholesaler.account(self, customer: Customer) -> Account {
  Account {
    customer,
    products: @products,
    deals: @deals.meant_for(customer).group_by(deal => deal.scope),
    combinations: @combinations,
  }
}

// Shops order whole cases, so a minimum in units is met by the first case that reaches it.
fn Minimum.in_cases(self, case_size: Count) -> Int {
  claim match self {
    :cases(cases) => result == cases
    :units(units) => (result - 1) * case_size < units <= result * case_size
  }

  match self {
    :cases(cases) => cases
    :units(units) => units.ceil_div(case_size)
  }
}

pub fn Deal.offer_on(self, product: Product) -> Offer {
  claim result.id == @id
    and result.kind == @kind
    and result.days == @days
    and result.effect == @effect
  claim result.min_cases == @minimum.in_cases(product.case_size)

  min_cases = @minimum.in_cases(product.case_size)
  Offer { id: @id, kind: @kind, days: @days, min_cases, effect: @effect }
}

fn Account.offers_in(self, scope: Scope, product: Product) -> List<Offer> {
  deals = @deals.get(scope) else return []
  deals.map(deal => deal.offer_on(product))
}

// The narrowest deals come first, so that they're given as the reason for a price in a tie.
pub fn Account.terms(self, product: Product) -> Terms {
  var offers = @offers_in(:product(product.code), product)
  if product.category is some(category) { offers.append(@offers_in(:category(category), product)) }
  offers.append(@offers_in(:everything, product))
  Terms {
    list_price: product.list_price,
    offers,
    combinations: @combinations,
    round_to: @customer.round_to,
  }
}

// A customer's terms have the offer of every deal for that customer and product, and no others.
pub proof fn terms_are_own(wholesaler: Wholesaler, customer: Customer, product: Product) {
  claim if wholesaler.account(customer).terms(product) returns terms {
    terms.list_price == product.list_price
      and terms.combinations == wholesaler.combinations
      and terms.round_to == customer.round_to
  }

  claim if wholesaler.account(customer).terms(product) returns terms {
    every deal in wholesaler.deals.all {
      if is_meant_for(deal, customer) and is_about(deal, product) {
        terms.offers.has(deal.offer_on(product))
      }
    }
  }

  claim if wholesaler.account(customer).terms(product) returns terms {
    every offer in terms.offers {
      any deal in wholesaler.deals.all {
        is_meant_for(deal, customer) and is_about(deal, product) and offer == deal.offer_on(product)
      }
    }
  }
}

// The offers of the customer's deals that have just this scope, in the order of the deals.
pub spec fn own_offers(
  deals: [Deal],
  customer: Customer,
  scope: Scope,
  product: Product,
) -> [Offer] {
  opaque
  deals
    .filter(deal => is_meant_for(deal, customer))
    .filter(deal => deal.scope == scope)
    .map(deal => deal.offer_on(product))
}

// The order of the offers settles ties: the product's own, then its category's, then the rest.
pub proof fn terms_are_in_order(wholesaler: Wholesaler, customer: Customer, product: Product) {
  claim if wholesaler.account(customer).terms(product) returns terms {
    deals = wholesaler.deals.all
    of_category = if product.category is some(category) {
      own_offers(deals, customer, :category(category), product)
    } else {
      []
    }

    terms.offers
      == own_offers(deals, customer, :product(product.code), product)
        + of_category
        + own_offers(deals, customer, :everything, product)
  }

  // Each of the three parts is one of the account's groups, which keep the order of the deals.
  if wholesaler.account(customer).terms(product) returns _ {
    scope_is_in_order(wholesaler, customer, :product(product.code), product)
    scope_is_in_order(wholesaler, customer, :everything, product)
    if product.category is some(category) {
      scope_is_in_order(wholesaler, customer, :category(category), product)
    }
  }
}

proof fn scope_is_in_order(
  wholesaler: Wholesaler,
  customer: Customer,
  scope: Scope,
  product: Product,
) {
  claim if wholesaler.account(customer).offers_in(scope, product) returns offers {
    offers == own_offers(wholesaler.deals.all, customer, scope, product)
  }
}

// A customer's `round_to` has no part in which deals they get.
pub proof fn rounding_changes_no_deal(
  wholesaler: Wholesaler,
  customer: Customer,
  product: Product,
) {
  claim if wholesaler.account(customer).terms(product) returns terms
      and wholesaler.account(Customer { ..customer, round_to: 0.01 }).terms(product) returns plain {
    terms.has_same_deals(plain)
  }
}
