// All that the wholesaler knows, and the part of it that concerns one customer.

import ./money { Price }
import ./offers { Effect, Offer }
import ./pricing { Combination, Terms }
import ./spans { Span }

pub type Count = Int where it >= 1

// What any customer may know about a product. Its cost is kept apart, in `Wholesaler.costs`.
pub data Product { code: Text, name: Text, category: Text?, case_size: Count, list_price: Price }

pub data Customer { id: Text, name: Text, groups: List<Text> }

pub type Audience = everyone | group(Text) | customer(Text)
pub type Scope = everything | category(Text) | product(Text)
pub type Minimum = cases(Count) | units(Count)

// A contract or a discount as it was written down. It makes an offer on each product in its scope.
pub data Deal {
  id: Text,
  kind: Text,
  audience: Audience,
  scope: Scope,
  days: Span,
  minimum: Minimum,
  effect: Effect,
}

pub data Wholesaler {
  products: List<Product>,
  costs: Map<Text, Price>,  // The cost of a case, by product code.
  customers: List<Customer>,
  deals: List<Deal>,
  combinations: List<Combination>,
}

// A customer's book is made from this alone, which has no costs and nobody else's deals.
pub data Account {
  customer: Customer,
  products: [Product],
  deals: Map<Scope, List<Deal>>,
  combinations: [Combination],
}

pub spec fn is_meant_for(deal: Deal, customer: Customer) -> Bool {
  deal.audience is :everyone
    or (deal.audience is :customer(id) and id == customer.id)
    or (deal.audience is :group(group) and customer.groups.has(group))
}

pub spec fn is_about(deal: Deal, product: Product) -> Bool {
  deal.scope is :everything
    or (deal.scope is :product(code) and code == product.code)
    or (deal.scope is :category(category) and product.category == category)
}

fn Audience.includes(self, customer: Customer) -> Bool {
  match self {
    :everyone => true
    :group(group) => customer.groups.has(group)
    :customer(id) => id == customer.id
  }
}

pub fn Wholesaler.account(self, customer: Customer) -> Account {
  own_deals = @deals.filter(deal => deal.audience.includes(customer))
  Account {
    customer,
    products: @products,
    deals: own_deals.group_by(deal => deal.scope),
    combinations: @combinations,
  }
}

// Shops order whole cases, so a minimum in units is met by the first case that reaches it.
fn Minimum.in_cases(self, case_size: Count) -> Int {
  claim match self {
    :cases(cases) => result == cases
    :units(units) => (result - 1) * case_size < units <= result * case_size
  }

  match self {
    :cases(cases) => cases
    :units(units) => units.ceil_div(case_size)
  }
}

pub fn Deal.offer_on(self, product: Product) -> Offer {
  claim result.id == @id
    and result.kind == @kind
    and result.days == @days
    and result.effect == @effect
  claim result.min_cases == @minimum.in_cases(product.case_size)

  min_cases = @minimum.in_cases(product.case_size)
  Offer { id: @id, kind: @kind, days: @days, min_cases, effect: @effect }
}

fn Account.offers_in(self, scope: Scope, product: Product) -> List<Offer> {
  deals = @deals.get(scope) else return []
  deals.map(deal => deal.offer_on(product))
}

// The narrowest deals come first, so that they're given as the reason for a price in a tie.
pub fn Account.terms(self, product: Product) -> Terms {
  var offers = @offers_in(:product(product.code), product)
  if product.category is some(category) { offers.append(@offers_in(:category(category), product)) }
  offers.append(@offers_in(:everything, product))
  Terms { list_price: product.list_price, offers, combinations: @combinations }
}

// A customer's terms have the offer of every deal for that customer and product, and no others.
pub proof fn terms_are_own(wholesaler: Wholesaler, customer: Customer, product: Product) {
  claim if wholesaler.account(customer).terms(product) returns terms {
    terms.list_price == product.list_price and terms.combinations == wholesaler.combinations
  }

  claim if wholesaler.account(customer).terms(product) returns terms {
    every deal in wholesaler.deals {
      if is_meant_for(deal, customer) and is_about(deal, product) {
        terms.offers.has(deal.offer_on(product))
      }
    }
  }

  claim if wholesaler.account(customer).terms(product) returns terms {
    every offer in terms.offers {
      any deal in wholesaler.deals {
        is_meant_for(deal, customer) and is_about(deal, product) and offer == deal.offer_on(product)
      }
    }
  }
}

// The offers of the customer's deals that have just this scope, in the order of the deals.
pub spec fn own_offers(
  deals: [Deal],
  customer: Customer,
  scope: Scope,
  product: Product,
) -> [Offer] {
  opaque
  deals
    .filter(deal => is_meant_for(deal, customer))
    .filter(deal => deal.scope == scope)
    .map(deal => deal.offer_on(product))
}

// The order of the offers settles ties: the product's own, then its category's, then the rest.
pub proof fn terms_are_in_order(wholesaler: Wholesaler, customer: Customer, product: Product) {
  claim if wholesaler.account(customer).terms(product) returns terms {
    deals = wholesaler.deals
    of_category = if product.category is some(category) {
      own_offers(deals, customer, :category(category), product)
    } else {
      []
    }

    terms.offers
      == own_offers(deals, customer, :product(product.code), product)
        + of_category
        + own_offers(deals, customer, :everything, product)
  }

  // Each of the three parts is one of the account's groups, which keep the order of the deals.
  if wholesaler.account(customer).terms(product) returns _ {
    scope_is_in_order(wholesaler, customer, :product(product.code), product)
    scope_is_in_order(wholesaler, customer, :everything, product)
    if product.category is some(category) {
      scope_is_in_order(wholesaler, customer, :category(category), product)
    }
  }
}

proof fn scope_is_in_order(
  wholesaler: Wholesaler,
  customer: Customer,
  scope: Scope,
  product: Product,
) {
  claim if wholesaler.account(customer).offers_in(scope, product) returns offers {
    offers == own_offers(wholesaler.deals, customer, scope, product)
  }

  filter_same(
    wholesaler.deals,
    deal => deal.audience.includes(customer),
    deal => is_meant_for(deal, customer),
  )
}
