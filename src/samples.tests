// Short ways for tests to make their data. A test only gives the values that matter to it.

import ./books { Book }
import ./money { Price }
import ./offers { Effect, Offer }
import ./pricing { Combination }
import ./spans { Span }
import ./timelines { Revision, Timeline }
import ./wholesaler { Audience, Customer, Deal, Deals, Minimum, Product, Scope, Wholesaler }

pub fn span(first: Int, last: Int) -> Span { Span { first, last } }

// The offer's kind is its id without the digits at the end.
pub fn offer(id: Str, effect: Effect, min_cases: Int = 1, days: Span = span(0, 99)) -> Offer {
  Offer { id, kind: id.trim_chars(digits), days, min_cases, effect }
}

const digits = ascii_set("0123456789")

pub fn combination(kinds: Str) -> Combination {
  Combination { kinds: kinds.words().map(kind => Text(kind)) }
}

// The revisions are (day, value), in order.
pub fn timeline(first: Price, revisions: [(Int, Price)]) -> Timeline {
  Timeline(first, revisions.map(((day, value)) => Revision { day, value }))
}

pub const ann = Customer { id: "ann", name: "Ann's", groups: [] }

// Its name is its code, and it comes in cases of 6.
pub fn product(code: Str, list_price: Price = 20.00, take category: Text? = none) -> Product {
  Product { code, name: code, category, case_size: 6, list_price: Timeline(list_price) }
}

pub fn deal(
  id: Str,
  audience: Audience = :everyone,
  scope: Scope = :everything,
  effect: Effect = :percent_off(10),
  minimum: Minimum = :cases(1),
  days: Span = span(0, 99),
) -> Deal {
  Deal { id, kind: "promotion", audience, scope, days, minimum, effect }
}

// A wholesaler with one customer, and no costs or combinations.
pub fn seller(customer: Customer, products: [Product], deals: [Deal]) -> Wholesaler {
  Wholesaler {
    products,
    costs: Map(),
    customers: [customer],
    deals: Deals(deals),
    combinations: [],
  }
}

pub fn book(customer: Customer, products: [Product], deals: [Deal], days: Span) -> Book {
  Book.new(seller(customer, products, deals).account(customer), days)
}
