// Looks up the names that a row refers to. Each has to be found in another file, since a misspelled
// one would silently cost a customer their discount.

import ../pricing { Combination }
import ../sheets { BadSheet, Row }
import ../wholesaler {
  Audience, Customer, Deal, Product, Scope, contract_kind, every_customer, every_product,
}
import ./spellings { read_alike }

// What a deal or a change may refer to.
pub type Names { audiences: Set<Audience>, scopes: Set<Scope>, pub readonly kinds: Set<Text> }

pub fn Names.new(products: [Product], customers: [Customer], combinations: [Combination]) -> Names {
  claim every group: Text {
    if result.audiences.has(:group(group)) {
      any customer in customers { customer.groups.has(group) }
    }
  }

  claim every category: Text {
    if result.scopes.has(:category(category)) {
      any product in products { product.category == category }
    }
  }

  claim every kind: Text {
    if result.kinds.has(kind) {
      any combination in combinations { combination.kinds.has(kind) }
    }
  }

  var names = Names { audiences: Set(), scopes: Set(), kinds: Set() }
  for customer in customers {
    names.audiences.add(:customer(customer.id))
    for group in customer.groups { names.audiences.add(:group(group)) }
  }

  for product in products {
    names.scopes.add(:product(product.code))
    if product.category is some(category) { names.scopes.add(:category(category)) }
  }

  for combination in combinations { names.kinds.extend(combination.kinds) }
  names
}

pub spec fn Names.knows(self, deal: Deal) -> Bool {
  (deal.audience is :everyone or @audiences.has(deal.audience))
    and (deal.scope is :everything or @scopes.has(deal.scope))
    and not (deal.audience is :group(group) and read_alike(group, every_customer))
    and not (deal.scope is :category(category) and read_alike(category, every_product))
}

pub fn Names.kind(self, row: Row) -> Text {
  kind = row.text("kind")
  if not @kinds.has(kind) {
    fail row.refusal(
      "kind",
      "isn't in combinations.csv. If it combines with nothing, give it a row of its own there",
    )
  }

  kind
}

pub fn Names.check_kinds_are_used(self, deals: [Deal]) {
  unused = @kinds.filter(kind => kind != contract_kind and not deals.any(deal => deal.kind == kind))
  problems =
    unused.map(kind => "combinations.csv: nothing in discounts.csv has the kind \"{kind}\"")
  if not problems.is_empty() { fail BadSheet { problems } }
}

pub fn Names.audience(self, row: Row) -> Audience {
  column = row.required_choice(["customer", "group"])
  name = row.text(column)
  if column == "group" {
    if name == every_customer { return :everyone }
    spellings.check_against(column, name, every_customer)
  }

  audience: Audience = if column == "group" { :group(name) } else { :customer(name) }
  if not @audiences.has(audience) { fail row.refusal(column, "isn't in customers.csv") }
  audience
}

pub fn Names.scope(self, row: Row) -> Scope {
  column = row.required_choice(["product", "category"])
  name = row.text(column)
  if column == "category" {
    if name == every_product { return :everything }
    spellings.check_against(column, name, every_product)
  }

  scope: Scope = if column == "category" { :category(name) } else { :product(name) }
  if not @scopes.has(scope) { fail row.refusal(column, "isn't in catalog.csv") }
  scope
}
