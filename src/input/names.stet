// Looks up the names that a row refers to. Each has to be found in another file, since a misspelled
// one would silently cost a customer their discount.

import ../sheets { Row }
import ../wholesaler { Audience, Customer, Deal, Product, Scope, every_customer, every_product }
import ./spellings { Sort, read_alike }

// What a deal or a change may refer to.
pub type Names { audiences: Set<Audience>, scopes: Set<Scope> }

pub fn Names.new(products: [Product], customers: [Customer]) -> Names {
  claim every group: Text {
    if result.audiences.has(:group(group)) {
      any customer in customers { customer.groups.has(group) }
    }
  }

  claim every category: Text {
    if result.scopes.has(:category(category)) {
      any product in products { product.category == category }
    }
  }

  var names = Names { audiences: Set(), scopes: Set() }
  for customer in customers {
    names.audiences.add(:customer(customer.id))
    for group in customer.groups { names.audiences.add(:group(group)) }
  }

  for product in products {
    names.scopes.add(:product(product.code))
    if product.category is some(category) { names.scopes.add(:category(category)) }
  }

  names
}

pub spec fn Names.knows(self, deal: Deal) -> Bool {
  (deal.audience is :everyone or @audiences.has(deal.audience))
    and (deal.scope is :everything or @scopes.has(deal.scope))
    and not (deal.audience is :group(group) and read_alike(group, every_customer))
    and not (deal.scope is :category(category) and read_alike(category, every_product))
}

pub fn Names.audience(self, row: Row) -> Audience {
  column = row.required_choice(["customer", "group"])
  name = row.text(column)
  if column == "group" {
    if name == every_customer { return :everyone }
    Sort.group.guard_built_in(name)
  }

  audience: Audience = if column == "group" { :group(name) } else { :customer(name) }
  if not @audiences.has(audience) { fail row.refusal(column, "isn't in customers.csv") }
  audience
}

pub fn Names.scope(self, row: Row) -> Scope {
  column = row.required_choice(["product", "category"])
  name = row.text(column)
  if column == "category" {
    if name == every_product { return :everything }
    Sort.category.guard_built_in(name)
  }

  scope: Scope = if column == "category" { :category(name) } else { :product(name) }
  if not @scopes.has(scope) { fail row.refusal(column, "isn't in catalog.csv") }
  scope
}
