// Looks up the names that a row refers to. Each has to be found in another file, since a misspelled
// one would silently cost a customer their discount.

import ../sheets { Row }
import ../wholesaler { Audience, Customer, Deal, Product, Scope, every_customer, every_product }
import ./spellings { Sort, read_alike }

// What a deal or a change may refer to.
pub type Names { customers: Roster, products: Roster }
  claim @customers.sort is :group and @products.sort is :category

// The ids in one file, and the labels that it gives them, which are its groups or its categories.
type Roster {
  file: Text,
  id_column: Text,
  sort: Sort,  // Its name is that of the column for a label.
  ids: Set<Text> = Set(),
  labels: Set<Text> = Set(),
}

type Choice = all | labeled(Text) | one(Text)

pub fn Names.new(products: [Product], customers: [Customer]) -> Names {
  claim result.are_from(products, customers)

  var buyers = Roster { file: "customers.csv", id_column: "customer", sort: :group }
  for customer in customers {
    buyers.ids.add(customer.id)
    buyers.labels.extend(customer.groups)
  }

  var goods = Roster { file: "catalog.csv", id_column: "product", sort: :category }
  for product in products {
    goods.ids.add(product.code)
    if product.category is some(category) { goods.labels.add(category) }
  }

  Names { customers: buyers, products: goods }
}

// Some customer has each of the groups, and some product each of the categories.
pub spec fn Names.are_from(self, products: [Product], customers: [Customer]) -> Bool {
  (every group in @customers.labels {
    any customer in customers { customer.groups.has(group) }
  })
    and every category in @products.labels {
      any product in products { product.category == category }
    }
}

pub spec fn Names.knows(self, deal: Deal) -> Bool {
  @knows_audience(deal.audience) and @knows_scope(deal.scope)
}

pub spec fn Names.knows_audience(self, audience: Audience) -> Bool {
  match audience {
    :everyone => true
    :group(group) => @customers.labels.has(group) and not read_alike(group, every_customer)
    :customer(id) => @customers.ids.has(id)
  }
}

pub spec fn Names.knows_scope(self, scope: Scope) -> Bool {
  match scope {
    :everything => true
    :category(name) => @products.labels.has(name) and not read_alike(name, every_product)
    :product(code) => @products.ids.has(code)
  }
}

pub fn Names.audience(self, row: Row) -> Audience {
  claim if succeeds { @knows_audience(result) }

  match take @customers.look_up(row) {
    :all => :everyone
    :labeled(group) => :group(group)
    :one(id) => :customer(id)
  }
}

pub fn Names.scope(self, row: Row) -> Scope {
  claim if succeeds { @knows_scope(result) }

  match take @products.look_up(row) {
    :all => :everything
    :labeled(category) => :category(category)
    :one(code) => :product(code)
  }
}

fn Roster.look_up(self, row: Row) -> Choice {
  claim if succeeds and result is :one(id) { @ids.has(id) }
  claim if succeeds and result is :labeled(label) {
    @labels.has(label) and not read_alike(label, @sort.built_in)
  }

  column = row.required_choice([@id_column, @sort.name])
  name = row.text(column)
  if column == @id_column {
    if @ids.has(name) { return :one(name) }
  } else {
    if name == @sort.built_in { return :all }
    @sort.guard_built_in(name)
    if @labels.has(name) { return :labeled(name) }
  }

  fail row.refusal(column, "isn't in {@file}")
}
