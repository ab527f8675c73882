// Turns the wholesaler's CSV files into a Wholesaler. Every name that a deal uses has to be
// found in another file, since a misspelled one would silently cost a customer their discount.

import time
import unicode
import ./changes { Adjustment, Change, Changes }
import ./money { Increment }
import ./offers { Effect }
import ./pricing { Combination }
import ./sheets { BadRow, BadSheet, Layout, Row }
import ./spans { Span }
import ./spellings { Spellings, read_alike }
import ./timelines { Timeline }
import ./wholesaler { Audience, Customer, Deal, Deals, Minimum, Product, Scope, Wholesaler }

const deal_columns: List<Text> = [
  "customer", "group", "product", "category", "price", "percent_off", "amount_off", "min_cases",
  "min_units", "from", "to",
]

const catalog_layout = Layout {
  file: "catalog.csv",
  required: ["product", "name", "case_size", "cost", "list_price"],
  optional: ["category"],
}

const customers_layout = Layout {
  file: "customers.csv",
  required: ["customer", "name"],
  optional: ["groups", "round_to"],
}

const contracts_layout = Layout { file: "contracts.csv", required: ["id"], optional: deal_columns }

const discounts_layout = Layout {
  file: "discounts.csv",
  required: ["id", "kind"],
  optional: deal_columns,
}

const combinations_layout = Layout { file: "combinations.csv", required: ["kinds"], optional: [] }

const changes_layout = Layout {
  file: "changes.csv",
  required: ["from"],
  optional: ["product", "category", "list_price", "list_percent", "cost", "cost_percent"],
}

const contract_kind = "contract"

const max_id_size = 200

// A deal for everyone or everything has to say so, so that a cell left blank can't widen it.
pub const every_customer = "everyone"
const every_product = "everything"

// A deal with no dates runs for the whole calendar.
const earliest_day = time.Date { year: 0, month: 1, day: 1 }.day_number()
const latest_day = time.Date { year: 9999, month: 12, day: 31 }.day_number()

// `contents` gives the text of the file with that name, and `is_there` is asked first if the file
// is optional. Stops at the first file that has problems, since they would cause false ones in
// those that refer to it.
pub fn read<E>(is_there: fn(Str) -> Bool fails E, contents: fn(Str) -> Text fails E) -> Wholesaler {
  claim if succeeds { have_own_costs(result.products, result.costs) }
  claim if succeeds {
    have_own_files(result.customers) and have_short_ids(result.customers)
  }

  claim if succeeds {
    every combination in result.combinations { combination.kinds.all_distinct(kind => kind) }
  }

  claim if succeeds {
    every deal in result.deals.all {
      reaches_whole_group(deal, result.customers) and reaches_whole_category(deal, result.products)
    }
  }

  claim if succeeds {
    every deal in result.deals.all { combines_as_it_reads(deal, result.combinations) }
  }

  var (products, costs) = read_catalog(contents(catalog_layout.file))
  customers = read_customers(contents(customers_layout.file))
  (combinations, all_kinds) = read_combinations(contents(combinations_layout.file))
  names = Names.new(products, customers, combinations)

  deals = read_contracts(contents(contracts_layout.file), names)
    + read_discounts(contents(discounts_layout.file), names, all_kinds)
  names.check_kinds_are_used(deals)
  if is_there(changes_layout.file) {
    read_changes(contents(changes_layout.file), names, edit products, edit costs)
  }

  Wholesaler { products, costs, customers, deals: Deals(deals), combinations }
}

// Each product has a cost, and no other product has its code.
spec fn have_own_costs(products: [Product], costs: Map<Text, Timeline>) -> Bool {
  products.all_distinct(product => product.code)
    and every product in products { costs.has(product.code) }
}

// No two ids are the same, even on a disk that ignores case.
spec fn have_own_files(customers: [Customer]) -> Bool {
  every later, customer in customers {
    every at in 0..later { customers[at].id.lower_ascii() != customer.id.lower_ascii() }
  }
}

spec fn have_short_ids(customers: [Customer]) -> Bool {
  every customer in customers { customer.id.size <= 200 }
}

// No customer who seems to be in the deal's group misses out on it. All of them are in `everyone`.
spec fn reaches_whole_group(deal: Deal, customers: [Customer]) -> Bool {
  :group(named) = deal.audience else return true
  every customer in customers {
    seems_in = read_alike(named, "everyone")
      or any group in customer.groups { read_alike(group, named) }
    if seems_in { wholesaler.is_meant_for(deal, customer) }
  }
}

// Nor does a product that seems to be in its category.
spec fn reaches_whole_category(deal: Deal, products: [Product]) -> Bool {
  :category(named) = deal.scope else return true
  every product in products {
    seems_in = read_alike(named, "everything")
      or (product.category is some(category) and read_alike(category, named))
    if seems_in { wholesaler.is_about(deal, product) }
  }
}

// No deal is left out of a combination that seems to have its kind, or only seems to be a contract.
spec fn combines_as_it_reads(deal: Deal, combinations: [Combination]) -> Bool {
  (deal.kind == "contract" or not read_alike(deal.kind, "contract"))
    and every combination in combinations {
      every kind in combination.kinds { kind == deal.kind or not read_alike(kind, deal.kind) }
    }
}

spec fn has_kinds(all_kinds: Spellings, combinations: [Combination]) -> Bool {
  all_kinds.has(contract_kind) and every combination in combinations {
    every kind in combination.kinds { all_kinds.has(kind) }
  }
}

spec fn groups_have_one_spelling(customers: [Customer]) -> Bool {
  every customer in customers {
    every other in customers {
      every a in customer.groups {
        every b in other.groups { a == b or not read_alike(a, b) }
      }
    }
  }
}

spec fn categories_have_one_spelling(products: [Product]) -> Bool {
  every product in products {
    every other in products {
      if product.category is some(a) and other.category is some(b) {
        a == b or not read_alike(a, b)
      }
    }
  }
}

fn read_catalog(text: Str) -> (List<Product>, Map<Text, Timeline>) {
  claim if succeeds { have_own_costs(result.0, result.1) }
  claim if succeeds { categories_have_one_spelling(result.0) }

  var products = List<Product>()
  var costs = Map<Text, Timeline>()
  var categories = Spellings.new("category", every_product)
  catalog_layout.each_row(text, row => {
    invariant every product in products {
      if product.category is some(category) { categories.has(category) }
    }

    product = Product {
      code: row.text("product"),
      name: row.text("name"),
      category: row.get("category"),
      case_size: row.count("case_size"),
      list_price: Timeline(row.positive_amount("list_price")),
    }

    if costs.has(product.code) { fail row.refusal("product", "is listed twice") }
    if product.category == every_product {
      fail row.refusal("category", "is reserved for deals on the whole catalog")
    }

    if product.category is some(category) { categories.add(category) }
    costs[product.code] = Timeline(row.amount("cost"))
    products.push(product)
  })

  (products, costs)
}

// An id names the customer's files, and some disks ignore case, where two ids that only differ in
// it would share a book.
fn read_customers(text: Str) -> List<Customer> {
  claim if succeeds { have_own_files(result) and have_short_ids(result) }
  claim if succeeds { groups_have_one_spelling(result) }

  var customers = List<Customer>()
  var file_names = Set<Text>()
  var all_groups = Spellings.new("group", every_customer)
  customers_layout.each_row(text, row => {
    invariant every customer in customers { file_names.has(customer.id.lower_ascii()) }
    invariant every customer in customers {
      every group in customer.groups { all_groups.has(group) }
    }

    id = row.text("customer")
    if not id.bytes.all(byte => byte.is_letter() or byte.is_digit() or byte is '-' | '_') {
      fail row.refusal("customer", "may only have the letters A to Z, digits, - and _")
    }

    if id.size > max_id_size {
      fail row.refusal("customer", "may have at most {max_id_size} characters")
    }

    if file_names.has(id.lower_ascii()) {
      fail row.refusal("customer", "is listed twice, ignoring case")
    }

    file_names.add(id.lower_ascii())
    listed = (row.get("groups") else "").split(';').map(group => Text(unicode.trim(group)))
    groups = listed.filter(group => group != "")
    for at, group in groups {
      invariant every seen in groups[..at] { all_groups.has(seen) }
      invariant every customer in customers {
        every seen in customer.groups { all_groups.has(seen) }
      }

      all_groups.add(group)
    }

    customers.push(Customer { id, name: row.text("name"), groups, round_to: round_to_of(row) })
  })

  customers
}

fn round_to_of(row: Row) -> Increment {
  if row.get("round_to") is none { 0.01 } else { row.positive_amount("round_to") }
}

fn read_combinations(text: Str) -> (List<Combination>, Spellings) {
  claim if succeeds {
    every combination in result.0 { combination.kinds.all_distinct(kind => kind) }
  }

  claim if succeeds { has_kinds(result.1, result.0) }

  var combinations = List<Combination>(), all_kinds = Spellings.new("kind", contract_kind)
  combinations_layout.each_row(text, row => {
    invariant has_kinds(all_kinds, combinations)

    kinds = row.text("kinds").split('+').map(kind => Text(unicode.trim(kind)))
    if kinds.has("") {
      fail row.refusal("kinds", "needs a kind on each side of a +")
    }

    if Set.of(kinds).size < kinds.size { fail row.refusal("kinds", "has the same kind twice") }
    for at, kind in kinds {
      invariant has_kinds(all_kinds, combinations)
      invariant every seen in kinds[..at] { all_kinds.has(seen) }

      all_kinds.add(kind)
    }

    combinations.push(Combination { kinds })
  })

  (combinations, all_kinds)
}

fn read_contracts(text: Str, names: Names) -> List<Deal> {
  claim if succeeds {
    every deal in result { names.knows(deal) and deal.kind == contract_kind }
  }

  var deals = List<Deal>()
  contracts_layout.each_row(text, row => deals.push(names.deal(row, contract_kind)))

  deals
}

fn read_discounts(text: Str, names: Names, take all_kinds: Spellings) -> List<Deal> {
  claim if succeeds {
    every deal in result { names.knows(deal) and names.kinds.has(deal.kind) }
  }

  var deals = List<Deal>()
  discounts_layout.each_row(text, row => {
    invariant every deal in deals { names.knows(deal) and names.kinds.has(deal.kind) }

    // This comes first, so that a second spelling isn't advised to get a row of its own.
    all_kinds.add(row.text("kind"))
    deals.push(names.deal(row, names.kind(row)))
  })

  deals
}

// Whether a row takes a figure out of range is only known once all of them are read. So the
// mistakes are kept by line, to list both sorts in the file's order.
fn read_changes(
  text: Str,
  names: Names,
  edit products: List<Product>,
  edit costs: Map<Text, Timeline>,
) {
  proved require products.all_distinct(product => product.code)

  claim if succeeds and have_own_costs(old products, old costs) { have_own_costs(products, costs) }

  // The file is only accepted if its changes were applied, and none of them was out of range.
  claim if succeeds {
    any changes.apply returned refused { refused.is_empty() }
  }

  claim before changes.apply(for_list, for_cost, _, _) {
    for_list.figure is :list_price and for_cost.figure is :cost
  }

  var list_changes = Changes(:list_price), cost_changes = Changes(:cost)
  var mistakes = Map<Int, Text>(), other_problems = List<Text>()
  changes_layout.each_row(text, row => {
    add_changes(row, names, edit list_changes, edit cost_changes) catch bad {
      mistakes[row.line] = bad.message
    }
  }) catch bad {
    other_problems = bad.problems
  }

  out_of_range = changes.apply(list_changes, cost_changes, edit products, edit costs)
  for line, message in out_of_range {
    invariant every done, _ in out_of_range { _rest.has(done) or mistakes.has(done) }

    mistakes[line] = message
  }

  prove out_of_range.keys().first() is not some(line) or mistakes.has(line)
  problems = mistakes.keys().sorted().map(line => changes_layout.problem(line, mistakes[line]))
    + other_problems
  if not problems.is_empty() { fail BadSheet { problems } }
}

fn add_changes(row: Row, names: Names, edit list_changes: Changes, edit cost_changes: Changes) {
  scope = names.scope(row)
  day = row.day("from") else fail BadRow { message: "from is blank" }
  list_price = adjustment_of(row, "list_price", "list_percent")
  cost = adjustment_of(row, "cost", "cost_percent")
  if list_price is none and cost is none {
    fail BadRow { message: "fill in list_price or list_percent or cost or cost_percent" }
  }

  if list_price is not none { check_is_first(list_changes, scope, day) }
  if cost is not none { check_is_first(cost_changes, scope, day) }

  line = row.line
  if list_price is some(adjustment) { list_changes.add(scope, day, Change { line, adjustment }) }
  if cost is some(adjustment) { cost_changes.add(scope, day, Change { line, adjustment }) }
}

fn adjustment_of(row: Row, amount_column: Str, percent_column: Str) -> Adjustment? {
  column = try row.choice([amount_column, percent_column])
  match column {
    "list_price" => :amount(row.positive_amount(column))
    "cost" => :amount(row.amount(column))
    else => :percent(row.rise(column))
  }
}

fn check_is_first(earlier: Changes, scope: Scope, day: Int) {
  if earlier.get(scope, day) is some(change) {
    fail BadRow {
      message: "line {change.line} already changes this {earlier.figure.title} on that date",
    }
  }
}

// What a deal or a change may refer to.
type Names { audiences: Set<Audience>, scopes: Set<Scope>, kinds: Set<Text> }

fn Names.new(products: [Product], customers: [Customer], combinations: [Combination]) -> Names {
  claim every group: Text {
    if result.audiences.has(:group(group)) {
      any customer in customers { customer.groups.has(group) }
    }
  }

  claim every category: Text {
    if result.scopes.has(:category(category)) {
      any product in products { product.category == category }
    }
  }

  claim every kind: Text {
    if result.kinds.has(kind) {
      any combination in combinations { combination.kinds.has(kind) }
    }
  }

  var names = Names { audiences: Set(), scopes: Set(), kinds: Set() }
  for customer in customers {
    names.audiences.add(:customer(customer.id))
    for group in customer.groups { names.audiences.add(:group(group)) }
  }

  for product in products {
    names.scopes.add(:product(product.code))
    if product.category is some(category) { names.scopes.add(:category(category)) }
  }

  for combination in combinations { names.kinds.extend(combination.kinds) }
  names
}

spec fn Names.knows(self, deal: Deal) -> Bool {
  (deal.audience is :everyone or @audiences.has(deal.audience))
    and (deal.scope is :everything or @scopes.has(deal.scope))
    and not (deal.audience is :group(group) and read_alike(group, every_customer))
    and not (deal.scope is :category(category) and read_alike(category, every_product))
}

fn Names.deal(self, row: Row, kind: Str) -> Deal {
  claim if succeeds { @knows(result) and result.kind == kind }

  Deal {
    id: row.text("id"),
    kind,
    audience: @audience(row),
    scope: @scope(row),
    days: days_of(row),
    minimum: minimum_of(row),
    effect: effect_of(row),
  }
}

fn Names.kind(self, row: Row) -> Text {
  kind = row.text("kind")
  if not @kinds.has(kind) {
    fail row.refusal(
      "kind",
      "isn't in combinations.csv. If it combines with nothing, give it a row of its own there",
    )
  }

  kind
}

fn Names.check_kinds_are_used(self, deals: [Deal]) {
  unused = @kinds.filter(kind => kind != contract_kind and not deals.any(deal => deal.kind == kind))
  problems =
    unused.map(kind => "combinations.csv: nothing in discounts.csv has the kind \"{kind}\"")
  if not problems.is_empty() { fail BadSheet { problems } }
}

fn Names.audience(self, row: Row) -> Audience {
  column = row.required_choice(["customer", "group"])
  name = row.text(column)
  if column == "group" {
    if name == every_customer { return :everyone }
    spellings.check_against(column, name, every_customer)
  }

  audience: Audience = if column == "group" { :group(name) } else { :customer(name) }
  if not @audiences.has(audience) { fail row.refusal(column, "isn't in customers.csv") }
  audience
}

fn Names.scope(self, row: Row) -> Scope {
  column = row.required_choice(["product", "category"])
  name = row.text(column)
  if column == "category" {
    if name == every_product { return :everything }
    spellings.check_against(column, name, every_product)
  }

  scope: Scope = if column == "category" { :category(name) } else { :product(name) }
  if not @scopes.has(scope) { fail row.refusal(column, "isn't in catalog.csv") }
  scope
}

fn days_of(row: Row) -> Span {
  first = row.day("from") else earliest_day
  last = row.day("to") else latest_day
  if first > last { fail BadRow { message: "it ends before it starts" } }
  Span { first, last }
}

fn minimum_of(row: Row) -> Minimum {
  column = row.choice(["min_cases", "min_units"]) else return :cases(1)
  if column == "min_cases" { :cases(row.count(column)) } else { :units(row.count(column)) }
}

fn effect_of(row: Row) -> Effect {
  column = row.required_choice(["price", "percent_off", "amount_off"])
  match column {
    "price" => :fixed_price(row.positive_amount(column))
    "percent_off" => :percent_off(row.percent(column))
    else => :amount_off(row.positive_amount(column))
  }
}
