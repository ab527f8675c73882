// Reads changes.csv, and applies it to the catalog's figures.

import ../changes { Adjustment, Change, Changes, Figure }
import ../sheets { BadRow, Layout, Row }
import ../timelines { Timeline }
import ../wholesaler { Product, Scope }
import ./catalog_file { have_own_costs }
import ./names { Names }

pub const layout = Layout {
  file: "changes.csv",
  required: ["from"],
  optional: ["product", "category", "list_price", "list_percent", "cost", "cost_percent"],
}

pub fn read_changes(
  text: Str,
  names: Names,
  edit products: List<Product>,
  edit costs: Map<Text, Timeline>,
) {
  proved require products.all_distinct(product => product.code)

  claim if succeeds and have_own_costs(old products, old costs) { have_own_costs(products, costs) }

  // The file is only accepted if its changes were applied, and none of them was out of range.
  claim if succeeds {
    any changes.apply returned refused { refused.is_empty() }
  }

  claim before changes.apply(for_list, for_cost, _, _) {
    for_list.figure is :list_price and for_cost.figure is :cost
  }

  var list_changes = Changes(:list_price), cost_changes = Changes(:cost)
  var mistakes =
    layout.find_mistakes(text, row => add_changes(row, names, edit list_changes, edit cost_changes))

  // Whether a row takes a figure out of range is only known once all of them are read.
  out_of_range = changes.apply(list_changes, cost_changes, edit products, edit costs)
  for line, message in out_of_range {
    invariant every done, _ in out_of_range { _rest.has(done) or mistakes.has(done) }

    mistakes[line] = message
  }

  prove out_of_range.keys().first() is not some(line) or mistakes.has(line)
  layout.refuse_any(mistakes)
}

fn add_changes(row: Row, names: Names, edit list_changes: Changes, edit cost_changes: Changes) {
  scope = names.scope(row)
  day = row.day("from") else fail BadRow { message: "from is blank" }
  list_price = adjustment_of(row, :list_price)
  cost = adjustment_of(row, :cost)
  if list_price is none and cost is none {
    fail BadRow { message: "fill in list_price or list_percent or cost or cost_percent" }
  }

  if list_price is not none { check_is_first(list_changes, scope, day) }
  if cost is not none { check_is_first(cost_changes, scope, day) }

  line = row.line
  if list_price is some(adjustment) { list_changes.add(scope, day, Change { line, adjustment }) }
  if cost is some(adjustment) { cost_changes.add(scope, day, Change { line, adjustment }) }
}

fn adjustment_of(row: Row, figure: Figure) -> Adjustment? {
  column = try row.choice([figure.amount_column, figure.percent_column])
  if column == figure.percent_column { return :percent(row.rise(column)) }
  match figure {
    :list_price => :amount(row.positive_amount(column))
    :cost => :amount(row.amount(column))
  }
}

fn check_is_first(earlier: Changes, scope: Scope, day: Int) {
  if earlier.get(scope, day) is some(change) {
    fail BadRow {
      message: "line {change.line} already changes this {earlier.figure.title} on that date",
    }
  }
}
