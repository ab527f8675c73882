import ./samples { ann, deal, product, span, timeline }

test "a percentage that's halfway is rounded away from zero" {
  expect Margin.new(20.00, 19.99).percent == 0.1
  expect Margin.new(20.00, 20.01).percent == -0.1
  expect Margin.new(20.01, 20.00).percent == 0.0
}

// Both products list at 20.00, and are 18.00 for 5 or more cases on the book's last day.
fn count_with(rice_cost: Price, salt_cost: Price, rice_revisions: [(Int, Price)] = []) -> Int {
  products = [product("RICE", 20.00), product("SALT", 20.00)]
  promotion = deal("P1", effect: :percent_off(10), minimum: :cases(5), days: span(30, 99))
  costs: Map<Text, Timeline> =
    Map.of_pairs([("SALT", Timeline(salt_cost)), ("RICE", timeline(rice_cost, rice_revisions))])
  count_products_below_cost(samples.book(ann, products, [promotion], span(1, 30)), costs)
}

test "a product counts once, however many of its prices are below cost" {
  expect count_with(18.00, 0) == 0
  expect count_with(each(18.01, 20.01), 18.00) == 1
  expect count_with(18.01, 25.00) == 2
}

test "a price is only compared with the cost of its own days" {
  expect count_with(19.00, 0, [(30, 18.00), (31, 25.00)]) == 0
  expect count_with(25.00, 0, [(1, 18.00)]) == 0
  expect count_with(18.00, 0, [(30, 18.01)]) == 1
  expect count_with(18.00, 0, [(12, 20.01), (13, 18.00)]) == 1
}
