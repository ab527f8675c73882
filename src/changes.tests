import ./samples { product, span }

// The figure of beans, in cans, on days 1 to 30, and then the positions of the refused changes.
fn outcome_of(
  first: Price,
  rows: [(Scope, Int, Adjustment)],
  figure: Figure = :list_price,
) -> Text {
  var changes = Changes(figure)
  for line, (scope, day, adjustment) in rows {
    changes.add(scope, day, Change { line, adjustment })
  }

  outcome = changes.outcome(product("BEANS", first, "cans"), first)
  stretches = outcome.timeline.during(span(1, 30)).map(run => "{run.span.first}: {run.value}")
  (stretches + outcome.refused.map(change => "refused {change.line}")).join(", ")
}

test "changes take effect in date order, and each is rounded" {
  expect outcome_of(10.10, [(:everything, 20, :percent(-25)), (:everything, -9, :percent(5))])
    == "1: 10.60, 20: 7.95"
  expect outcome_of(10.00, [(:everything, 20, :percent(10)), (:product("BEANS"), 19, :amount(30))])
    == "1: 10.00, 19: 30.00, 20: 33.00"
}

test "of one day's changes, just the narrowest counts" {
  rows: List<(Scope, Int, Adjustment)> = [
    (:category("cans"), 5, :percent(10)),
    (:everything, 5, :percent(30)),
    (:product("BEANS"), 9, :percent(0)),
    (:category("cans"), 9, :amount(1.00)),
    (:everything, 9, :amount(2.00)),
    (:product("RICE"), 12, :amount(3.00)),
    (:category("BEANS"), 12, :amount(4.00)),
    (:everything, 12, :percent(100)),
  ]

  expect outcome_of(10.00, rows) == "1: 10.00, 5: 11.00, 12: 22.00"
  expect outcome_of(10.00, rows.reversed()) == "1: 10.00, 5: 11.00, 12: 22.00"
}

test "only a cost may fall to nothing" {
  rows: List<(Scope, Int, Adjustment)> = [
    (:everything, 5, :percent(-50)),
    (:everything, 6, :percent(100)),
  ]
  expect outcome_of(0.01, rows) == "1: 0.01, 6: 0.02, refused 0"
  expect outcome_of(0.01, rows, :cost) == "1: 0.01, 5: 0.00"
}

test "neither figure may reach a trillion, however late" {
  expect outcome_of(500_000_000_000, [(:everything, 99, :percent(100))], each(Figure.all))
    == "1: 500000000000.00, refused 0"
}

test "a change that doesn't count isn't refused" {
  expect outcome_of(0.01, [(:everything, 5, :percent(-50)), (:product("BEANS"), 5, :percent(0))])
    == "1: 0.01"
}
