import ./offers { Offer }
import ./samples { combination, offer, span, timeline }

fn written(steps: [Step]) -> Text {
  steps.map(step => "{step.span.first}+ {step.value}").join(", ")
}

// The ladder for days 1 to 30, of a product that lists at 20.00 until it's revised.
fn ladder_of(
  available: List<Offer>,
  rule: Str = "",
  revisions: [(Int, Price)] = [],
  round_to: Increment = 0.01,
) -> List<Text> {
  terms = Terms {
    list_price: timeline(20.00, revisions),
    offers: available,
    combinations: [combination(rule)],
    round_to,
  }

  ladder(terms, span(1, 30)).map(period => {
    "{period.span.first}-{period.span.last}: {written(period.value)}"
  })
}

test "a product with no offers has one price" { expect ladder_of([]) == ["1-30: 1+ 20.00"] }

test "a promotion gets a period of its own" {
  available = [
    offer("volume", :percent_off(10), 10),
    offer("promotion", :amount_off(1.00), 1, span(10, 19)),
  ]

  expect ladder_of(available, "volume promotion")
    == ["1-9: 1+ 20.00, 10+ 18.00", "10-19: 1+ 19.00, 10+ 17.00", "20-30: 1+ 20.00, 10+ 18.00"]
}

test "offers that a contract beats leave no step and no period" {
  available = [
    offer("contract", :fixed_price(17.00)),
    offer("volume1", :percent_off(10), 10),
    offer("volume2", :percent_off(20), 50),
    offer("promotion", :amount_off(1.00), 1, span(10, 19)),
  ]

  expect ladder_of(available) == ["1-30: 1+ 17.00, 50+ 16.00"]
}

test "offers that round to the same cent are one step" {
  available = [offer("volume1", :percent_off(5), 10), offer("volume2", :percent_off(5.01), 20)]
  expect ladder_of(available) == ["1-30: 1+ 20.00, 10+ 19.00"]
}

test "promotions with the same price are one period if no day is between them" {
  first = offer("promotion1", :amount_off(2.00), 1, span(0, 9))
  expect ladder_of([first, offer("promotion2", :percent_off(10), 1, span(10, 30))])
    == ["1-30: 1+ 18.00"]
  expect ladder_of([first, offer("promotion2", :percent_off(10), 1, span(11, 30))])
    == ["1-9: 1+ 18.00", "10-10: 1+ 20.00", "11-30: 1+ 18.00"]
}

test "offers at the edges of the book's dates" {
  expect ladder_of([offer("promotion", :amount_off(1.00), 1, each(span(0, 0), span(31, 40)))])
    == ["1-30: 1+ 20.00"]
  expect ladder_of([offer("promotion", :amount_off(1.00), 1, span(30, 40))])
    == ["1-29: 1+ 20.00", "30-30: 1+ 19.00"]
}

test "the largest minimum still gets a step" {
  expect ladder_of([offer("volume", :amount_off(1.00), no_limit)])
    == ["1-30: 1+ 20.00, {no_limit}+ 19.00"]
}

test "a deal applies to the list price of the day" {
  available = [offer("volume", :percent_off(10), 10)]
  expect ladder_of(available, revisions: [(0, 30.00), (30, 21.00), (31, 40.00)])
    == ["1-29: 1+ 30.00, 10+ 27.00", "30-30: 1+ 21.00, 10+ 18.90"]
}

test "a contract that holds its price through an increase leaves no new period" {
  available = [offer("contract", :fixed_price(18.00))]
  expect ladder_of(available, revisions: [(10, 21.00)]) == ["1-30: 1+ 18.00"]
  expect ladder_of(available, revisions: [(10, 21.00), (20, 17.00)])
    == ["1-19: 1+ 18.00", "20-30: 1+ 17.00"]
}

test "a price is rounded down once, after the last offer" {
  available = [offer("contract", :amount_off(0.55)), offer("promotion", :amount_off(0.55))]
  expect ladder_of(available, "contract promotion", round_to: 0.10) == ["1-30: 1+ 18.90"]
}

test "list prices and agreed prices are rounded down too" {
  available = [offer("contract", :fixed_price(17.99), 10)]
  expect ladder_of(available, round_to: 0.75) == ["1-30: 1+ 19.50, 10+ 17.25"]
}

test "prices that are rounded down to the same amount leave no step and no period" {
  available = [
    offer("contract", :fixed_price(18.99)),
    offer("volume1", :percent_off(10), 10),
    offer("volume2", :fixed_price(17.99), 50),
    offer("promotion", :fixed_price(18.50), 1, span(10, 19)),
  ]

  expect ladder_of(available, round_to: 1.00) == ["1-30: 1+ 18.00, 50+ 17.00"]
  expect ladder_of([], revisions: [(10, 20.99), (20, 21.00)], round_to: 1.00)
    == ["1-19: 1+ 20.00", "20-30: 1+ 21.00"]
}
