import ./samples { combination, offer, span }

// Quotes a product that lists at 20.00, as in "17.00 contract promotion".
fn quoted(available: List<Offer>, rules: [Str], day: Int = 5, cases: Int = 1) -> Text {
  combinations = rules.map(kinds => combination(kinds))
  quote = Terms { list_price: Timeline(20.00), offers: available, combinations }.quote(day, cases)
  (["{quote.price}"] + quote.used.map(used => used.id)).join(" ")
}

test "with no offers, the list price stands" { expect quoted([], []) == "20.00" }

test "an offer counts on its first and last days, and from its minimum" {
  available = [offer("promotion", :amount_off(1.00), 10, span(3, 7))]
  expect quoted(available, [], each(3, 7), each(10, 11)) == "19.00 promotion"
  expect quoted(available, [], each(2, 8), 10) == "20.00"
  expect quoted(available, [], 5, 9) == "20.00"
}

test "offers only combine where a rule says so" {
  available = [offer("contract", :fixed_price(18.00)), offer("promotion", :amount_off(1.00))]
  expect quoted(available, []) == "18.00 contract"
  expect quoted(available, ["contract volume", "volume promotion"]) == "18.00 contract"
  expect quoted(available, ["contract volume promotion"]) == "17.00 contract promotion"
}

test "a rule's order is the order in which discounts are taken" {
  available = [offer("volume", :percent_off(10)), offer("promotion", :amount_off(2.00))]
  expect quoted(available, ["volume promotion"]) == "16.00 volume promotion"
  expect quoted(available, ["promotion volume"]) == "16.20 promotion volume"
}

test "one offer of a kind is used, and it's the best one for the price so far" {
  available = [
    offer("contract", :fixed_price(10.00)),
    offer("promotion1", :percent_off(10)),
    offer("promotion2", :amount_off(1.50)),
  ]

  expect quoted(available[1..], ["contract promotion"]) == "18.00 promotion1"
  expect quoted(available, ["contract promotion"]) == "8.50 contract promotion2"
}

test "a contract doesn't hold a customer to a higher price" {
  expect quoted([offer("contract", :fixed_price(21.00))], []) == "20.00"
  available = [offer("contract", :fixed_price(18.00)), offer("promotion", :percent_off(25))]
  expect quoted(available, []) == "15.00 promotion"
}

test "a single offer wins a tie with a combination" {
  available = [
    offer("volume", :amount_off(1.00)),
    offer("promotion", :amount_off(1.00)),
    offer("contract", :fixed_price(18.00)),
  ]

  expect quoted(available, ["volume promotion"]) == "18.00 contract"
}
