import ./samples { combination, offer }
import ./timelines { Timeline }

// The reason for the price of a product that lists at 20.00.
fn chosen(available: List<Offer>, rules: [Str]) -> Text {
  combinations = rules.map(kinds => combination(kinds))
  terms = Terms { list_price: Timeline(20.00), offers: available, combinations }
  first_choice(terms, 5, 1).map(used => used.id).join(" ")
}

test "an offer that only matches the list price isn't a reason" {
  expect chosen([offer("contract", :fixed_price(20.00))], ["contract"]) == ""
}

test "a single offer comes before a combination, and an earlier one before a later one" {
  available = [
    offer("volume", :amount_off(1.00)),
    offer("promotion", :amount_off(1.00)),
    offer("contract2", :fixed_price(18.00)),
    offer("contract1", :percent_off(10)),
  ]

  expect chosen(available, ["volume promotion"]) == "contract2"
}

test "an earlier combination comes before a later one" {
  available = ["volume", "promotion", "rebate"].map(id => offer(id, :amount_off(1.00)))
  expect chosen(available, ["rebate promotion", "volume promotion"]) == "rebate promotion"
  expect chosen(available, ["volume promotion", "rebate promotion"]) == "volume promotion"
}

test "the earlier offer is the reason if rounding erases a later one's lead" {
  volumes = [offer("volume1", :percent_off(5)), offer("volume2", :percent_off(5.05))]
  expect chosen(volumes + [offer("promotion", :percent_off(60))], ["volume promotion"])
    == "volume1 promotion"
  expect chosen(volumes + [offer("promotion", :percent_off(30))], ["volume promotion"])
    == "volume2 promotion"
}

test "an offer that a fixed price overrides isn't a reason" {
  available = [
    offer("volume", :percent_off(5)),
    offer("contract", :fixed_price(17.00)),
    offer("promotion", :percent_off(10)),
  ]

  expect chosen(available, ["volume contract promotion"]) == "contract promotion"
}

test "a combination's last kind is settled first" {
  // Either of the larger offers is needed, but not both.
  available = [
    offer("volume1", :amount_off(1.00)),
    offer("volume2", :amount_off(1.01)),
    offer("rebate1", :amount_off(1.00)),
    offer("rebate2", :amount_off(1.01)),
    offer("promotion", :percent_off(50)),
  ]

  expect chosen(available, ["volume rebate promotion"]) == "volume2 rebate1 promotion"
}
