import ./samples { combination, offer, span }
import ./timelines { Timeline }

// The reasons for 1 to 20 cases on days 1 to 30, of a product that lists at 20.00.
fn reasons_for(available: List<Offer>, rule: Str = "") -> List<Text> {
  terms = Terms {
    list_price: Timeline(20.00),
    offers: available,
    combinations: [combination(rule)],
  }

  find(terms, span(1, 30), span(1, 20)).flat_map(period => period.value.reasons.map(reason => {
    ids = reason.value.map(used => used.id).join(" ")
    "days {period.span.first}-{period.span.last}, cases {reason.span.first}-{reason.span.last}: {ids}"
  }))
}

test "offers that lose don't split a reason" {
  available = [
    offer("volume", :percent_off(5), 10),
    offer("promotion", :amount_off(1.00), 1, span(10, 19)),
    offer("contract", :fixed_price(17.00)),
  ]

  expect reasons_for(available) == ["days 1-30, cases 1-20: contract"]
}

test "one price can have a reason for each part of its dates" {
  available = [
    offer("promotion1", :amount_off(2.00), 1, span(0, 9)),
    offer("promotion2", :percent_off(10), 1, span(10, 99)),
  ]

  expect reasons_for(available)
    == ["days 1-9, cases 1-20: promotion1", "days 10-30, cases 1-20: promotion2"]
}

test "one price can have a reason for each part of its quantities" {
  available = [
    offer("volume", :percent_off(15), 10),
    offer("contract", :fixed_price(18.00)),
    offer("promotion", :amount_off(1.00)),
  ]

  expect reasons_for(available, "contract promotion")
    == ["days 1-30, cases 1-9: contract promotion", "days 1-30, cases 10-20: volume"]
}

test "lines of one contract that only differ in their dates or minimum are one reason" {
  available = [
    offer("contract", :fixed_price(18.00), 10),
    offer("contract", :fixed_price(18.00), 1, span(0, 9)),
    offer("contract", :fixed_price(18.00), 1, span(10, 99)),
  ]

  expect reasons_for(available) == ["days 1-30, cases 1-20: contract"]
}
