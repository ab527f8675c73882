import ./samples { combination, offer, span, timeline }

fn cells(price: Price, cost: Price, revisions: [(Int, Price)] = []) -> Text {
  margin_cells(margins.during(span(0, 9), price, timeline(cost, revisions)))
    .text()
    .replace("<td class='number'>", "")
    .replace("</td>", "|")
}

test "a margin is the price less the cost, and its share of the price" {
  expect cells(18.00, 14.00) == "14.00|4.00|22.2%|"
  expect cells(18.00, 18.00) == "18.00|0.00|0.0%|"
  expect cells(18.00, 0) == "0.00|18.00|100.0%|"
  expect cells(38.70, 41.00) == "41.00|-2.30 <strong>below cost</strong>|-5.9%|"
  expect cells(0.01, 999_999_999_999.99).contains("|-999,999,999,999.98 <strong>")
}

test "each stretch of days with the same cost gets a line, and only a loss is marked" {
  expect cells(18.00, 14.00, [(5, 18.01), (6, 14.00), (8, 14.00)]).split('|').list() == [
    "<div><i>1 Jan 1970 – 5 Jan 1970:</i> 14.00</div><div><i>6 Jan 1970:</i> 18.01</div><div><i>7 Jan 1970 – 10 Jan 1970:</i> 14.00</div>",
    "<div>4.00</div><div>-0.01 <strong>below cost</strong></div><div>4.00</div>",
    "<div>22.2%</div><div>-0.1%</div><div>22.2%</div>",
    "",
  ]
}

test "a row with one cost has no lines, whatever the cost is on other days" {
  expect cells(18.00, 19.00, [(0, 14.00), (5, 14.00), (10, 19.00)]) == "14.00|4.00|22.2%|"
}

test "the working shows each offer and the price after it" {
  used = [
    offer("contract1", :fixed_price(18.00)),
    offer("volume1", :percent_off(2.5)),
    offer("promotion1", :amount_off(1.00)),
  ].map(each => reasons.cite(each))
  expect working(20.00, [], 0.01) == "List 20.00"
  expect working(20.00, used, 0.01)
    == "List 20.00 → 18.00 (contract contract1) → 17.55 (volume volume1, 2.5% off) → 16.55 (promotion promotion1, 1.00 off)"
}

test "the working only ends with rounding if that lowers the price" {
  used = [reasons.cite(offer("volume", :percent_off(5)))]
  expect working(20.00, used, 0.05) == "List 20.00 → 19.00 (volume volume, 5% off)"
  expect working(20.00, used, 2.00)
    == "List 20.00 → 19.00 (volume volume, 5% off) → 18.00 (rounded down)"
  expect working(1234.56, [], 1.00) == "List 1,234.56 → 1,234.00 (rounded down)"
}

test "a reason for part of a step says which part" {
  terms = Terms {
    list_price: Timeline(20.00),
    offers: [
      offer("promotion", :amount_off(2.00), 10, span(5, 9)),
      offer("volume", :percent_off(10)),
    ],
    combinations: [combination("volume")],
  }

  expect reason_lines(terms, span(0, 9), span(1, 19)).map(line => Text(line.text())) == [
    "<div><i>1 Jan 1970 – 5 Jan 1970:</i> List 20.00 → 18.00 (volume volume, 10% off)</div>",
    "<div><i>6 Jan 1970 – 10 Jan 1970, cases 1–9:</i> List 20.00 → 18.00 (volume volume, 10% off)</div>",
    "<div><i>6 Jan 1970 – 10 Jan 1970, cases 10–19:</i> List 20.00 → 18.00 (promotion promotion, 2.00 off)</div>",
  ]
}

test "a reason is given again if its list price really changes" {
  terms = Terms {
    list_price: timeline(20.00, [(3, 20.00), (5, 21.00)]),
    offers: [offer("contract", :fixed_price(18.00))],
    combinations: [],
  }

  expect reason_lines(terms, span(0, 9), span(1, 19)).map(line => Text(line.text())) == [
    "<div><i>1 Jan 1970 – 5 Jan 1970:</i> List 20.00 → 18.00 (contract contract)</div>",
    "<div><i>6 Jan 1970 – 10 Jan 1970:</i> List 21.00 → 18.00 (contract contract)</div>",
  ]
  expect reason_lines(terms, span(5, 9), span(1, 19)).map(line => Text(line.text()))
    == ["<div>List 21.00 → 18.00 (contract contract)</div>"]
}

test "a reason names an offer even if rounding would have reached the price without it" {
  terms = Terms {
    list_price: Timeline(20.90),
    offers: [offer("volume1", :amount_off(0.40), 10), offer("volume2", :amount_off(0.90), 15)],
    combinations: [],
    round_to: 1.00,
  }

  expect reason_lines(terms, span(0, 9), span(1, 19)).map(line => Text(line.text())) == [
    "<div><i>cases 1–9:</i> List 20.90 → 20.00 (rounded down)</div>",
    "<div><i>cases 10–14:</i> List 20.90 → 20.50 (volume volume1, 0.40 off) → 20.00 (rounded down)</div>",
    "<div><i>cases 15–19:</i> List 20.90 → 20.00 (volume volume2, 0.90 off)</div>",
  ]
}
