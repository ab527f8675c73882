// The copy of a book that the representative keeps. It has the customer's rows, and adds the cost,
// the margin and the reason for each price.

import markup
import ./books { Book, Entry }
import ./margins { Margin }
import ./money { Increment, Price }
import ./pages { Row, Table, amount_text }
import ./pricing { Terms }
import ./reasons { Citation }
import ./spans { Run, Span }
import ./timelines { Timeline }
import ./wholesaler { Account }

const introduction: Html =
  "<strong>Confidential: this copy shows costs. Don't leave it with the customer.</strong>"

const headings: Html = "<th class='number'>Cost</th><th class='number'>Margin</th><th class='number'>Of price</th><th>Reason</th>"

pub fn page(book: Book, account: Account, costs: Map<Text, Timeline>) -> Html {
  claim pages.ends_with_table(result, table_of(book, account, costs))

  pages.page("Representative's copy", book, introduction, headings, table_of(book, account, costs))
}

pub fn table_of(book: Book, account: Account, costs: Map<Text, Timeline>) -> Table {
  claim result.size == book.entries.size
  claim every at, entry in book.entries {
    costs.get(entry.product.code) is some(cost)
      and result[at] == rows_of(entry, account.terms(entry.product), cost)
  }

  book.entries.map(
    entry => rows_of(entry, account.terms(entry.product), margins.cost_of(entry, costs))
  )
}

fn rows_of(entry: Entry, terms: Terms, cost: Timeline) -> List<Html> {
  // Each row is the customer's, followed by the margins at its price and the reasons for its step.
  claim result.size == pages.rows_of(entry).size
  claim every at, row in pages.rows_of(entry) {
    result[at].text().bytes
      == row.cells.text().bytes
        + margin_cells(margins.during(row.days, row.step.value, cost)).text().bytes
        + reason_cell(terms, row.days, row.step.span).text().bytes
  }

  pages.rows_of(entry).map(row => extended(row, terms, cost))
}

fn extended(row: Row, terms: Terms, cost: Timeline) -> Html {
  stretches = margins.during(row.days, row.step.value, cost)
  "{row.cells}{margin_cells(stretches)}{reason_cell(terms, row.days, row.step.span)}"
}

fn reason_cell(terms: Terms, days: Span, cases: Span) -> Html {
  "<td>{reason_lines(terms, days, cases)}</td>"
}

// With several costs, each cell has a line for each. These cells never wrap, so the lines stay
// level.
fn margin_cells(stretches: [Run<Margin>]) -> Html {
  if stretches is [only] {
    margin = only.value
    return "<td class='number'>{amount_text(margin.cost)}</td><td class='number'>{amount_text(margin.amount)}{loss_mark(margin)}</td><td class='number'>{margin.percent}%</td>"
  }

  var costs = List<Html>(), amounts = List<Html>(), percents = List<Html>()
  for stretch in stretches {
    margin = stretch.value
    costs.push("<div><i>{pages.days_text(stretch.span)}:</i> {amount_text(margin.cost)}</div>")
    amounts.push("<div>{amount_text(margin.amount)}{loss_mark(margin)}</div>")
    percents.push("<div>{margin.percent}%</div>")
  }

  "<td class='number'>{costs}</td><td class='number'>{amounts}</td><td class='number'>{percents}</td>"
}

fn loss_mark(margin: Margin) -> Html {
  if margin.amount < 0 { " <strong>below cost</strong>" } else { "" }
}

// A line only names its dates or its quantities if they're less than the whole step's.
fn reason_lines(terms: Terms, days: Span, cases: Span) -> List<Html> {
  var lines = List<Html>()
  for part in reasons.find(terms, days, cases) {
    for reason in part.value.reasons {
      var limits = List<Text>()
      if part.span != days { limits.push(pages.days_text(part.span)) }
      if reason.span != cases { limits.push("cases {pages.cases_text(reason.span)}") }

      label: Html = if limits.is_empty() { "" } else { "<i>{limits.join(", ")}:</i> " }
      text = working(part.value.list_price, reason.value, terms.round_to)
      lines.push("<div>{label}{text}</div>")
    }
  }

  lines
}

// Shows the price after each offer and after rounding, so that it can be checked by hand.
fn working(list_price: Price, used: [Citation], round_to: Increment) -> Text {
  var text = "List {amount_text(list_price)}", price = list_price
  for offer in used {
    price = offer.effect.applied_to(price)
    effect: Text = match offer.effect {
      :fixed_price(_) => ""
      :percent_off(percent) => ", {percent.text().without_trailing_zeros()}% off"
      :amount_off(amount) => ", {amount_text(amount)} off"
    }

    text.add(" → {amount_text(price)} ({offer.kind} {offer.id}{effect})")
  }

  rounded = money.round_down(price, round_to)
  if rounded < price { text.add(" → {amount_text(rounded)} (rounded down)") }
  text
}
