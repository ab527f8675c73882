// The copy of a book that the representative keeps. It has the customer's rows, and adds the cost,
// the margin and the reason for each price.

import markup
import ./books { Book }
import ./ladders { Period, Step }
import ./margins { Margin }
import ./money { Price }
import ./pages { amount_text }
import ./pricing { Terms }
import ./reasons { Citation }
import ./wholesaler { Account }

const introduction: Html =
  "<strong>Confidential: this copy shows costs. Don't leave it with the customer.</strong>"

const headings: Html = "<th class='number'>Cost</th><th class='number'>Margin</th><th class='number'>Of price</th><th>Reason</th>"

pub fn page(book: Book, account: Account, costs: Map<Text, Price>) -> Html {
  products = book.entries.map(entry => {
    terms = account.terms(entry.product)
    cost = margins.cost_of(entry, costs)
    pages.product_rows(entry, (period, step) => {
      "{margin_cells(Margin.new(step.value, cost))}<td>{reason_lines(terms, period, step)}</td>"
    })
  })

  pages.page("Representative's copy", book, introduction, headings, products)
}

fn margin_cells(margin: Margin) -> Html {
  warning: Html = if margin.amount < 0 { " <strong>below cost</strong>" } else { "" }
  "<td class='number'>{amount_text(margin.cost)}</td><td class='number'>{amount_text(margin.amount)}{warning}</td><td class='number'>{margin.percent}%</td>"
}

// A line only names its dates or its quantities if they're less than the whole step's.
fn reason_lines(terms: Terms, period: Period, step: Step) -> List<Html> {
  var lines = List<Html>()
  for part in reasons.find(terms, period.span, step.span) {
    for reason in part.value {
      var limits = List<Text>()
      if part.span != period.span { limits.push(pages.days_text(part.span)) }
      if reason.span != step.span { limits.push("cases {pages.cases_text(reason.span)}") }

      label: Html = if limits.is_empty() { "" } else { "<i>{limits.join(", ")}:</i> " }
      lines.push("<div>{label}{working(terms.list_price, reason.value)}</div>")
    }
  }

  lines
}

// Shows the price after each offer, so that it can be checked by hand.
fn working(list_price: Price, used: [Citation]) -> Text {
  var text = "List {amount_text(list_price)}", price = list_price
  for offer in used {
    price = offer.effect.applied_to(price)
    effect: Text = match offer.effect {
      :fixed_price(_) => ""
      :percent_off(percent) => ", {percent.text().without_trailing_zeros()}% off"
      :amount_off(amount) => ", {amount_text(amount)} off"
    }

    text.add(" → {amount_text(price)} ({offer.kind} {offer.id}{effect})")
  }

  text
}
