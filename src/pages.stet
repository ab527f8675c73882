// What the two copies of a book have in common: a printable page with a row for each step.

import markup
import time
import zone
import ./books { Book, Entry }
import ./ladders { Period, Step, no_limit }
import ./money { Money }
import ./spans { Span }

const style: Html = embed "style.html"

pub fn amount_text(amount: Money) -> Text { amount.text().with_commas() }

pub fn day_text(day: Int) -> Text {
  zone.format("%-d %b %Y", time.Date.from_day_number(day).start_of_day())
}

pub fn days_text(days: Span) -> Text {
  if days.first == days.last { return day_text(days.first) }
  "{day_text(days.first)} – {day_text(days.last)}"
}

pub fn cases_text(cases: Span) -> Text {
  if cases.last == no_limit { return "{cases.first} or more" }
  if cases.first == cases.last { "{cases.first}" } else { "{cases.first}–{cases.last}" }
}

// `more_cells` gives the cells that follow a step's price.
pub fn product_rows(entry: Entry, more_cells: fn(Period, Step) -> Html) -> Html {
  product = entry.product
  row_count = entry.ladder.sum(period => period.value.size)
  var rows = List<Html>()
  for period in entry.ladder {
    for at, step in period.value {
      name: Html = if rows.is_empty() {
        "<th rowspan='{row_count}'>{product.name}<small>{product.code}, case of {product.case_size}</small></th>"
      } else {
        ""
      }

      dates: Html = if at == 0 {
        "<td rowspan='{period.value.size}'>{days_text(period.span)}</td>"
      } else {
        ""
      }

      cases: Html = "<td class='number'>{cases_text(step.span)}</td>"
      price: Html = "<td class='number'><b>{amount_text(step.value)}</b></td>"
      rows.push("<tr>{name}{dates}{cases}{price}{more_cells(period, step)}</tr>\n")
    }
  }

  "<tbody>\n{rows}</tbody>\n"
}

pub fn page(
  title: Str,
  book: Book,
  introduction: Html,
  more_headings: Html,
  products: [Html],
) -> Html {
  """
    <!doctype html>
    <html lang='en'>
    <meta charset='utf-8'>
    <meta name='viewport' content='width=device-width'>
    <title>{title} for {book.customer_name}</title>
    {style}<h1>{title} for {book.customer_name}</h1>
    <p>Prices for {days_text(book.days)}. {introduction}</p>
    <table>
    <thead><tr><th>Product</th><th>Dates</th><th class='number'>Cases</th><th class='number'>Price per case</th>{more_headings}</tr></thead>
    {products}</table>
    </html>

    """
}

expect amount_text(1234.50) == "1,234.50"
expect days_text(Span { first: 0, last: 0 }) == "1 Jan 1970"
expect days_text(Span { first: -1, last: 31 }) == "31 Dec 1969 – 1 Feb 1970"
expect cases_text(Span { first: 1, last: 1 }) == "1"
expect cases_text(Span { first: 1, last: 9 }) == "1–9"
expect cases_text(Span { first: 10, last: no_limit }) == "10 or more"
