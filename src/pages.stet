// What the two copies of a book have in common: a printable page with a row for each step.

import markup
import time
import zone
import ./books { Book, Entry }
import ./ladders { Step, no_limit }
import ./money { Money }
import ./spans { Span }

const style: Html = embed "style.html"

pub fn amount_text(amount: Money) -> Text {
  // Most amounts need no commas, and a book has too many of them to copy each one.
  if -1000 < amount < 1000 { amount.text() } else { amount.text().with_commas() }
}

pub fn day_text(day: Int) -> Text {
  zone.format("%-d %b %Y", time.Date.from_day_number(day).start_of_day())
}

pub fn days_text(days: Span) -> Text {
  if days.first == days.last { return day_text(days.first) }
  "{day_text(days.first)} – {day_text(days.last)}"
}

pub fn cases_text(cases: Span) -> Text {
  if cases.last == no_limit { return "{cases.first} or more" }
  if cases.first == cases.last { "{cases.first}" } else { "{cases.first}–{cases.last}" }
}

// A step, its days, and the cells that both copies have for it.
pub data Row { days: Span, step: Step, cells: Html }

pub fn rows_of(entry: Entry) -> List<Row> {
  // Each step has one row, in the ladder's order, which ends with its quantities and its price.
  claim result.map(row => (row.days, row.step))
    == entry.ladder.flat_map(period => period.value.map(step => (period.span, step)))
  claim every row in result {
    row.cells.text().bytes.ends_with(step_cells(row.step).text().bytes)
  }

  product = entry.product
  row_count = entry.ladder.sum(period => period.value.size)
  var rows = List<Row>()
  for period in entry.ladder {
    for at, step in period.value {
      name: Html = if rows.is_empty() {
        "<th rowspan='{row_count}'>{product.name}<small>{product.code}, case of {product.case_size}</small></th>"
      } else {
        ""
      }

      dates: Html = if at == 0 {
        "<td rowspan='{period.value.size}'>{days_text(period.span)}</td>"
      } else {
        ""
      }

      rows.push(Row { days: period.span, step, cells: "{name}{dates}{step_cells(step)}" })
    }
  }

  rows
}

pub fn step_cells(step: Step) -> Html {
  "<td class='number'>{cases_text(step.span)}</td><td class='number'><b>{amount_text(step.value)}</b></td>"
}

// For each product, the cells of each of its rows.
pub type Table = List<List<Html>>

// The page has just these rows after its headings, in this order.
pub spec fn ends_with_table(page: Html, table: Table) -> Bool {
  opaque
  page.text().bytes.ends_with(table.flat_map(rows => body_text(rows)) + "</table>\n</html>\n".bytes)
}

pub spec fn body_text(rows: [Html]) -> [u8] {
  "<tbody>\n".bytes + rows.flat_map(cells => line_text(cells)) + "</tbody>\n".bytes
}

pub spec fn line_text(cells: Html) -> [u8] { "<tr>".bytes + cells.text().bytes + "</tr>\n".bytes }

fn body(rows: [Html]) -> Html {
  claim result.text().bytes == body_text(rows)

  lines: List<Html> = rows.map(cells => line(cells))
  proof flat_map_same(lines, each => each.text().bytes, rows, cells => line_text(cells))
  "<tbody>\n{lines}</tbody>\n"
}

fn line(cells: Html) -> Html {
  claim result.text().bytes == line_text(cells)

  "<tr>{cells}</tr>\n"
}

pub fn page(title: Str, book: Book, introduction: Html, more_headings: Html, table: Table) -> Html {
  claim ends_with_table(result, table)

  products = table.map(rows => body(rows))
  proof flat_map_same(products, each => each.text().bytes, table, rows => body_text(rows))
  finish(top_of(title, book, introduction, more_headings), products)
}

fn finish(top: Html, products: [Html]) -> Html {
  claim result.text().bytes
    == top.text().bytes + products.flat_map(each => each.text().bytes) + "</table>\n</html>\n".bytes

  "{top}{products}</table>\n</html>\n"
}

fn top_of(title: Str, book: Book, introduction: Html, more_headings: Html) -> Html {
  // Two shops may have one name, but never one id.
  heading = "{title} for {book.customer_name} ({book.customer_id})"
  """
    <!doctype html>
    <html lang='en'>
    <meta charset='utf-8'>
    <meta name='viewport' content='width=device-width'>
    <title>{heading}</title>
    {style}<h1>{heading}</h1>
    <p>Prices for {days_text(book.days)}. {introduction}</p>
    <table>
    <thead><tr><th>Product</th><th>Dates</th><th class='number'>Cases</th><th class='number'>Price per case</th>{more_headings}</tr></thead>

    """
}

expect amount_text(1234.50) == "1,234.50"
expect amount_text(999.99) == "999.99"
expect amount_text(1000) == "1,000.00"
expect amount_text(-1000) == "-1,000.00"
expect days_text(Span { first: 0, last: 0 }) == "1 Jan 1970"
expect days_text(Span { first: -1, last: 31 }) == "31 Dec 1969 – 1 Feb 1970"
expect cases_text(Span { first: 1, last: 1 }) == "1"
expect cases_text(Span { first: 1, last: 9 }) == "1–9"
expect cases_text(Span { first: 10, last: no_limit }) == "10 or more"
