// The copy of a book that's left with the shop.

import markup
import ./books { Book }
import ./pages { Table }
import ./spans { Span }
import ./wholesaler { Customer, Wholesaler, is_meant_for }

const introduction: Html = """
  Every discount is already included. Find the date of your order and how many cases of the product
  it has: that price applies to each of them. Both ends of a range are included.
  """

pub fn page(book: Book) -> Html {
  claim pages.ends_with_table(result, table_of(book))

  pages.page("Price book", book, introduction, "", table_of(book))
}

pub fn table_of(book: Book) -> Table {
  claim result.size == book.entries.size
  claim every at, entry in book.entries { result[at] == pages.rows_of(entry).map(row => row.cells) }

  book.entries.map(entry => pages.rows_of(entry).map(row => row.cells))
}

// Costs, other customers and deals that aren't meant for this customer make no difference to their
// page. main.stet claims that this page is what's saved under their name.
pub proof fn shows_nothing_private(a: Wholesaler, b: Wholesaler, customer: Customer, days: Span) {
  require a.products == b.products, a.combinations == b.combinations
  require a.deals.all.filter(deal => is_meant_for(deal, customer))
    == b.deals.all.filter(deal => is_meant_for(deal, customer))

  claim if a.account(customer) returns _ and b.account(customer) returns _ {
    identical(page_for(a, customer, days), page_for(b, customer, days))
  }
}

// This is none if the book is refused. Only claims call it, since main makes one book for both
// copies.
pub fn page_for(wholesaler: Wholesaler, customer: Customer, days: Span) -> Html? {
  page(Book.new(wholesaler.account(customer), days) catch _ { return none })
}
