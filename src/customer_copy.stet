// The copy of a book that's left with the shop.

import markup
import ./books { Book }
import ./pages
import ./spans { Span }
import ./wholesaler { Customer, Wholesaler, is_meant_for }

const introduction: Html = """
  Every discount is already included. Find the date of your order and how many cases of the product
  it has: that price applies to each of them. Both ends of a range are included.
  """

pub fn page(book: Book) -> Html {
  products = book.entries.map(entry => pages.product_rows(entry, (_, _) => ""))
  pages.page("Price book", book, introduction, "", products)
}

// Costs, other customers and deals that aren't meant for this customer make no difference to their
// page, or even to whether they get one.
pub proof fn shows_nothing_private(a: Wholesaler, b: Wholesaler, customer: Customer, days: Span) {
  require a.products == b.products, a.combinations == b.combinations
  require a.deals.filter(deal => is_meant_for(deal, customer))
    == b.deals.filter(deal => is_meant_for(deal, customer))

  claim identical(page_for(a, customer, days), page_for(b, customer, days))
}

fn page_for(wholesaler: Wholesaler, customer: Customer, days: Span) -> Html? {
  page(Book.new(wholesaler.account(customer), days) catch _ { return none })
}
