// What a run should make for one customer, for claims to compare it with. None of this runs, since
// `write_books` makes one book for all three. Each is none if the book is refused.

import markup
import ./books { Book }
import ./customer_copy
import ./margins
import ./representative_copy
import ./spans { Span }
import ./wholesaler { Customer, Wholesaler, is_meant_for }

// The customer's page.
pub fn page_for(seller: Wholesaler, customer: Customer, days: Span) -> Html? {
  customer_copy.page(Book.new(seller.account(customer), days) catch _ { return none })
}

// The representative's copy of it.
pub fn copy_for(seller: Wholesaler, customer: Customer, days: Span) -> Html? {
  account = seller.account(customer)
  representative_copy.page(Book.new(account, days) catch _ { return none }, account, seller.costs)
}

// How many products the customer can buy below cost.
pub fn losses_for(seller: Wholesaler, customer: Customer, days: Span) -> Int? {
  book = Book.new(seller.account(customer), days) catch _ { return none }
  margins.count_products_below_cost(book, seller.costs)
}

// Costs, other customers and deals that aren't meant for this customer make no difference to their
// page. `write_books` claims that this page is what's saved under their name.
pub proof fn shows_nothing_private(a: Wholesaler, b: Wholesaler, customer: Customer, days: Span) {
  require a.products == b.products, a.combinations == b.combinations
  require a.deals.all.filter(deal => is_meant_for(deal, customer))
    == b.deals.all.filter(deal => is_meant_for(deal, customer))

  claim if a.account(customer) returns _ and b.account(customer) returns _ {
    identical(page_for(a, customer, days), page_for(b, customer, days))
  }
}
