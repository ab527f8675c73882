import ./offers { Effect }
import ./samples { ann, deal, product, span }

// A book for days 1 to 30, with one deal that starts on day 10 and at 5 cases.
fn book_with(effect: Effect, last_day: Int = 30) -> Book {
  products = [product("RICE", 30.00), product("SALT", 4.00)]
  promotion = deal("P1", effect: effect, minimum: :cases(5), days: span(10, 99))
  samples.book(ann, products, [promotion], span(1, last_day))
}

test "a book has a ladder for each product, in the catalog's order" {
  book = book_with(:amount_off(3.99))
  expect book.entries.map(entry => "{entry.product.code} {entry.ladder[1].value[1].value}")
    == ["RICE 26.01", "SALT 0.01"]
}

test "a discount that leaves nothing to pay is refused" {
  expect book_with(:amount_off(each(4.00, 5.00))) fails GivenAway {
    product: Product { code: "SALT", .. },
    day: 10,
    cases: 5,
  }
}

test "such a discount doesn't matter to a book that ends before it starts" {
  expect book_with(:amount_off(5.00), last_day: 9).entries.size == 2
}
