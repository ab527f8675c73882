import ./offers { Effect }
import ./samples { span }
import ./timelines { Timeline }
import ./wholesaler { Customer, Deal, Deals, Wholesaler }

// A book for days 1 to 30, with one deal that starts on day 10 and at 5 cases.
fn book_with(effect: Effect, last_day: Int = 30) -> Book {
  ann = Customer { id: "ann", name: "Ann's", groups: [] }
  products: List<Product> = [
    Product {
      code: "RICE",
      name: "Rice",
      category: none,
      case_size: 6,
      list_price: Timeline(30.00),
    },
    Product {
      code: "SALT",
      name: "Salt",
      category: none,
      case_size: 12,
      list_price: Timeline(4.00),
    },
  ]

  deal = Deal {
    id: "P1",
    kind: "promotion",
    audience: :everyone,
    scope: :everything,
    days: span(10, 99),
    minimum: :cases(5),
    effect,
  }

  wholesaler = Wholesaler {
    products,
    costs: Map(),
    customers: [ann],
    deals: Deals([deal]),
    combinations: [],
  }

  Book.new(wholesaler.account(ann), span(1, last_day))
}

test "a book has a ladder for each product, in the catalog's order" {
  book = book_with(:amount_off(3.99))
  expect book.entries.map(entry => "{entry.product.code} {entry.ladder[1].value[1].value}")
    == ["RICE 26.01", "SALT 0.01"]
}

test "a discount that leaves nothing to pay is refused" {
  expect book_with(:amount_off(each(4.00, 5.00))) fails GivenAway {
    product: Product { code: "SALT", .. },
    day: 10,
    cases: 5,
  }
}

test "such a discount doesn't matter to a book that ends before it starts" {
  expect book_with(:amount_off(5.00), last_day: 9).entries.size == 2
}
