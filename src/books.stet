// A customer's book: a ladder for each product in the catalog.

import ./ladders { Period }
import ./spans { Span }
import ./wholesaler { Account, Product }

// Only `new` can make one, so both copies of a book print the prices that it found.
pub type Book {
  pub readonly customer_name: Text,
  pub readonly days: Span,
  pub readonly entries: List<Entry>,
}

pub data Entry { product: Product, ladder: List<Period> }

// Discounts leave nothing to pay for the product, from this day and quantity.
pub data GivenAway { product: Product, day: Int, cases: Int }

pub fn Book.new(account: Account, days: Span) -> Book {
  claim if succeeds {
    result.days == days and result.entries.size == account.products.size
  }

  claim if succeeds {
    every at in 0..account.products.size { result.entries[at].product == account.products[at] }
  }

  claim if succeeds {
    every entry in result.entries {
      if account.terms(entry.product) returns terms { ladders.is_ladder(entry.ladder, terms, days) }
    }
  }

  claim if succeeds {
    every entry in result.entries {
      every period in entry.ladder {
        every step in period.value { step.value > 0 }
      }
    }
  }

  entries = account.products.map(product => entry_for(account, product, days))
  Book { customer_name: account.customer.name, days, entries }
}

fn entry_for(account: Account, product: Product, days: Span) -> Entry {
  claim if succeeds {
    result.product == product and ladders.is_ladder(result.ladder, account.terms(product), days)
  }

  claim if succeeds {
    every period in result.ladder {
      every step in period.value { step.value > 0 }
    }
  }

  claim if fails GivenAway(given) { account.terms(product).gives(given.day, given.cases, 0) }

  ladder = ladders.ladder(account.terms(product), days)
  for period in ladder {
    if period.value.first_where(step => step.value == 0) is some(free) {
      fail GivenAway { product, day: period.span.first, cases: free.span.first }
    }
  }

  Entry { product, ladder }
}
