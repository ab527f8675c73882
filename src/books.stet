// A customer's book: a ladder for each product in the catalog.

import ./ladders { Period }
import ./pricing { Terms }
import ./spans { Span }
import ./wholesaler { Account, Product }

// Only `new` can make one, so both copies of a book print the prices that it found.
pub type Book {
  pub readonly customer_id: Text,
  pub readonly customer_name: Text,
  pub readonly days: Span,
  pub readonly entries: List<Entry>,
}

pub data Entry { product: Product, ladder: List<Period> }

// Discounts or rounding down leave nothing to pay for the product, from this day and quantity.
pub data GivenAway { product: Product, day: Int, cases: Int }

// The rules give a price of 0.00 for an order that the book would have to cover.
pub spec fn GivenAway.is_real(self, terms: Terms, days: Span) -> Bool {
  days.has(@day) and @cases >= 1 and terms.gives(@day, @cases, 0)
}

pub fn Book.new(account: Account, days: Span) -> Book fails GivenAway {
  // A book is only refused if it would give goods away.
  claim if fails GivenAway(given) {
    account.products.has(given.product) and given.is_real(account.terms(given.product), days)
  }

  claim if succeeds {
    result.customer_id == account.customer.id
      and result.customer_name == account.customer.name
      and result.days == days
      and result.entries.size == account.products.size
  }

  claim if succeeds {
    every at in 0..account.products.size { result.entries[at].product == account.products[at] }
  }

  claim if succeeds {
    every entry in result.entries {
      if account.terms(entry.product) returns terms { ladders.is_ladder(entry.ladder, terms, days) }
    }
  }

  claim if succeeds {
    every entry in result.entries {
      every period in entry.ladder {
        every step in period.value { step.value > 0 }
      }
    }
  }

  claim if succeeds {
    every entry in result.entries {
      ladders.are_multiples(entry.ladder, account.customer.round_to)
    }
  }

  entries = account.products.map(product => entry_for(account, product, days))
  Book { customer_id: account.customer.id, customer_name: account.customer.name, days, entries }
}

fn entry_for(account: Account, product: Product, days: Span) -> Entry {
  claim if succeeds {
    result.product == product and ladders.is_ladder(result.ladder, account.terms(product), days)
  }

  claim if succeeds {
    every period in result.ladder {
      every step in period.value { step.value > 0 }
    }
  }

  claim if succeeds {
    ladders.are_multiples(result.ladder, account.customer.round_to)
  }

  claim if fails GivenAway(given) {
    given.product == product and given.is_real(account.terms(product), days)
  }

  ladder = ladders.ladder(account.terms(product), days)
  proof ladders.prices_are_round(ladder, account.terms(product), days)
  for period in ladder {
    if period.value.first_where(step => step.value == 0) is some(free) {
      proof ladders.step_is_real(ladder, account.terms(product), days, period, free)
      fail GivenAway { product, day: period.span.first, cases: free.span.first }
    }
  }

  Entry { product, ladder }
}
