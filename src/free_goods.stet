// Words the refusal of a book that would give goods away.

import ./books { GivenAway }
import ./pages { amount_text, day_text }
import ./ties
import ./wholesaler { Account }

// Names the deals that left nothing to pay, and the rounding if that took the rest.
pub fn refusal(account: Account, given: GivenAway) -> Text {
  terms = account.terms(given.product)
  var causes = ties.first_choice(terms, given.day, given.cases).map(offer => offer.id)
  unrounded = terms.quote(given.day, given.cases).price
  if unrounded > 0 {
    causes.push(
      "rounding {amount_text(unrounded)} down to a multiple of {amount_text(terms.round_to)}"
    )
  }

  order =
    "{given.cases.with_noun("case", "cases")} of {given.product.code} on {day_text(given.day)}"
  "{account.customer.id} would pay nothing for {order}, after {causes.join(" and ")}"
}
