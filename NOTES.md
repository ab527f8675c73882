# Notes

## Open questions
SPEC.md leaves these open. Each has the answer that the program uses today.

- **Does a contract bind when something else is cheaper?** No. The customer gets the lowest price
  that the rules allow, even if that's the list price or a group's contract.
- **When is a percentage rounded?** As it's taken off, before the next discount. Half a cent goes to
  the customer.
- **May a price be below cost?** Yes, since a promotion may be meant to lose money. The command
  warns, and the representative's copy marks it. But if discounts leave nothing to pay, that's taken
  for a mistake, and no books are written.
- **Can a shop order part of a case?** No. Every price is for a case, and a minimum in units is
  rounded up to whole cases. No price per unit is printed, since it seldom comes to whole cents.
- **Do different products count together toward a minimum?** No, or a product couldn't have a ladder
  of its own. The price for an order's quantity applies to all of its cases.
- **Are steps merged across dates?** Only as whole ladders. If a promotion changes just the price of
  10 or more cases, its dates get a whole ladder, which repeats the price of 1 to 9.

## Rules that must always hold
1. A printed price is what the rules give, to the cent, on every day and for every quantity that it's
   printed for.
2. I get the lowest price that my terms allow, and discounts only combine where the rules say so.
3. Every day of my book and every quantity has exactly one price.
4. A new step or a new period only starts where a price really changes.
5. My book never shows costs, margins or another customer's terms, and doesn't depend on them.
6. Ordering more never raises the price of a case, and no book offers goods for nothing.
7. The representative's copy has the same prices as my book, with the true margin and reason for each.
