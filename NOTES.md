# Notes

## Rules that must always hold
1. A printed price is what the rules give, to the cent, on every day and for every quantity that it's
   printed for.
2. I get the lowest price that my terms allow, and discounts only combine where the rules say so.
3. Every day of my book and every quantity has exactly one price.
4. A new step or a new period only starts where a price really changes.
5. My book never shows costs, margins or another customer's terms, and doesn't depend on them.
6. Ordering more never raises the price of a case, and no book offers goods for nothing.
7. The representative's copy has the same prices as my book, with the true margin and reason for each.
8. When books are written, the wholesaler is warned once of each group and each category that no deal
   names, and never of one that a deal names.
9. Those warnings never change a book, or whether it's written.
10. On each day, the prices, costs, margins and reasons are those that a catalog with that day's
    figures would give.
11. No change of cost makes any difference to my book.
12. Every price in my book is a multiple of my `round_to`, and is never above what I'd pay without one.
13. One shop's rounding makes no difference to another shop's prices.
14. Writing the books never changes who may read a folder of the wholesaler's, and nobody whom `--out`
    shut out can read them.
15. Every book says whose it is, and no two shops' headings are the same.
16. When books are written, the wholesaler is warned once of each CSV file in the data's folder that
    wasn't read. That never changes a book, whether it's written, or the exit code.
17. Nobody misses a deal because its group, category or kind was typed with other capitals, Turkish
    ones aside.

## Other rules
- Every book lists the whole catalog, in its order. Amounts have no currency sign.
- A contract doesn't bind when something else is cheaper. The customer gets the lowest price that the
  rules allow, even if that's the list price or a group's contract.
- A percentage is rounded as it's taken off, before the next discount. Half a cent goes to the
  customer.
- A price may be below cost, since a promotion may be meant to lose money. The command warns, and the
  representative's copy marks it. But if discounts or rounding down leave nothing to pay, that's taken
  for a mistake, and no books are written, even for other customers. `--customer` gets around that.
  The message names the deals, and the rounding if that took the rest.
- A shop can't order part of a case. Every price is for a case, and a minimum in units is rounded up
  to whole cases. No price per unit is printed, since it seldom comes to whole cents.
- Different products don't count together toward a minimum. The price for an order's quantity applies
  to all of its cases.
- Steps only merge across dates as whole ladders. If a promotion changes just the price of 10 or more
  cases, its dates get a whole ladder, which repeats the price of 1 to 9.
- A deal's `price` never raises the price so far, even in the middle of a combination.
- Of choices that give the same price, the reason is a single deal before a combination, and an
  earlier combination before a later one. Then a product's deal comes before its category's, that
  before one on everything, a contract before a discount, and an earlier row before a later one.
  Within a combination, that's settled from its last kind back to its first, and a kind is left out
  if the price can be reached without it.
- Steps and periods merge by the rounded price, but a reason is chosen by the price before rounding.
  So it names a deal even if rounding would have reached the same price without it, and a step keeps
  a reason for each price that was rounded to it.
- If a merged step has several reasons, each is listed with its own dates or quantities. They're
  merged as prices are: neighboring quantities with the same reason share a line, and so do
  neighboring dates if their list price and all of their reasons are the same. Rows with the same id,
  kind and effect are one reason.
- If the cost changes within a row of the representative's copy, its Cost, Margin and Of price cells
  have a line for each stretch of days with the same cost, in date order, with the dates before the
  cost. Only the lines that lose money say "below cost". A change that leaves a figure as it was
  starts no new line.
- A margin's percentage is of the price, to one decimal, and a half is rounded away from zero.
- The warning of prices below cost counts a product once, however many of its prices in the book are
  below its cost. A day's price is only compared with that same day's cost.
- A row of changes.csv is bad if it has no amount or percentage, has both for one figure, or changes
  the same figure as an earlier row with the same date and the same product or category. So is one
  that takes a list price to 0.00, or either figure to a trillion or more, whichever dates and
  customers were asked for.
- A percentage is only judged on the products for which its row counts. If it takes several out of
  range, the row is listed once, with the first of them in the catalog. Later rows are judged as if a
  bad row had left the figure as it was.
- Every customer, group, product, category and kind that a file refers to has to exist, with the same
  capitals. So a group needs a member, and a kind in combinations.csv other than `contract` needs a
  row in discounts.csv, even an expired one.
- A group or a category that no deal names isn't refused, since it may not have a deal yet. Any row of
  contracts.csv or discounts.csv names it, whatever its dates. Groups and categories are separate, and
  a deal for `everyone`, on `everything`, for one customer or on one product stands in for neither.
  A row of changes.csv isn't a deal, so it doesn't name a category.
- The warning of such a name gives the first customer's id, or product's code, and how many others
  have it. A customer who lists a group twice counts once. The group `everyone` and an empty cell get
  no warning. A line break or another control character is escaped, as in `\x0a`, to keep to one line.
- Those warnings follow the ones of prices below cost: groups as they first appear in customers.csv,
  and then categories in the catalog's order. They're the same for any `--from`, `--to` and
  `--customer`, and a run that writes no books prints none.
- Warnings of unread files come last, in the order of the names' bytes, and are escaped as the others
  are. They skip folders, and names that begin with a dot. A file that was read through a link, or on a
  disk that ignores capitals, counts as read. If the data's folder can't be listed, one warning says so.
- Two groups, two categories or two kinds can't differ just in capitals or in how an accent was typed.
  The spelling that's read later is the bad row, and combinations.csv is read before discounts.csv.
  The group `everyone`, the category `everything` and the kind `contract` count as read before any
  file, so another spelling of one is bad wherever it is.
- A customer's id names their files, so it only has A to Z, a to z, digits, - and _, and two can't
  differ just in case. It has at most 200 characters, even if `--customer` leaves them out. Deals may
  share an id, as the lines of one contract do.
- A customer may list `everyone` among their groups, which changes nothing.
- Amounts are whole cents, below a trillion, and only a cost may be 0.00. A percentage has at most two
  decimals. A deal's is above 0 and below 100, and a change's is above -100.
- Spaces of any kind around a cell or a name in a list, capitals in a column's name and rows with only
  a note are ignored. But a space outside a cell's quotes isn't CSV, and is refused.
- A run lists the bad rows of the first file that has any, and stops there. The list may stop at a row
  that isn't CSV or has the wrong number of cells. changes.csv is read last.
- A changes.csv that's there but can't be read, such as a broken link, stops the run as any other
  file does.
- A data file can't be a link that leads out of its folder.
- The folder that holds `--out` has to exist, and `--out` can't be `.` or a link.
- In an empty `--out`, the books get the permissions that a file made there by hand would, so the umask
  counts. But someone whom its mode lets enter it and not list it, as 751 does, can't open them.
- An empty `--out` is refused if it's another user's or a disk of its own, if its group can't be given
  to a new folder, if its owner lacks some right to it, if the folder above can't be written, or if its
  name has more than 238 bytes. So is one whose access list lets someone enter it but not list it, or
  can't be copied, as on a Mac.
- `--out` is also refused if it's made, or its permissions are changed, while the pages are written.
  Such a change is missed in the last moments of a run, while they're synced to the disk.
- A run that's interrupted leaves its unfinished books in `.partial-tree-of-NAME`, beside `--out`.
  Only its owner can read that, and the next run with the same `--out` removes it.
