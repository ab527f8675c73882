# Notes

## Rules that must always hold
1. A printed price is what the rules give, to the cent, on every day and for every quantity that it's
   printed for. That's the lowest that my terms allow, and discounts only combine where the rules say so.
2. Every day of my book and every quantity has exactly one price, and a new step or period only starts
   where a price really changes.
3. Ordering more never raises the price of a case, and no book offers goods for nothing.
4. Every price in my book is a multiple of my `round_to`, and is never above what I'd pay without one.
5. My book never shows or depends on costs, changes of cost, margins, or another customer's terms or
   rounding.
6. The representative's copy has the same prices as my book, with the true margin and reason for each.
7. On each day, the prices, costs, margins and reasons are those that a catalog with that day's
   figures would give.
8. Every book says whose it is, and no two shops' headings are the same.
9. Nobody misses a deal because its group, category or kind was typed with other capitals, Turkish
   ones aside.
10. When books are written, the wholesaler is warned once of each group and category that no deal
    names, and of no other, and once of each CSV file in the data's folder that wasn't read. Warnings
    never change a book, whether it's written, or the exit code.
11. Writing the books never changes who may read a folder of the wholesaler's, and nobody whom `--out`
    shut out can read them.

## Other rules
### Prices
- Every book lists the whole catalog, in its order. Amounts have no currency sign, and no price per unit
  is printed, since it seldom comes to whole cents.
- A shop can't order part of a case, so a minimum in units is rounded up to whole cases. Different
  products don't count together toward a minimum. The price for an order's quantity applies to all of
  its cases.
- A deal's `price` never raises the price so far, even in the middle of a combination.
- Steps merge by the rounded price, and only merge across dates as whole ladders. If a promotion changes
  just the price of 10 or more cases, its dates get a whole ladder, which repeats the price of 1 to 9.

### The representative's copy
- Of choices that give the same price, the reason is a single deal before a combination, and an
  earlier combination before a later one. Then a product's deal comes before its category's, that
  before one on everything, a contract before a discount, and an earlier row before a later one.
  Within a combination, that's settled from its last kind back to its first, and a kind is left out
  if the price can be reached without it.
- A reason is chosen by the price before rounding. So it names a deal even if rounding would have
  reached the same price without it, and a step keeps a reason for each price that was rounded to it.
- If a step has several reasons, each is listed with its own dates or quantities. Neighboring
  quantities with the same reason share a line, and so do neighboring dates if their list price and all
  of their reasons are the same. Rows with the same id, kind and effect are one reason.
- If the cost changes within a row, its Cost, Margin and Of price cells have a line for each longest
  stretch of days with the same cost, in date order, with the dates before the cost. Only the lines that
  lose money say "below cost".
- A margin's percentage is of the price, to one decimal, and a half is rounded away from zero.

### Reading the files
- Amounts are whole cents, below a trillion, and only a cost may be 0.00. A percentage has at most two
  decimals. A deal's is above 0 and below 100, and a change's is above -100.
- Spaces of any kind around a cell or a name in a list, capitals in a column's name and rows with only
  a note are ignored. But a space outside a cell's quotes isn't CSV, and is refused.
- A customer's id names their files, so it has at most 200 characters, from A to Z, a to z, digits, -
  and _. That holds even if `--customer` leaves them out. Deals may share an id, as the lines of one
  contract do.
- Every customer, group, product, category and kind that a file refers to has to exist, with the same
  capitals. So a group needs a member, and a kind in combinations.csv other than `contract` needs a
  row in discounts.csv, even an expired one.
- Two groups, two categories or two kinds can't differ just in capitals or in how an accent was typed.
  The spelling that's read later is the bad row, and combinations.csv is read before discounts.csv.
  Another spelling of the group `everyone`, the category `everything` or the kind `contract` is bad
  wherever it is. A customer may list `everyone` among their groups, to no effect.
- A row of changes.csv is bad if it has no amount or percentage, has both for one figure, or changes
  the same figure as an earlier row with the same date and the same product or category.
- So is one that takes a figure out of range, whichever dates and customers were asked for. A
  percentage is only judged on the products for which its row counts, and the row is listed once, with
  the first such product in the catalog. Later rows are judged as if it had left the figure as it was.
- A run lists the bad rows of the first file that has any, and stops there. The list may stop at a row
  that isn't CSV or has the wrong number of cells. changes.csv is read last.
- A data file can't be a link that leads out of its folder, and a broken link isn't taken for having no
  changes.csv.

### Warnings
- Those of prices below cost come first. Then come groups as they first appear in customers.csv,
  categories in the catalog's order, and unread files in the order of their names' bytes. A line break
  or another control character is escaped, as in `\x0a`.
- The warning of prices below cost counts each product once, however many of its prices are below cost.
- Any row of contracts.csv or discounts.csv names its group and its category, whatever its dates, but a
  row of changes.csv doesn't. Groups and categories are separate, and a deal for `everyone`, on
  `everything`, for one customer or on one product stands in for neither. The warning of an unnamed one
  gives the first customer or product that has it, and how many others do, counting each once. It's the
  same for any `--from`, `--to` and `--customer`, and an empty cell gets none.
- Unread files don't include folders, or names that begin with a dot. A file that was read through a
  link, or on a disk that ignores capitals, counts as read. If the data's folder can't be listed, one
  warning says so.

### `--out`
- It's refused if it's `.` or a link, or if the folder that holds it doesn't exist. An empty one is
  refused if it's another user's or a disk of its own, if its group can't be given to a new folder, if
  its owner lacks some right to it, if the folder above can't be written, if its name has more than 238
  bytes, or if its access list lets someone enter it but not list it, or can't be copied, as on a Mac.
  It's also refused if it's made, or its permissions are changed, during a run, except in the last
  moments, while the pages are synced to the disk.
- In an empty one, the books get the permissions that a file made there by hand would, so the umask
  counts. But someone whom its mode lets enter it and not list it, as 751 does, can't open them.
- A run that's interrupted leaves its unfinished books beside it, in `.partial-tree-of-NAME`. Only its
  owner can read that, and the next run with the same `--out` removes it.
