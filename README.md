# Customer Price Books

This command writes a price book for each of a wholesaler's customers. It merges a shop's contracts,
promotions and quantity discounts into one ladder of prices for each product. Each book is an HTML page
to print or send. The field representative gets a copy with the same rows, which adds the cost, the
margin and the reason for each price.

## Writing the books
Build the command, and give it a folder of CSV files, the books' first and last days, and a new or empty
folder to write in.

    stet build -o tmp/price-books
    tmp/price-books example --from 2027-01-01 --to 2027-03-31 --out tmp/books

The second command prints this:

    warning: luna can buy 1 product below cost
    Wrote books for 2 customers to tmp/books

The warning is expected. In March, a promotion takes Café Luna's olive oil to 38.70, and it costs 41.00.

Each shop's book is now in `tmp/books/customers/ID.html`, and the representative's copy is in
`tmp/books/representatives/ID.confidential.html`. Both are headed with the shop's name and id. In "Price
book for Corner Market (corner)", a contract, two promotions and two quantity discounts on beans come to
this:

| Dates | Cases | Price per case |
|-|-:|-:|
| 1 Jan 2027 – 31 Jan 2027 | 1–41 | 18.00 |
| | 42 or more | 17.60 |
| 1 Feb 2027 – 28 Feb 2027 | 1–41 | 17.00 |
| | 42 or more | 16.60 |
| 1 Mar 2027 – 31 Mar 2027 | 1–41 | 18.00 |
| | 42 or more | 17.60 |

To write only some customers' books, add `--customer ID` for each. A run never replaces earlier books,
so remove tmp/books or choose another `--out` before you run it again.

## The files
To start on your own data, copy [example/](example). The first five of these files have to be there,
even if one is only a header, and changes.csv is optional. They're in UTF-8, and every amount is for one
case. Any of them may have a `note` column, but other unknown columns are refused.

| File | Columns |
|-|-|
| catalog.csv | `product`, `name`, `case_size`, `cost`, `list_price`, and optionally `category` |
| customers.csv | `customer`, `name`, and optionally `groups`, separated by `;`, and `round_to` |
| contracts.csv | `id`, and a deal's columns. Its deals have the kind `contract` |
| discounts.csv | `id`, `kind`, and a deal's columns. A kind is any name, such as `promotion` |
| combinations.csv | `kinds`, such as `contract + promotion` |
| changes.csv | `from`, `product` or `category`, and any of `list_price`, `list_percent`, `cost` and `cost_percent` |

| A deal's | Columns, of which unused ones can be left out |
|-|-|
| customers | `customer` or `group`. The group `everyone` has them all |
| products | `product` or `category`. The category `everything` has them all |
| effect | `price`, `percent_off` (5 means 5%) or `amount_off` |
| minimum, if any | `min_cases` or `min_units` |
| dates, if any | `from` and `to`, such as 2027-02-14. Both days count |

## How a price is worked out
A customer pays the lowest price that can be reached from the day's list price by any one deal, or
by deals that a row of combinations.csv allows together. A row allows at most one deal of each of its
kinds, and any of them may be left out. They apply in the row's order, each to the price that the one
before it left. A percentage is rounded to the cent each time, and half a cent goes to the customer. A
kind that combines with nothing needs a row to itself. [NOTES.md](NOTES.md) has the finer points.

### Shops that pay cash
A shop's `round_to` is an amount above 0.00, such as 0.05 or 1.00. Each of its prices, even a list
price or a contract's, is rounded down to a multiple of that, once, after the last deal. A blank cell
or 0.01 changes nothing. The book just prints the rounded prices. The margins, the "below cost" mark
and the warning go by them too, and where rounding lowers a price, its reason ends with that:

    List 20.00 → 19.00 (contract C-1, 5% off) → 18.52 (promotion P-1, 2.5% off) → 18.50 (rounded down)

### List prices and costs that change
The catalog gives the figures before any change. A row of changes.csv changes the list price, the cost
or both from its date, each by a new amount or a percentage. Its category may be `everything`.

    product,category,from,list_price,list_percent,cost,cost_percent
    ,cans,2027-02-15,,5,,6
    OIL,,2027-03-01,58.00,,44.50,

A percentage applies to the figure of the day before: 5 raises it, -5 lowers it and 0 holds it. The
result is rounded to the cent each time, with half a cent going down. Changes take effect in date
order, whatever the order of the rows, and those before `--from` count too. If several rows change a
product's list price on one date, just its own counts, else its category's, else the one on
`everything`. Its cost is settled the same way, separately.

A book only gets a new period where a price really changes. So a price that a contract holds through an
increase keeps its one row. The representative's copy gives that row a line for each cost, and a reason
from each list price.

## Warnings and errors
Once the books are written, three things get a warning on standard error.

    warning: luna can buy 1 product below cost
    warning: no deal names the group "cafse", given to luna
    warning: the file "Changes.csv" wasn't read

A price below cost may be meant, so it's allowed, and the representative's copy marks it. A group or a
category that no deal names may be mistyped, or may just have no deal yet. An unread file whose name
ends in `.csv`, in any capitals, may be a misnamed changes.csv.

A run that's refused writes no books for anyone, and its exit code says why.

| Code | Meaning |
|-|-|
| 1 | The data has a mistake, or `--customer` names nobody. It's also a mistake if deals or rounding take a price to 0.00, and the message names them. Mend it, or leave that shop out with `--customer`. |
| 2 | An option is bad, or a file can't be read. |
| 3 | The books can't be written. |

If the books are written but the line that says so can't be printed, the code is 101, or 141 for a
closed pipe.

An empty `--out` keeps its group, mode and access list, so it can be a folder that only the
representatives may read. Where they can't be kept, the run leaves the folder as it was, exits with 3
and suggests a new folder inside it.

## Limits
- A new product gets its category's past increases. Give it its own row in changes.csv that sets its
  `list_price` and `cost` from the day it's added.
- A contract that's renewed at a higher price has no effect while the old row is in force, so give the
  old row a `to`. A `price` above the list price is ignored, so check it for a slip, or raise the list
  price.
- A slip that's still a good value isn't caught, such as `0.05` for 5%, `5` for 5 cents, `1.250` for
  1250, a last cell that's cut short, or one group's name for another's. Write `5`, `0.05` and `1250`,
  and read the representative's copy before you hand out a book.
- Two lone `"` as ditto marks swallow what's between them, even a row. Write the value out again.
- Codes that differ just in capitals or accents are different products. Keep each code to one spelling,
  and list it once in the catalog.
- Expired deals still slow a run. Delete their rows, and take a kind out of combinations.csv once no
  discount has it.

A year's books for 100 customers and 2,000 products take about 12 seconds. A change for a category or
for everything takes time and memory for each product that it reaches. With 2,000 products, 10,000 such
changes take about 2 seconds and 1 GB.

## What's proved and what's only tested
`stet prove` proves these things about the data once it has been read. The proofs are about runs that
finish, and don't rule out a crash.

- **Prices.** Each day and quantity has exactly one price. It's the lowest that the customer's deals
  allow from that day's list price, rounded down to their `round_to`. Neighboring steps and periods
  differ, and ordering more never raises a price.
- **Changes.** List prices and costs follow the changes as described above. A change is only refused as
  out of range if it takes a list price to 0.00, or either figure to a trillion or more.
- **Reasons and margins.** Each reason's deals may be used together, are all needed, and lead to the
  price before it's rounded down. Each margin is the price less that day's cost.
- **Privacy.** A customer's page is the same whatever the costs, the other customers and the deals that
  aren't meant for them. No other page is handed over to be saved under their name.
- **Copies.** A run that succeeds hands over both copies for each customer that was asked for, and no
  other file. Each of the representative's rows begins with the customer's.
- **Names.** Data is only accepted if no two products have one code, no two customers' ids differ just
  in capitals, and no combination has a kind twice. Nobody misses a deal because its group, category or
  kind was typed with other capitals or with an accent entered another way, except that the Turkish İ
  and ı aren't matched with i and I.
- **Warnings.** A book gets a warning if, and only if, it has a price below that day's cost. Each group
  or category that no deal names gets one, except the group `everyone`. Such names and unread files are
  only looked for once the books are written.

Every run checks that no price is 0.00, and that the books' folder has the group, mode and access list
of the empty one that it replaces.

The rest is only tested, by `stet test --scripts`.

- The tests check that each file is found and each row and cell is read rightly, that deals are read in
  order, that the changed figures reach the books, and that unread files are found.
- They check the text of the pages and the messages, including that each figure is in the right cell.
  test/model.py compares the pages with a slow model of the rules, for each day and quantity.
- They check that a page's bytes reach its file, and that a crash or a failing disk leaves all of the
  books or none.
- test/access.py checks that nobody whom an empty `--out` shut out can read the books. It goes by a
  model of Linux's rules, and doesn't read them as another user.
