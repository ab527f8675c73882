# Customer Price Books

Writes each wholesale customer's own price book, merging contracts, promotions and quantity
discounts into one ladder per product. Each book is an HTML page to print or send. The
representative's copy has the same rows, and adds the cost, the margin and the reason for each price.

    stet build -o tmp/price-books
    tmp/price-books example --from 2027-01-01 --to 2027-03-31 --out tmp/books

That writes `customers/ID.html` and `representatives/ID.confidential.html` in tmp/books, which has to
be new or empty. For only some customers, add `--customer ID` for each. Two shops may have one name, so
the title and the heading of both copies end with the id. In "Price book for Corner Market (corner)", a
contract, two promotions and two quantity discounts on beans come to this:

| Dates | Cases | Price per case |
|-|-:|-:|
| 1 Jan 2027 – 31 Jan 2027 | 1–41 | 18.00 |
| | 42 or more | 17.60 |
| 1 Feb 2027 – 28 Feb 2027 | 1–41 | 17.00 |
| | 42 or more | 16.60 |
| 1 Mar 2027 – 31 Mar 2027 | 1–41 | 18.00 |
| | 42 or more | 17.60 |

An empty folder keeps its group, mode and access list, so it can be one that only the representatives
may read. Where they can't be kept, the run leaves it as it was, exits with 3 and suggests a new folder
inside it.

It exits with 1 for a mistake in the data, 2 for a bad option or a file that can't be read, and 3 if
the books can't be written. A price below cost only gets a warning. If the books are written but the
line that says so can't be printed, it exits with 101, or with 141 for a closed pipe.

A mistyped group or category would lose its deals, so once the books are written, each one that no
deal names gets a warning on standard error. It isn't refused, since it may just have no deal yet.

    warning: no deal names the group "cafse", given to luna
    warning: no deal names the category "dry", given to RICE and 2 more

A slip that turns one name into another that has a deal isn't caught.

## The files
The folder has five CSV files in UTF-8, as [example/](example) does. All five have to be there, even
if one is only a header. A sixth, changes.csv, is optional, so under any other name it goes unread.
Once the books are written, each unread file whose name ends in `.csv`, in any capitals, gets a warning:

    warning: the file "Changes.csv" wasn't read

Any of the six may have a `note` column, but other unknown columns are refused. Every amount is for one
case.

| File | Columns |
|-|-|
| catalog.csv | `product`, `name`, `case_size`, `cost`, `list_price`, and optionally `category` |
| customers.csv | `customer`, `name`, and optionally `groups`, separated by `;`, and `round_to` |
| contracts.csv | `id`, and a deal's columns. Its deals have the kind `contract` |
| discounts.csv | `id`, `kind`, and a deal's columns. A kind is any name, such as `promotion` |
| combinations.csv | `kinds`, such as `contract + promotion` |
| changes.csv | `from`, `product` or `category`, and any of `list_price`, `list_percent`, `cost` and `cost_percent` |

| A deal's | Columns, of which unused ones can be left out |
|-|-|
| customers | `customer` or `group`. The group `everyone` has them all |
| products | `product` or `category`. The category `everything` has them all |
| effect | `price`, `percent_off` (5 means 5%) or `amount_off` |
| minimum, if any | `min_cases` or `min_units` |
| dates, if any | `from` and `to`, such as 2027-02-14. Both days count |

## The rules
A customer pays the lowest price that can be reached from the day's list price by any one deal, or
by deals that a row of combinations.csv allows together. A row allows at most one deal of each of its
kinds, and any of them may be left out. They apply in the row's order, each to the price that the one
before it left, and a percentage is rounded to the cent each time. A kind that combines with nothing
needs a row to itself. [NOTES.md](NOTES.md) has the finer points.

## Shops that pay cash
A shop's `round_to` is an amount above 0.00, such as 0.05 or 1.00. Each of its prices, even a list
price or a contract's, is rounded down to a multiple of that, once, after the last deal. A blank cell
or 0.01 changes nothing. The book just prints the rounded prices. The margins, the "below cost" mark
and the warning go by them too, and where rounding lowers a price, its reason ends with that:

    List 20.00 → 19.00 (contract C-1, 5% off) → 18.52 (promotion P-1, 2.5% off) → 18.50 (rounded down)

A price that's less than `round_to` would come to 0.00, so the run exits with 1 and writes no books:

    kiosk would pay nothing for 1 case of SALT on 1 Jan 2027, after rounding 0.80 down to a multiple of 1.00

## List prices and costs that change
The catalog gives the figures before any change. A row of changes.csv changes the list price, the cost
or both from its date, each by a new amount or a percentage. Its category may be `everything`.

    product,category,from,list_price,list_percent,cost,cost_percent
    ,cans,2027-02-15,,5,,6
    OIL,,2027-03-01,58.00,,44.50,

A percentage applies to the figure of the day before: 5 raises it, -5 lowers it and 0 holds it. The
result is rounded to the cent each time, with half a cent going down. Changes take effect in date
order, whatever the order of the rows, and those before `--from` count too. If several rows change a
product's list price on one date, just its own counts, else its category's, else the one on
`everything`. Its cost is settled the same way, separately.

A book only gets a new period where a price really changes. So beans at a contract's 18.00 keep one
row through that increase, and the representative's copy gives it a line for each cost:

| Cost | Margin | Of price |
|-:|-:|-:|
| 1 Jan 2027 – 14 Feb 2027: 14.00 | 4.00 | 22.2% |
| 15 Feb 2027 – 31 Mar 2027: 14.84 | 3.16 | 17.6% |

Its reason is given twice too, from "List 20.00" and from "List 21.00".

## What's proved
These are about the figures and reasons that are worked out from the data. Reading the files, and
writing the right text in each cell of a page, are only tested. The proofs are about runs that finish,
and don't rule out a crash.

**Changes**
- A product's list price and cost start as the catalog's. Each stays as it is until a day with a
  change. Then the one change that counts is applied to the day before's figure, rounded as above.
- The changes are only accepted if none that counts takes a list price to 0.00, or either figure to a
  trillion or more, on any date. No other change is called out of range.
- A day's prices and reasons go by that day's list price and no other's. Its margins go by that day's
  cost.
- A change of cost never alters a list price, or anything else on a customer's page.

It's only tested that each cell of changes.csv is taken for the right figure, and that the changed
figures are the ones handed on to the books.

**Prices**
- A step's price is the lowest that the deals allow, rounded down to the customer's `round_to`, on each
  of its days and for each of its quantities. Just the deals for that customer and product count, and
  none of them is left out.
- Every price in a book is a multiple of its `round_to`. It's never above what the shop would pay
  without one, and is less than one `round_to` below that. Rounding to 0.01 changes no price.
- Each day of the book and each quantity has exactly one price.
- Neighboring steps have different prices, and neighboring periods differ in some price.
- No price is above that day's list price or a contract's price that's in force, and ordering more
  never raises it.
- A book is only refused if the rules give 0.00 for some product and quantity, on one of its days.

**Reasons and margins**
- Each day and quantity of a step has one reason. Its deals may be used together, and lead from that
  day's list price to the price before it's rounded down. Without any one of them, that price would be
  higher. They're the same deals whatever the shop's `round_to`.
- Of the choices that give the same price before it's rounded down, the reason is the first in
  NOTES.md's order. That the deals are read in order, with contracts first, is only tested.
- Neighboring quantities have different reasons, and neighboring dates differ in their list price or
  in some reason.
- Each day of a row has one margin, which is the row's price less the product's cost on that day. Its
  percentage is of the price, to the nearest tenth. Neighboring stretches of days have different costs.
- A run that writes a customer's book warns if, and only if, some price in it is below that day's
  cost. The warning's count is the number of products with such a price.

**Pages and files**
- Both copies have one row for each step of each product, in order. The representative's row is the
  customer's, byte for byte, followed by the cells for costs, margins and reasons.
- A customer's finished page is the same whatever the costs, the other customers and their rounding,
  and the deals that aren't meant for them. That page is the only one that's handed over to be saved
  under their name.
- A run that succeeds adds both copies for each customer that was asked for, for the dates that were
  asked for, and no other file. A run that's asked for books only exits with 0 if it wrote them.
- Data is only accepted if each product has its own code and a cost, no two customers' ids are the
  same but for case, and no combination has a kind twice.
- In data that's accepted, no customer's id has more than 200 characters, so no page's name is longer
  than the 255 bytes that a disk usually allows.
- In data that's accepted, no customer or product misses a deal because its group or category was typed
  with other capitals, or with an accent entered another way. That includes `everyone` and
  `everything`. But in Turkish names, İ isn't known as the capital of i, nor I as that of ı.
- Nor is a deal left out of a combination because its kind was typed in one of those ways, Turkish
  aside, and no kind is another spelling of `contract`.

**Names without a deal**
- When books are written, each group and each category that no deal names gets one warning, except the
  group `everyone`. No other name gets one, and even an expired deal counts as naming it. A warning is
  about all the customers or products that have the name, in their file's order, whichever dates and
  customers were asked for.
- These names are only looked for once the books are written and the warnings of prices below cost
  are given. So they never change a book or whether it's written, and a run that writes none gives
  no such warning.

**Unread files**
- They're looked for once in each run that writes its books, after those are written and the other
  warnings are given, and in no other run. Such a run still exits with 0. Finding them, and their
  warnings' text and order, are only tested.

Every run checks that no price is 0.00. If one is, it writes no book for anyone. Every run also
checks that the books' folder has the group, mode and access list of the empty one that it replaces.

## What's only tested
- Reading the files: that each row is kept, that each cell becomes the right value, and that good
  files are accepted. That includes finding changes.csv, and listing its bad rows by line.
- The text of the headings, the cells and the messages. That includes how a price or a date is
  written, which rows a product's name and dates stand beside, and the "below cost" mark. It also
  includes that a row's cells show its own margins and reasons, with the price after each deal and
  after rounding.
- That a shop with a blank `round_to`, or 0.01, gets the same bytes as with no such column.
- The order of the warnings of names, and their text, with its first id or code and its count.
- That the bytes of a page reach its file, and that a crash or a failing disk leaves all of the books
  or none.
- That nobody whom an empty `--out` shut out can read the books.

test/model.py compares the written pages with a slow model of the rules, for each day and quantity:
the prices, the margins, which reasons are given and how they're merged, and each cell's heading.
It works out each day from a catalog with that day's figures. It also compares the warnings of names
and of unread files, and the changes that are out of range. It checks that the books are the same
without the changes of cost, that a shop that doesn't round has the same pages whether or not others
do, and that each page is headed with its own shop's name and id.
test/access.py gives the program 400 folders with made-up groups, modes and access lists, and works out
who can read the books by a model of Linux's rules. It doesn't read them as another user.
test/links.sh checks that a broken link isn't taken for having no changes.csv, and that a good one's
file counts as read.
test/size.sh writes a year's books for 100 customers and 2,000 products, in about 12 seconds.
test/growth.py checks that the time keeps in step with the numbers of customers, products and
changes. A change for a category or for everything takes time and memory for each product that it
reaches: 10,000 changes of both figures, each on 2,000 products, take about 2 seconds and 1 GB.
