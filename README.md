# Customer Price Books

Writes each wholesale customer's own price book, merging contracts, promotions and quantity
discounts into one ladder per product. Each book is an HTML page to print or send. The
representative's copy has the same rows, and adds the cost, the margin and the reason for each price.

    stet build -o tmp/price-books
    tmp/price-books example --from 2027-01-01 --to 2027-03-31 --out tmp/books

That writes `customers/ID.html` and `representatives/ID.confidential.html` in tmp/books, which has to
be new or empty. For only some customers, add `--customer ID` for each. In Corner Market's book, a
contract, two promotions and two quantity discounts on beans come to this:

| Dates | Cases | Price per case |
|-|-:|-:|
| 1 Jan 2027 – 31 Jan 2027 | 1–41 | 18.00 |
| | 42 or more | 17.60 |
| 1 Feb 2027 – 28 Feb 2027 | 1–41 | 17.00 |
| | 42 or more | 16.60 |
| 1 Mar 2027 – 31 Mar 2027 | 1–41 | 18.00 |
| | 42 or more | 17.60 |

It exits with 1 for a mistake in the data, 2 for a bad option or a file that can't be read, and 3 if
the books can't be written. A price below cost only gets a warning. If the books are written but the
line that says so can't be printed, it exits with 101, or with 141 for a closed pipe.

A mistyped group or category would lose its deals, so once the books are written, each one that no
deal names gets a warning on standard error. It isn't refused, since it may just have no deal yet.

    warning: no deal names the group "cafse", given to luna
    warning: no deal names the category "dry", given to RICE and 2 more

A slip that turns one name into another that has a deal isn't caught.

## The files
The folder has five CSV files in UTF-8, as [example/](example) does. All five have to be there, even
if one is only a header. Any of them may have a `note` column, but other unknown columns are refused.
Every amount is for one case.

| File | Columns |
|-|-|
| catalog.csv | `product`, `name`, `case_size`, `cost`, `list_price`, and optionally `category` |
| customers.csv | `customer`, `name`, and optionally `groups`, separated by `;` |
| contracts.csv | `id`, and a deal's columns. Its deals have the kind `contract` |
| discounts.csv | `id`, `kind`, and a deal's columns. A kind is any name, such as `promotion` |
| combinations.csv | `kinds`, such as `contract + promotion` |

| A deal's | Columns, of which unused ones can be left out |
|-|-|
| customers | `customer` or `group`. The group `everyone` has them all |
| products | `product` or `category`. The category `everything` has them all |
| effect | `price`, `percent_off` (5 means 5%) or `amount_off` |
| minimum, if any | `min_cases` or `min_units` |
| dates, if any | `from` and `to`, such as 2027-02-14. Both days count |

## The rules
A customer pays the lowest price that can be reached from the list price by any one deal, or by
deals that a row of combinations.csv allows together. A row allows at most one deal of each of its
kinds, and any of them may be left out. They apply in the row's order, each to the price that the one
before it left, and a percentage is rounded to the cent each time. A kind that combines with nothing
needs a row to itself. [NOTES.md](NOTES.md) has the finer points.

## What's proved
These hold for the data once it's been read. They're about runs that finish, and don't rule out a
crash.

**Prices**
- A step's price is the lowest that the rules allow, on each of its days and for each of its
  quantities. Just the deals for that customer and product count, and none of them is left out.
- Each day of the book and each quantity has exactly one price.
- Neighboring steps have different prices, and neighboring periods differ in some price.
- No price is above the list price or a contract's price that's in force, and ordering more never
  raises it.
- A book is only refused if the rules give 0.00 for some product and quantity, on one of its days.

**Reasons and margins**
- Each day and quantity of a step has one reason. Its deals may be used together and lead to the
  price, and the price would be higher without any one of them.
- Of the choices that give the same price, the reason is the first in NOTES.md's order. That the
  deals are read in order, with contracts first, is only tested.
- Neighboring quantities have different reasons, and neighboring dates differ in some reason.
- A margin is the row's price less that product's cost, and its percentage is of the price, to the
  nearest tenth.
- A customer gets a warning just if some product's price is below its cost, for some day of the book
  and some quantity. Its count is the number of those products.

**Pages and files**
- Both copies have one row for each step of each product, in order. The representative's row is the
  customer's, byte for byte, followed by the cells for that step's cost, margin and reasons.
- A customer's finished page is the same whatever the costs, the other customers and the deals that
  aren't meant for them. That page is the only one that's handed over to be saved under their name.
- A run that succeeds adds both copies for each customer that was asked for, for the dates that were
  asked for, and no other file. Given valid options, no other run exits with 0.
- Data is only accepted if each product has its own code and a cost, no two customers' ids are the
  same but for case, and no combination has a kind twice.
- In data that's accepted, no customer's id has more than 200 characters, so no page's name is longer
  than the 255 bytes that a disk usually allows.
- In data that's accepted, nobody misses a group's deal, and no product a category's, because the name
  has other capitals there, or an accent that was typed another way.

**Names without a deal**
- When books are written, there's one warning of each group and each category that no deal names,
  other than the group `everyone`, and none of any other name. Each is for just the customers or
  products that have the name, in their file's order, whichever dates and customers were asked for.
- These names are only looked for once the books are written and the warnings of prices below cost
  are given. So they never change a book or whether it's written, and a run that writes none gives
  no such warning.

That no price is 0.00 is checked on every run, which otherwise writes no book for anyone.

## What's only tested
- Reading the files: that each row is kept, that each cell becomes the right value, and that good
  files are accepted.
- The text of the headings, the cells and the messages. That includes how a price or a date is
  written, which rows a product's name and dates stand beside, the "below cost" mark, and turning the
  reasons that were found into lines, with the price after each deal.
- The order of the warnings of names, and their text, with its first id or code and its count.
- That the bytes of a page reach its file, and that a crash or a failing disk leaves all of the books
  or none.

test/model.py compares the written pages with a slow model of the rules, for each day and quantity:
the prices, the margins, which reasons are given and how they're merged, and each cell's heading.
It also compares the warnings of names.
test/size.sh writes a year's books for 100 customers and 2,000 products, in about 12 seconds.
test/growth.py checks that the time keeps in step with the numbers of customers and products.
