# Customer Price Books

Writes each wholesale customer's own price book, merging contracts, promotions and quantity
discounts into one ladder per product. Each book is an HTML page to print or send. The
representative's copy has the same rows, and adds the cost, the margin and the reason for each price.

    stet build -o tmp/price-books
    tmp/price-books example --from 2027-01-01 --to 2027-03-31 --out tmp/books

That writes `customers/ID.html` and `representatives/ID.confidential.html` in tmp/books, which has to
be new or empty. For only some customers, add `--customer ID` for each. In Corner Market's book, a
contract, two promotions and two quantity discounts on beans come to this:

| Dates | Cases | Price per case |
|-|-:|-:|
| 1 Jan 2027 – 31 Jan 2027 | 1–41 | 18.00 |
| | 42 or more | 17.60 |
| 1 Feb 2027 – 28 Feb 2027 | 1–41 | 17.00 |
| | 42 or more | 16.60 |
| 1 Mar 2027 – 31 Mar 2027 | 1–41 | 18.00 |
| | 42 or more | 17.60 |

It exits with 1 for a mistake in the data, 2 for a bad option or a file that can't be read, and 3 if
the books can't be written. A price below cost only gets a warning.

## The files
The folder has five CSV files in UTF-8, as [example/](example) does. All five have to be there, even
if one is only a header. Any of them may have a `note` column, but other unknown columns are refused.
Every amount is for one case.

| File | Columns |
|-|-|
| catalog.csv | `product`, `name`, `case_size`, `cost`, `list_price`, and optionally `category` |
| customers.csv | `customer`, `name`, and optionally `groups`, separated by `;` |
| contracts.csv | `id`, and a deal's columns. Its deals have the kind `contract` |
| discounts.csv | `id`, `kind`, and a deal's columns. A kind is any name, such as `promotion` |
| combinations.csv | `kinds`, such as `contract + promotion` |

| A deal's | Columns, of which unused ones can be left out |
|-|-|
| customers | `customer` or `group`. The group `everyone` has them all |
| products | `product` or `category`. The category `everything` has them all |
| effect | `price`, `percent_off` (5 means 5%) or `amount_off` |
| minimum, if any | `min_cases` or `min_units` |
| dates, if any | `from` and `to`, such as 2027-02-14. Both days count |

## The rules
A customer pays the lowest price that can be reached from the list price by any one deal, or by
deals that a row of combinations.csv allows together. A row allows at most one deal of each of its
kinds, and any of them may be left out. They apply in the row's order, each to the price that the one
before it left, and a percentage is rounded to the cent each time. A kind that combines with nothing
needs a row to itself. [NOTES.md](NOTES.md) has the finer points, and the open questions.

## What's proved
These hold for the data once it's been read, and for the ladders before they're laid out as a page.
- A step's price is the lowest that the rules allow, on each of its days and for each of its
  quantities. Just the deals for that customer and product count, and none of them is left out.
- Each day of the book and each quantity has exactly one price.
- Neighboring steps have different prices, and neighboring periods differ in some price.
- No price is above the list price or a contract's price that's in force, and ordering more never
  raises it.
- The deals that are found as a reason may be used together, and lead to the price that the rules give.
- A customer's finished page is the same whatever the costs, the other customers and the deals that
  aren't meant for them.

That no price is 0.00 is checked on every run, which otherwise writes nothing.

## What's only tested
Reading the files, printing the ladders and reasons, the margins and warnings, putting each page in
the right file, and that a crash or a failing disk leaves all of the books or none. test/model.py
compares the written pages with a slow model of the rules, for each day and quantity.
test/size.sh writes a year's books for 100 customers and 2,000 products, in about 12 seconds.
