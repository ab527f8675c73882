# Reviews

## 7 Jan 2027, at 621347f
One small bug. No price, margin or reason was wrong for the deals that were read.

I ran the built program on the 22 given cases and about 170 small ones: the edges of amounts,
percentages, minimums, dates and `round_to`; rounding together with tiers and changes of cost; negative
margins; odd CSV; HTML in names; links; and odd values of `--out`. With 100 customers and 2,000
products, I tried two runs at once, killing a run, a write that fails, emptying an input during a run
and adding a file to `--out`. Each left all of the books or none. I read the HTML, but had no browser.

### Bug: `Everyone` is accepted as a second group beside `everyone`, and a shop silently misses a deal
With only headers in discounts.csv (`id,kind`) and combinations.csv (`kinds`), and any dates:

    catalog.csv     product,name,case_size,cost,list_price
                    B,Beans,12,14.00,20.00
    customers.csv   customer,name,groups
                    ann,Ann,Everyone
                    bo,Bo,
    contracts.csv   id,group,product,price
                    C-1,everyone,B,19.00
                    C-2,Everyone,B,18.00

- **Right answer:** exit 1 with a bad row, and no books. NOTES.md says that two groups, or two
  categories, can't differ just in capitals. The same files are refused if bo's cell says `everyone`,
  which NOTES.md says changes nothing.
- **What it did:** exit 0 with no warning. Ann's book says 18.00 and Bo's says 19.00.
- A user can be led there. If nobody lists `Everyone`, the message is `group "Everyone" isn't in
  customers.csv`, which invites adding it to each shop. A shop that's added later then misses the deal.
- A category `Everything` beside `everything` goes the same way: its deal only reaches the products
  that list it, with no warning.

### For the owner to decide
I saw each of these. They look deliberate, or no rule covers them, but they could hurt a user.
1. **A misnamed changes.csv gives the old prices with no warning.** With `Changes.csv` raising 20.00 to
   25.00 from 1 Feb, on a disk that heeds capitals, the book says 20.00 for all of February and March.
2. **One cheap product stops every shop's books.** Salt at 0.80 and one shop with a `round_to` of 1.00
   exit with 1 and write nothing, even for shops that don't round. This is NOTES.md's open question.
3. **A slip in `round_to` gets no warning while prices stay above cost.** With `5` for 5 cents, a
   contract price of 19.99 is printed as 15.00. Only the representative's copy shows why.
4. **An expired deal hides a mistyped group.** A shop in `cafe`, which only a deal that ended in 2020
   names, misses the deal for `cafes` with no warning.
5. **A contract price above the list price is ignored with no warning.** With 180.00 typed for 18.00,
   the shop's book has the list price of 20.00.
6. **A file that's cut short in its last cell is accepted.** A contract price cut from `18` to `1` is
   printed as 1.00, with just the warning of a price below cost. A row cut just before its `to`
   date never ends.
7. **Ditto marks in a note swallow rows.** If two rows in a hand-typed file each have a lone `"` as
   their note, CSV reads all between the marks as one cell. The second row's deal is lost, with exit 0.
8. **The list of bad rows stops at a row with the wrong number of cells,** and doesn't say so. With an
   unquoted `0,05` for `round_to` on line 2, bad rows on lines 3 and 4 only show on the next run.
   NOTES.md says that a run lists the file's bad rows, but a test expects this stop.
9. **Turkish capitals count as another name.** The groups `ısparta` and `ISPARTA`, or `izmir` and
   `İzmir`, are both accepted. The one that no deal names gets the usual warning.
10. **Expired deals slow every run.** With a weekly promotion on everything, a quarter's books for 100
    customers and 2,000 products take 21 s. With ten years of its old rows kept (520), they take 81 s.

## 7 Jan 2027, second review, at 38a3c39
One bug, in who can read the books. No price, margin or reason broke a rule. The code is the same as
in the review above, so its bug and its ten gaps still stand, and aren't repeated here.

I ran the built program on about 130 small cases: files as spreadsheets export them (byte-order marks,
UTF-16, Latin-1, semicolons, spare or repeated columns), two files joined, odd spellings of numbers,
invisible characters, the line numbers of bad rows, time zones, repeated options, one folder inside
another, and the permissions of `--out`. A copy of test/model.py agreed on 1,600 new seeds, with more
deals and with dates across a new year. Daily deals, daily changes, 400 tiers, 2,000 combinations,
20,000 customers and 200,000 products each took under 7 s, with the other sizes kept small. I had no
browser either, so nobody has checked the layout in print, or with names written right to left.

### Bug: an empty `--out` that's kept for one group ends up open to another
The owner makes a folder that only the representatives may read. Here their group is `staff`:

    mkdir -m 750 books && chgrp staff books
    price-books example --from 2027-01-01 --to 2027-03-31 --out books

- **Right answer:** `books` still belongs to `staff`, or the run is refused. README.md allows an empty
  folder, and nothing says that a run changes who may read it. The representatives' copies show the
  costs and every customer's terms, and only the folder protects them, since each file is mode 644.
- **What it did:** exit 0, with no word about it. `books` is still mode 750, but now has the primary
  group of whoever ran the command. So `staff` is locked out, and that other group is let in. The
  second matters where accounts share a primary group, such as `users`.
- An access list is lost too. A folder that let in one named user, and gave its group nothing, ended
  up with no list and with `r-x` for the group.
- I saw this in the folder's group, mode and access list, and didn't read it as a second user. A new
  `--out` inside the restricted folder, such as `books/q1`, leaves that folder as it was.

### For the owner to decide
I saw each of these, with exit 0 and no warning of it. They follow the rules, or no rule covers them.
1. **A new product gets its category's old increases.** With 5% on `cans` in 2025 and again in 2026, a
   product that's added in 2027 at 20.00 is printed at 22.05. So is one whose catalog price was brought
   up to date while those rows stayed. Its reason only says "List 22.05".
2. **A contract that's renewed at a higher price never takes effect if the old row has no `to`.** With
   17.00 from 2026 and 18.00 from 2027, the book for 2027 says 17.00, even if both rows have one id.
3. **Two shops with one name get books that can't be told apart.** The id is only in the file's name.
   The books of two branches called Corner Market differed in nothing but a price, 18.00 or 20.00, so
   a printed one could be left at the wrong branch. The representative's copies have no id either.
4. **A percentage that's written as a fraction is a hundred times too small.** A `percent_off` of
   `0.05`, meant as 5%, takes 20.00 to 19.99. A `list_percent` of `0.05` takes it to 20.01.
5. **A point between thousands is read as a decimal point if the last digit is 0.** A list price of
   `1.250` and a cost of `1.100` are printed as 1.25 and 1.10.
6. **Kinds may differ just in capitals, though groups and categories can't.** A row with `Promotion`
   for `promotion` is refused at first, but the message suggests a row of its own in combinations.csv.
   With that, its 10% no longer combines with a contract's 19.00, and the shop pays 18.00, not 17.10.
7. **One product can be listed twice, with codes that look the same.** `CAFÉ` with its accent typed in
   two ways gave two entries in a book, at the contract's 19.00 and a list price of 22.00. `B` and
   `b` are two products too.
8. **A slip into another group that has a deal gives the shop that group's terms,** as README.md warns.
   With `tier2` for `tier1`, its book said 16.00 and not 19.00.
