# Reviews

## 7 Jan 2027, at 621347f
One small bug. No price, margin or reason was wrong for the deals that were read.

I ran the built program on the 22 given cases and about 170 small ones: the edges of amounts,
percentages, minimums, dates and `round_to`; rounding together with tiers and changes of cost; negative
margins; odd CSV; HTML in names; links; and odd values of `--out`. With 100 customers and 2,000
products, I tried two runs at once, killing a run, a write that fails, emptying an input during a run
and adding a file to `--out`. Each left all of the books or none. I read the HTML, but had no browser.

### Bug: `Everyone` is accepted as a second group beside `everyone`, and a shop silently misses a deal
With only headers in discounts.csv (`id,kind`) and combinations.csv (`kinds`), and any dates:

    catalog.csv     product,name,case_size,cost,list_price
                    B,Beans,12,14.00,20.00
    customers.csv   customer,name,groups
                    ann,Ann,Everyone
                    bo,Bo,
    contracts.csv   id,group,product,price
                    C-1,everyone,B,19.00
                    C-2,Everyone,B,18.00

- **Right answer:** exit 1 with a bad row, and no books. NOTES.md says that two groups, or two
  categories, can't differ just in capitals. The same files are refused if bo's cell says `everyone`,
  which NOTES.md says changes nothing.
- **What it did:** exit 0 with no warning. Ann's book says 18.00 and Bo's says 19.00.
- A user can be led there. If nobody lists `Everyone`, the message is `group "Everyone" isn't in
  customers.csv`, which invites adding it to each shop. A shop that's added later then misses the deal.
- A category `Everything` beside `everything` goes the same way: its deal only reaches the products
  that list it, with no warning.

### For the owner to decide
I saw each of these. They look deliberate, or no rule covers them, but they could hurt a user.
1. **A misnamed changes.csv gives the old prices with no warning.** With `Changes.csv` raising 20.00 to
   25.00 from 1 Feb, on a disk that heeds capitals, the book says 20.00 for all of February and March.
2. **One cheap product stops every shop's books.** Salt at 0.80 and one shop with a `round_to` of 1.00
   exit with 1 and write nothing, even for shops that don't round. This is NOTES.md's open question.
3. **A slip in `round_to` gets no warning while prices stay above cost.** With `5` for 5 cents, a
   contract price of 19.99 is printed as 15.00. Only the representative's copy shows why.
4. **An expired deal hides a mistyped group.** A shop in `cafe`, which only a deal that ended in 2020
   names, misses the deal for `cafes` with no warning.
5. **A contract price above the list price is ignored with no warning.** With 180.00 typed for 18.00,
   the shop's book has the list price of 20.00.
6. **A file that's cut short in its last cell is accepted.** A contract price cut from `18` to `1` is
   printed as 1.00, with just the warning of a price below cost. A row cut just before its `to`
   date never ends.
7. **Ditto marks in a note swallow rows.** If two rows in a hand-typed file each have a lone `"` as
   their note, CSV reads all between the marks as one cell. The second row's deal is lost, with exit 0.
8. **The list of bad rows stops at a row with the wrong number of cells,** and doesn't say so. With an
   unquoted `0,05` for `round_to` on line 2, bad rows on lines 3 and 4 only show on the next run.
   NOTES.md says that a run lists the file's bad rows, but a test expects this stop.
9. **Turkish capitals count as another name.** The groups `ısparta` and `ISPARTA`, or `izmir` and
   `İzmir`, are both accepted. The one that no deal names gets the usual warning.
10. **Expired deals slow every run.** With a weekly promotion on everything, a quarter's books for 100
    customers and 2,000 products take 21 s. With ten years of its old rows kept (520), they take 81 s.
