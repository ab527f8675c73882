#!/bin/sh
# Checks that the built program, $PROGRAM, doesn't take a broken link for having no changes.csv, and
# still follows a good one, whose file then counts as read.
set -e
mkdir linked
cd linked
printf 'product,name,case_size,cost,list_price\nTEA,Tea,12,8.00,10.00\n' > catalog.csv
printf 'customer,name\nsol,Cafe Sol\n' > customers.csv
echo id > contracts.csv
echo id,kind > discounts.csv
echo kinds > combinations.csv
ln -s spring.csv changes.csv
cd ..

status=0
"$PROGRAM" linked --from 2027-01-01 --to 2027-03-31 --out linked-books 2> linked-error || status=$?
test "$status" -eq 2
test "$(cat linked-error)" = "linked/changes.csv: no such file or folder"
test ! -e linked-books

printf 'product,from,list_price\nTEA,2027-03-01,12.34\n' > linked/spring.csv
ln -s missing.csv linked/broken.csv
ln -s ../linked-error linked/outside.csv
"$PROGRAM" linked --from 2027-01-01 --to 2027-03-31 --out linked-books 2> linked-warnings
grep -q 12.34 linked-books/customers/sol.html
printf 'warning: the file "%s" wasn'\''t read\n' broken.csv outside.csv | diff - linked-warnings
