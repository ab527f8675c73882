#!/bin/sh
# Times the built program, $PROGRAM, on a year's books for a wholesaler with 2,000 products and 100
# customers, or as many as the first argument says. Each customer has 100 contract prices, and
# every other one has them rounded down.
set -e
customers=${1:-100}
mkdir in
cd in
awk -v customers="$customers" 'BEGIN {
  print "product,name,category,case_size,cost,list_price" > "catalog.csv"
  print "customer,name,groups,round_to" > "customers.csv"
  print "id,customer,product,price" > "contracts.csv"
  print "id,kind,group,product,category,percent_off,min_units,from,to" > "discounts.csv"
  print "kinds\ncontract + promotion\nquantity + promotion" > "combinations.csv"
  for (p = 0; p < 2000; p++) {
    printf "P%d,Product %d,c%d,%d,15.00,%d.99\n", p, p, p % 40, 6 + p % 19, 20 + p % 30 > "catalog.csv"
    month = 1 + p % 12
    printf "SALE%d,promotion,g%d,P%d,,10,,2027-%02d-05,2027-%02d-18\n", p, p % 7, p, month, month > "discounts.csv"
  }
  for (c = 0; c < 40; c++) for (tier = 1; tier <= 3; tier++)
    printf "Q%d-%d,quantity,everyone,,c%d,%d,%d,,\n", c, tier, c, 3 * tier, 100 * tier > "discounts.csv"
  print "SUMMER,promotion,everyone,,everything,2,,2027-07-01,2027-07-31" > "discounts.csv"
  for (c = 0; c < customers; c++) {
    printf "shop%d,Shop %d,g%d;g%d,%s\n", c, c, c % 7, (c + 3) % 7, c % 2 ? "0.05" : "" > "customers.csv"
    for (n = 0; n < 100; n++) printf "C%d,shop%d,P%d,19.50\n", c, c, (c + n * 19) % 2000 > "contracts.csv"
  }
}'
cd ..

start=$(date +%s)
"$PROGRAM" in --from 2027-01-01 --to 2027-12-31 --out out
echo "$customers customers took $(( $(date +%s) - start )) s"
test "$(ls out/customers | wc -l)" -eq "$customers"
test "$(ls out/representatives | wc -l)" -eq "$customers"
test "$(grep -c '<tbody>' out/customers/shop0.html)" -eq 2000
test "$(grep -c '[1-46-9]</b>' out/customers/shop1.html)" -eq 0
du -sh out
rm -r out
