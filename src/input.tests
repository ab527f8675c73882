const catalog = "product,name,case_size,cost,list_price,category\n"
const customers = "customer,name,groups\n"

const contracts =
  "id,customer,group,product,category,price,percent_off,min_cases,min_units,from,to\n"

const discounts = "id,kind,group,category,amount_off\n"

// Reads a small, valid set of files, with these rows added to one of them.
fn read_with(changed: Str, rows: Str) -> Wholesaler {
  read(file => {
    text: Text = match file {
      "catalog.csv" => catalog + "BEANS,Beans,12,14.00,20.00,cans\n"
      "customers.csv" => customers + "ann,Ann's,cafes; north ;\n"
      "contracts.csv" => contracts
      "discounts.csv" => discounts + "P1,promotion,everyone,everything,0.50\n"
      else => "kinds\ncontract + promotion\n"
    }

    if file == changed { text + rows } else { text }
  })
}

// The problem with one added row, without the file's name and the line.
fn refusal(file: Str, row: Str) -> Text {
  _ = read_with(file, row) catch bad {
    expect bad.problems.size == 1 and bad.problems[0].starts_with("{file}: line ")
    return bad.problems[0].split_text(": ").list()[2]
  }

  "accepted"
}

test "the files are read as they're written" {
  found = read_with(
    "contracts.csv",
    "C1,ann,,BEANS,,18.00,,,100,1970-01-02,1970-01-31\nC1,,north,,cans,,2.5,3,,,",
  )
  always = Span { first: -719_528, last: 2_932_896 }
  expect found.products == [
    Product {
      code: "BEANS",
      name: "Beans",
      category: "cans",
      case_size: 12,
      list_price: Timeline(20.00),
    },
  ]
  expect found.costs.get("BEANS") == Timeline(14.00)
  expect found.customers == [Customer { id: "ann", name: "Ann's", groups: ["cafes", "north"] }]
  expect found.combinations == [Combination { kinds: ["contract", "promotion"] }]
  expect found.deals.all.map(deal => "{deal.id} {deal.kind}")
    == ["C1 contract", "C1 contract", "P1 promotion"]
  expect found.deals.all.map(deal => deal.audience)
    == [:customer("ann"), :group("north"), :everyone]
  expect found.deals.all.map(deal => deal.scope)
    == [:product("BEANS"), :category("cans"), :everything]
  expect found.deals.all.map(deal => deal.days) == [Span { first: 1, last: 30 }, always, always]
  expect found.deals.all.map(deal => deal.minimum) == [:units(100), :cases(3), :cases(1)]
  expect found.deals.all.map(deal => deal.effect)
    == [:fixed_price(18.00), :percent_off(2.5), :amount_off(0.50)]
}

test "mistakes in the catalog" {
  expect refusal("catalog.csv", "BEANS,More,6,1,2,") == `product "BEANS" is listed twice`
  expect refusal("catalog.csv", "RICE,Rice,6,,2,") == "cost is blank"
  expect refusal("catalog.csv", "RICE,Rice,0,1,2,")
    == `case_size "0" isn't a whole number of 1 or more`
  expect refusal("catalog.csv", "RICE,Rice,6,1,0,") == `list_price "0" has to be more than 0.00`
  expect refusal("catalog.csv", "RICE,Rice,6,1,2,everything")
    == `category "everything" is reserved for deals on the whole catalog`
}

test "a customer's id has to be safe as a file's name" {
  expect refusal("customers.csv", "ANN,Other,") == `customer "ANN" is listed twice, ignoring case`
  expect refusal("customers.csv", "../bo,Bo,")
    == `customer "../bo" may only have the letters A to Z, digits, - and _`

  // These are 300 bytes, but not too many characters.
  expect refusal("customers.csv", "{"\u{e9}".repeat(150)},Bo,").ends_with("digits, - and _")
}

test "a deal has to say who and what it's for" {
  expect refusal("contracts.csv", "C1,,,BEANS,,18,,,,,") == "fill in customer or group"
  expect refusal("contracts.csv", "C1,ann,,,,18,,,,,") == "fill in product or category"
  expect refusal("contracts.csv", "C1,ann,north,BEANS,,18,,,,,")
    == "fill in customer or group, but not both"
  expect refusal("contracts.csv", "C1,everyone,,BEANS,,18,,,,,")
    == `customer "everyone" isn't in customers.csv`
  expect refusal("contracts.csv", "C1,,nroth,BEANS,,18,,,,,")
    == `group "nroth" isn't in customers.csv`
  expect refusal("contracts.csv", "C1,ann,,beans,,18,,,,,")
    == `product "beans" isn't in catalog.csv`
  expect refusal("contracts.csv", "C1,ann,,,BEANS,18,,,,,")
    == `category "BEANS" isn't in catalog.csv`
}

test "a deal has one effect, at most one minimum, and dates in order" {
  expect refusal("contracts.csv", "C1,ann,,BEANS,,,,,,,")
    == "fill in price or percent_off or amount_off"
  expect refusal("contracts.csv", "C1,ann,,BEANS,,18,5,,,,")
    == "fill in price or percent_off, but not both"
  expect refusal("contracts.csv", "C1,ann,,BEANS,,18,,1,12,,")
    == "fill in min_cases or min_units, but not both"
  expect refusal("contracts.csv", "C1,ann,,BEANS,,18,,,,2027-01-02,2027-01-01")
    == "it ends before it starts"
  expect refusal("contracts.csv", "C1,ann,,BEANS,,18,,,,2027-01-02,2027-01-02") == "accepted"
}

test "a misspelled kind is caught in either file" {
  expect refusal("discounts.csv", "P2,promo,everyone,cans,1")
    .starts_with(`kind "promo" isn't in combinations.csv.`)
  expect read_with("combinations.csv", "contract + promo") fails BadSheet {
    problems: [`combinations.csv: nothing in discounts.csv has the kind "promo"`],
  }
}

test "a combination can't use a kind twice, or have a blank one" {
  expect refusal("combinations.csv", "promotion + promotion")
    == `kinds "promotion + promotion" has the same kind twice`
  expect refusal("combinations.csv", "promotion +")
    == `kinds "promotion +" needs a kind on each side of a +`
}

test "a space of any kind around a name is ignored, so it can't cost anyone a deal" {
  space = each(" ", "\t", "\u{a0}", "\u{202f}", "\u{3000}")
  bo = read_with("customers.csv", "bo,Bo,{space}cafes{space};{space}north{space}").customers[1]
  expect bo.groups == ["cafes", "north"]
  expect read_with("catalog.csv", "PEAS,Peas,6,1,2,cans{space}").products[1].category == "cans"
  expect read_with("combinations.csv", "promotion{space}+{space}contract").combinations[1].kinds
    == ["promotion", "contract"]
  expect refusal("catalog.csv", "BEANS{space},More,6,1,2,") == `product "BEANS" is listed twice`
  expect refusal("catalog.csv", "RICE,{space},6,1,2,") == "name is blank"
}

test "a group or a category can't be spelled two ways, since a deal would only reach one" {
  differs = "only in capitals, or in how an accent was typed"
  expect refusal("customers.csv", "bo,Bo,south;Cafes")
    == "group \"Cafes\" differs from \"cafes\" {differs}"
  expect refusal("customers.csv", "bo,Bo,caf\u{e9}s\ncy,Cy,cafe\u{301}s")
    == "group \"cafe\u{301}s\" differs from \"caf\u{e9}s\" {differs}"
  expect refusal("catalog.csv", "PEAS,Peas,6,1,2,CANS")
    == "category \"CANS\" differs from \"cans\" {differs}"

  expect refusal("customers.csv", "bo,Bo,cafes;cafes;caf\u{e9}s;Cans") == "accepted"
  expect refusal("catalog.csv", "PEAS,Peas,6,1,2,cans\nTEA,Tea,6,1,2,Cafes") == "accepted"
}
