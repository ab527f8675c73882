import ./sheets { BadSheet }
import ./spans { Span }
import ./timelines { Timeline }

const catalog = "product,name,case_size,cost,list_price,category\n"
const customers = "customer,name,groups\n"

const contracts =
  "id,customer,group,product,category,price,percent_off,min_cases,min_units,from,to\n"

const discounts = "id,kind,group,category,amount_off\n"

const changes_header = "product,category,from,list_price,list_percent,cost,cost_percent\n"

// Reads a small, valid set of files, with these rows added to one of them.
fn read_with(changed: Str, rows: Str) -> Wholesaler {
  read(
    file => file == changed,
    file => {
      text: Text = match file {
        "catalog.csv" => catalog + "BEANS,Beans,12,14.00,20.00,cans\n"
        "customers.csv" => customers + "ann,Ann's,cafes; north ;\n"
        "contracts.csv" => contracts
        "discounts.csv" => discounts + "P1,promotion,everyone,everything,0.50\n"
        "changes.csv" => changes_header
        else => "kinds\ncontract + promotion\n"
      }

      if file == changed { text + rows } else { text }
    },
  )
}

// The problem with one added row, without the file's name and the line.
fn refusal(file: Str, row: Str) -> Text {
  _ = read_with(file, row) catch bad {
    expect bad.problems.size == 1 and bad.problems[0].starts_with("{file}: line ")
    return bad.problems[0].split_text(": ").list()[2]
  }

  "accepted"
}

test "the files are read as they're written" {
  found = read_with(
    "contracts.csv",
    "C1,ann,,BEANS,,18.00,,,100,1970-01-02,1970-01-31\nC1,,north,,cans,,2.5,3,,,",
  )
  always = Span { first: -719_528, last: 2_932_896 }
  expect found.products == [
    Product {
      code: "BEANS",
      name: "Beans",
      category: "cans",
      case_size: 12,
      list_price: Timeline(20.00),
    },
  ]
  expect found.costs.get("BEANS") == Timeline(14.00)
  expect found.customers == [Customer { id: "ann", name: "Ann's", groups: ["cafes", "north"] }]
  expect found.combinations == [Combination { kinds: ["contract", "promotion"] }]
  expect found.deals.all.map(deal => "{deal.id} {deal.kind}")
    == ["C1 contract", "C1 contract", "P1 promotion"]
  expect found.deals.all.map(deal => deal.audience)
    == [:customer("ann"), :group("north"), :everyone]
  expect found.deals.all.map(deal => deal.scope)
    == [:product("BEANS"), :category("cans"), :everything]
  expect found.deals.all.map(deal => deal.days) == [Span { first: 1, last: 30 }, always, always]
  expect found.deals.all.map(deal => deal.minimum) == [:units(100), :cases(3), :cases(1)]
  expect found.deals.all.map(deal => deal.effect)
    == [:fixed_price(18.00), :percent_off(2.5), :amount_off(0.50)]
}

test "mistakes in the catalog" {
  expect refusal("catalog.csv", "BEANS,More,6,1,2,") == `product "BEANS" is listed twice`
  expect refusal("catalog.csv", "RICE,Rice,6,,2,") == "cost is blank"
  expect refusal("catalog.csv", "RICE,Rice,0,1,2,")
    == `case_size "0" isn't a whole number of 1 or more`
  expect refusal("catalog.csv", "RICE,Rice,6,1,0,") == `list_price "0" has to be more than 0.00`
  expect refusal("catalog.csv", "RICE,Rice,6,1,2,everything")
    == `category "everything" is reserved for deals on the whole catalog`
}

test "a customer's id has to be safe as a file's name" {
  expect refusal("customers.csv", "ANN,Other,") == `customer "ANN" is listed twice, ignoring case`
  expect refusal("customers.csv", "../bo,Bo,")
    == `customer "../bo" may only have the letters A to Z, digits, - and _`

  // These are 300 bytes, but not too many characters.
  expect refusal("customers.csv", "{"\u{e9}".repeat(150)},Bo,").ends_with("digits, - and _")
}

test "a deal has to say who and what it's for" {
  expect refusal("contracts.csv", "C1,,,BEANS,,18,,,,,") == "fill in customer or group"
  expect refusal("contracts.csv", "C1,ann,,,,18,,,,,") == "fill in product or category"
  expect refusal("contracts.csv", "C1,ann,north,BEANS,,18,,,,,")
    == "fill in customer or group, but not both"
  expect refusal("contracts.csv", "C1,everyone,,BEANS,,18,,,,,")
    == `customer "everyone" isn't in customers.csv`
  expect refusal("contracts.csv", "C1,,nroth,BEANS,,18,,,,,")
    == `group "nroth" isn't in customers.csv`
  expect refusal("contracts.csv", "C1,ann,,beans,,18,,,,,")
    == `product "beans" isn't in catalog.csv`
  expect refusal("contracts.csv", "C1,ann,,,BEANS,18,,,,,")
    == `category "BEANS" isn't in catalog.csv`
}

test "a deal has one effect, at most one minimum, and dates in order" {
  expect refusal("contracts.csv", "C1,ann,,BEANS,,,,,,,")
    == "fill in price or percent_off or amount_off"
  expect refusal("contracts.csv", "C1,ann,,BEANS,,18,5,,,,")
    == "fill in price or percent_off, but not both"
  expect refusal("contracts.csv", "C1,ann,,BEANS,,18,,1,12,,")
    == "fill in min_cases or min_units, but not both"
  expect refusal("contracts.csv", "C1,ann,,BEANS,,18,,,,2027-01-02,2027-01-01")
    == "it ends before it starts"
  expect refusal("contracts.csv", "C1,ann,,BEANS,,18,,,,2027-01-02,2027-01-02") == "accepted"
}

test "a misspelled kind is caught in either file" {
  expect refusal("discounts.csv", "P2,promo,everyone,cans,1")
    .starts_with(`kind "promo" isn't in combinations.csv.`)
  expect read_with("combinations.csv", "contract + promo") fails BadSheet {
    problems: [`combinations.csv: nothing in discounts.csv has the kind "promo"`],
  }
}

test "a discount may have the kind contract, but only if a combination has it" {
  expect refusal("discounts.csv", "C1,contract,everyone,cans,1") == "accepted"
  expect read(
    file => file != "changes.csv",
    file => match file {
      "catalog.csv" => catalog
      "customers.csv" => customers
      "contracts.csv" => contracts
      "discounts.csv" => discounts + "C1,contract,everyone,everything,1"
      else => "kinds"
    },
  ) fails BadSheet {
    problems: [
      `discounts.csv: line 2: kind "contract" isn't in combinations.csv. If it combines with nothing, give it a row of its own there`,
    ],
  }
}

test "a combination can't use a kind twice, or have a blank one" {
  expect refusal("combinations.csv", "promotion + promotion")
    == `kinds "promotion + promotion" has the same kind twice`
  expect refusal("combinations.csv", "promotion +")
    == `kinds "promotion +" needs a kind on each side of a +`
}

test "a space of any kind around a name is ignored, so it can't cost anyone a deal" {
  space = each(" ", "\t", "\u{a0}", "\u{202f}", "\u{3000}")
  bo = read_with("customers.csv", "bo,Bo,{space}cafes{space};{space}north{space}").customers[1]
  expect bo.groups == ["cafes", "north"]
  expect read_with("catalog.csv", "PEAS,Peas,6,1,2,cans{space}").products[1].category == "cans"
  expect read_with("combinations.csv", "promotion{space}+{space}contract").combinations[1].kinds
    == ["promotion", "contract"]
  expect refusal("catalog.csv", "BEANS{space},More,6,1,2,") == `product "BEANS" is listed twice`
  expect refusal("catalog.csv", "RICE,{space},6,1,2,") == "name is blank"
}

test "a group or a category can't be spelled two ways, since a deal would only reach one" {
  differs = "only in capitals, or in how an accent was typed"
  expect refusal("customers.csv", "bo,Bo,south;Cafes")
    == "group \"Cafes\" differs from \"cafes\" {differs}"
  expect refusal("customers.csv", "bo,Bo,caf\u{e9}s\ncy,Cy,cafe\u{301}s")
    == "group \"cafe\u{301}s\" differs from \"caf\u{e9}s\" {differs}"
  expect refusal("catalog.csv", "PEAS,Peas,6,1,2,CANS")
    == "category \"CANS\" differs from \"cans\" {differs}"

  expect refusal("customers.csv", "bo,Bo,cafes;cafes;caf\u{e9}s;Cans") == "accepted"
  expect refusal("catalog.csv", "PEAS,Peas,6,1,2,cans\nTEA,Tea,6,1,2,Cafes") == "accepted"
}

test "a kind can't be spelled two ways either, and contract always is one" {
  differs = "only in capitals, or in how an accent was typed"
  expect refusal("combinations.csv", "r\u{e9}duction + re\u{301}duction")
    == "kind \"re\u{301}duction\" differs from \"r\u{e9}duction\" {differs}"
  expect refusal("combinations.csv", "promotion + CONTRACT")
    == "kind \"CONTRACT\" differs from \"contract\" {differs}"

  // Only the first spelling of a new kind gets the advice to add a row.
  expect read_with(
    "discounts.csv",
    "R1,rebate,everyone,cans,1\nR2,Rebate,everyone,cans,1",
  ) fails BadSheet {
    problems: [
      `discounts.csv: line 3: kind "rebate" isn't in combinations.csv. If it combines with nothing, give it a row of its own there`,
      `discounts.csv: line 4: kind "Rebate" differs from "rebate" only in capitals, or in how an accent was typed`,
    ],
  }
}

test "wherever a built-in name can be typed, it's refused in any other capitals" (capitals: u16) {
  (file, sort, name, row): (Str, Str, Str, Str) = each(
    ("customers.csv", "group", "everyone", "bo,Bo,north;?"),
    ("contracts.csv", "group", "everyone", "C1,,?,BEANS,,18,,,,,"),
    ("discounts.csv", "group", "everyone", "P2,promotion,?,cans,1"),
    ("catalog.csv", "category", "everything", "PEAS,Peas,6,1,2,?"),
    ("contracts.csv", "category", "everything", "C1,ann,,,?,18,,,,,"),
    ("discounts.csv", "category", "everything", "P2,promotion,north,?,1"),
    ("changes.csv", "category", "everything", ",?,2027-03-01,21,,,"),
    ("combinations.csv", "kind", "contract", "promotion + ?"),
    ("discounts.csv", "kind", "contract", "P2,?,north,cans,1"),
  )

  var typed = ""
  for at in 0..name.size {
    letter = name[at..at + 1]
    if (capitals >> at) & 1 == 1 { typed.add(letter.upper_ascii()) } else { typed.add(letter) }
  }

  if typed == name { return }
  expect refusal(file, row.replace("?", typed))
    == "{sort} \"{typed}\" differs from \"{name}\" only in capitals, or in how an accent was typed"
}

test "a change is read as it's written" {
  found = read_with("changes.csv", "BEANS,,1970-01-03,30,,,-50%\n,everything,1970-01-02,,+2.5,10,")
  expect [0, 1, 2].map(day => found.products[0].list_price.look_up(day)) == [20.00, 20.50, 30.00]
  expect [0, 1, 2].map(day => found.costs["BEANS"].look_up(day)) == [14.00, 10.00, 5.00]
}

test "a change has to say what it's for, and from when" {
  expect refusal("changes.csv", ",,2027-03-01,21,,,") == "fill in product or category"
  expect refusal("changes.csv", "BEANS,cans,2027-03-01,21,,,")
    == "fill in product or category, but not both"
  expect refusal("changes.csv", "OLI,,2027-03-01,,,44.50,") == `product "OLI" isn't in catalog.csv`
  expect refusal("changes.csv", ",Cans,2027-03-01,21,,,") == `category "Cans" isn't in catalog.csv`
  expect refusal("changes.csv", "BEANS,,,21,,,") == "from is blank"
  expect refusal("changes.csv", "BEANS,,2027-02-29,21,,,")
    == `from "2027-02-29" isn't a date such as 2027-01-31`
}

test "a change has an amount or a percentage for one figure or both" {
  for (cells, expected) in [
    (",,,", "fill in list_price or list_percent or cost or cost_percent"),
    ("21,5,,", "fill in list_price or list_percent, but not both"),
    (",,44.50,5", "fill in cost or cost_percent, but not both"),
    ("0,,,", `list_price "0" has to be more than 0.00`),
    (",,1000000000000,", `cost "1000000000000" has to be from 0.00 to 999999999999.99`),
    (",,,-100", `cost_percent "-100" has to be above -100`),
    (",1.125,,", `list_percent "1.125" isn't a percentage with at most two decimals, such as 12.5`),
    (",-99.98,,", "it takes the list price of BEANS to 0.00"),
    (",5000000000000,,", "it takes the list price of BEANS to a trillion or more"),
    (",,,90000000000000000", "it takes the cost of BEANS to a trillion or more"),
    (",-99.97,,-99.99", "accepted"),
    (",250,0,", "accepted"),
  ] {
    expect refusal("changes.csv", "BEANS,,2027-03-01,{cells}") == expected
  }
}

test "a figure can't be changed twice for the same date and product or category" {
  scope = each("BEANS,", ",cans", ",everything")
  first = "{scope},2027-03-01,21,,,\n{scope},2027-03-01,,,15,\n{scope},2027-03-02,22,,16,"
  expect refusal("changes.csv", first) == "accepted"
  expect refusal("changes.csv", "{first}\n{scope},2027-03-01,,5,,")
    == "line 2 already changes this list price on that date"
  expect refusal("changes.csv", "{first}\n{scope},2027-03-01,,,15,")
    == "line 3 already changes this cost on that date"
}

test "every bad change is listed once, in the file's order, up to a row that isn't CSV" {
  rows = [
    "BEANS,,2027-09-01,,-99.99,,90000000000000000",
    "BEANS,,2027-08-01,,,,",
    ",cans,2027-07-01,,-99.99,,",
    ",cans,2027-07-02,,5,,",
    "BEANS",
  ]

  expect read_with("changes.csv", rows.join("\n")) fails BadSheet {
    problems: [
      "changes.csv: line 2: it takes the list price of BEANS to 0.00",
      "changes.csv: line 3: fill in list_price or list_percent or cost or cost_percent",
      "changes.csv: line 4: it takes the list price of BEANS to 0.00",
      "changes.csv: line 6: a row has a different number of cells than the header",
    ],
  }
}
