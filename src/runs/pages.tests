// What the two copies of a book say.

import server/scenarios { CommandResult, read_file, run_command, write_file }
import ../main { Files, example, first_quarter, rows_of, with_files, wrote_one }

test "each customer gets a book of their own prices" with scenarios {
  with_files(example, () => {
    expect run_command("{first_quarter} --out out") == CommandResult {
      stdout: "Wrote books for 2 customers to out\n",
      stderr: "warning: luna can buy 1 product below cost\n",
    }

    expect rows_of("out/customers/corner.html")[..6] == [
      "Black beans, 400 g BEANS, case of 12 | 1 Jan 2027 – 31 Jan 2027 | 1–41 | 18.00",
      "42 or more | 17.60",
      "1 Feb 2027 – 28 Feb 2027 | 1–41 | 17.00",
      "42 or more | 16.60",
      "1 Mar 2027 – 31 Mar 2027 | 1–41 | 18.00",
      "42 or more | 17.60",
    ]

    expect rows_of("out/customers/luna.html").last_items(2) == [
      "Olive oil, 1 l OIL, case of 6 | 1 Jan 2027 – 28 Feb 2027 | 1 or more | 43.00",
      "1 Mar 2027 – 31 Mar 2027 | 1 or more | 38.70",
    ]
  })
}

test "the representative's copy adds margins and reasons to the same rows" with scenarios {
  with_files(example, () => {
    expect run_command("{first_quarter} --out out").exit_code == 0
    rows = rows_of("out/representatives/corner.confidential.html")
    customer_rows = rows_of("out/customers/corner.html")
    expect rows.size == customer_rows.size
    for at, row in rows { expect row.starts_with("{customer_rows[at]} | ") }

    expect rows[1]
      == "42 or more | 17.60 | 14.00 | 3.60 | 20.5% | List 20.00 → 17.60 (quantity CANS-PALLET, 12% off)"
    expect rows[2]
      == [
        "1 Feb 2027 – 28 Feb 2027 | 1–41 | 17.00 | 14.00 | 3.00 | 17.6% |",
        "1 Feb 2027 – 14 Feb 2027: List 20.00 → 18.00 (contract C-101) → 17.00 (promotion WINTER, 1.00 off)",
        "15 Feb 2027 – 28 Feb 2027: List 20.00 → 18.00 (contract C-101) → 17.00 (promotion BEAN-DAYS, 1.00 off)",
      ].join(" ")
    expect rows_of("out/representatives/luna.confidential.html").last()
      == "1 Mar 2027 – 31 Mar 2027 | 1 or more | 38.70 | 41.00 | -2.30 below cost | -5.9% | List 54.00 → 43.00 (contract C-102) → 38.70 (promotion NEW-OIL, 10% off)"
  })
}

test "deals only combine as a row allows, and in its order" with scenarios {
  files = Files {
    catalog: """
      product,name,case_size,cost,list_price
      TEA,Tea,12,8.59,10.10
      COCOA,Cocoa,12,8.60,10.10
      """,
    discounts: """
      id,kind,group,category,percent_off,amount_off,min_cases
      P-1,promotion,everyone,everything,,1.00,
      Q-10,quantity,everyone,everything,5,,10
      R-1,rebate,everyone,everything,,0.50,
      """,
    combinations: "kinds\nquantity + promotion\nrebate",
  }

  with_files(files, () => {
    expect run_command("{first_quarter} --out out")
      == CommandResult { stdout: wrote_one, stderr: "warning: ann can buy 1 product below cost\n" }
    expect rows_of("out/customers/ann.html")[..2]
      == ["Tea TEA, case of 12 | 1 Jan 2027 – 31 Mar 2027 | 1–9 | 9.10", "10 or more | 8.59"]
  })
}

test "two shops with one name are told apart by their ids" with scenarios {
  files = Files {
    customers: "customer,name\nnorth,Corner Market\nsouth,Corner Market",
    contracts: "id,customer,product,price\nC-1,north,BEANS,18.00",
  }

  with_files(files, () => {
    expect run_command("{first_quarter} --out out")
      == CommandResult { stdout: "Wrote books for 2 customers to out\n" }

    for id in ["north", "south"] {
      for (file, copy_name) in [
        ("customers/{id}.html", "Price book"),
        ("representatives/{id}.confidential.html", "Representative&#39;s copy"),
      ] {
        page = read_file("out/{file}") else panic("{file} is missing")
        expect page.contains("<title>{copy_name} for Corner Market ({id})</title>")
        expect page.contains("<h1>{copy_name} for Corner Market ({id})</h1>")
      }
    }
  })
}

test "costs and other customers' deals don't change a byte of a book" with scenarios {
  with_files(example, () => {
    expect run_command("{first_quarter} --out before").exit_code == 0
    write_file("in/catalog.csv", example.catalog.replace("14.00", "19.99"))
    for_luna = "SECRET,luna,,BEANS,15.00,2027-01-20,2027-02-05\nCAFES,,cafes,TOMATO,21.00,,\n"
    write_file("in/contracts.csv", example.contracts + for_luna)
    expect run_command("{first_quarter} --out after").exit_code == 0
    expect read_file("after/customers/corner.html") == read_file("before/customers/corner.html")
    expect read_file("after/customers/luna.html") != read_file("before/customers/luna.html")
  })
}
