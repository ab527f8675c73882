// List prices and costs that changes.csv changes.

import server/scenarios { CommandResult, read_file, run_command, write_file }
import ../main { Files, first_quarter, rows_of, with_files, wrote_one }

const header = "product,category,from,list_price,list_percent,cost,cost_percent"

const beans_and_oil = Files {
  catalog: """
    product,name,category,case_size,cost,list_price
    BEANS,Black beans,cans,12,14.00,20.00
    OIL,Olive oil,,6,41.00,54.00
    """,
  contracts: "id,customer,product,price\nC-101,ann,BEANS,18.00\nC-102,ann,OIL,43.00",
}

test "a contract keeps its one row through an increase, and the copy shows each cost"
    with scenarios {
  changes = """
    {header}
    ,cans,2027-02-15,,5,,6
    OIL,,2027-03-01,58.00,,44.50,
    """

  with_files(Files { ..beans_and_oil, changes }, () => {
    expect run_command("{first_quarter} --out out") == CommandResult {
      stdout: wrote_one,
      stderr: """
        warning: ann can buy 1 product below cost
        warning: no deal names the category "cans", given to BEANS

        """,
    }

    expect rows_of("out/customers/ann.html") == [
      "Black beans BEANS, case of 12 | 1 Jan 2027 – 31 Mar 2027 | 1 or more | 18.00",
      "Olive oil OIL, case of 6 | 1 Jan 2027 – 31 Mar 2027 | 1 or more | 43.00",
    ]

    [beans, oil] = rows_of("out/representatives/ann.confidential.html") else panic("two rows")
    expect beans.split_text(" | ").list()[4..] == [
      "1 Jan 2027 – 14 Feb 2027: 14.00 15 Feb 2027 – 31 Mar 2027: 14.84",
      "4.00 3.16",
      "22.2% 17.6%",
      "1 Jan 2027 – 14 Feb 2027: List 20.00 → 18.00 (contract C-101) 15 Feb 2027 – 31 Mar 2027: List 21.00 → 18.00 (contract C-101)",
    ]
    expect oil.contains(": 44.50 | 2.00 -1.50 below cost | 4.7% -3.5% |")
  })
}

test "a product is only below cost if some day's price is below that day's cost" with scenarios {
  files = Files {
    catalog: """
      product,name,case_size,cost,list_price
      TEA,Tea,10,8.00,10.00
      RICE,Rice,10,8.00,10.00
      FLOUR,Flour,10,8.00,10.00
      SALT,Salt,10,8.00,10.00
      """,
    discounts: """
      id,kind,group,product,price,from,to
      P-1,promotion,everyone,TEA,8.50,2027-02-01,2027-02-14
      P-2,promotion,everyone,RICE,8.50,2027-02-01,2027-02-15
      """,
    combinations: "kinds\npromotion",
    changes: """
      product,from,list_price,cost
      TEA,2027-02-15,,9.00
      RICE,2027-02-15,,9.00
      FLOUR,2027-02-15,13.00,11.00
      SALT,2027-04-01,,11.00
      """,
  }

  with_files(files, () => {
    expect run_command("{first_quarter} --out out")
      == CommandResult { stdout: wrote_one, stderr: "warning: ann can buy 1 product below cost\n" }
  })
}

test "the row that counts is settled for the list price and the cost separately" with scenarios {
  files = Files {
    catalog: """
      product,name,category,case_size,cost,list_price
      BEANS,Beans,cans,12,8.00,10.00
      PEAS,Peas,cans,12,8.00,10.00
      CORN,Corn,cans,12,8.00,10.00
      OIL,Oil,,10,8.00,10.00
      SALT,Salt,,10,8.00,10.00
      RICE,Rice,,10,8.00,10.00
      TEA,Tea,,10,8.00,10.00
      """,
    changes: """
      product,category,from,list_percent,cost_percent
      PEAS,,2027-02-01,0,
      ,everything,2027-02-01,,30
      ,cans,2027-02-01,10,
      OIL,,2027-02-01,,0
      """,
  }

  with_files(files, () => {
    expect run_command("{first_quarter} --out out") == CommandResult {
      stdout: wrote_one,
      stderr: """
        warning: ann can buy 4 products below cost
        warning: no deal names the category "cans", given to BEANS and 2 more

        """,
    }
  })
}

test "changes of cost don't change a byte of a book" with scenarios {
  files = Files {
    catalog: "product,name,category,case_size,cost,list_price\nBEANS,Black beans,cans,12,14.00,20.00",
    changes: "{header}\n,cans,2027-02-15,,5,,",
  }

  with_costs = """
    {header}
    ,cans,2027-02-15,,5,,6
    BEANS,,2027-02-15,,,25,
    ,everything,2027-03-01,,,,-9
    """

  with_files(files, () => {
    expect run_command("{first_quarter} --out before").exit_code == 0
    write_file("in/changes.csv", with_costs)
    expect run_command("{first_quarter} --out after").exit_code == 0
    expect read_file("after/customers/ann.html") == read_file("before/customers/ann.html")
  })
}

test "a bad change stops the run, even if it's after the book's dates" with scenarios {
  (rows, problem): (Str, Str) = each(
    (
      "OIL,,2027-03-01,58.00,,,\nOIL,,2027-03-01,,,44.50,\nOIL,,2027-03-01,,5,,",
      "line 4: line 2 already changes this list price on that date",
    ),
    (
      "BEANS,,2027-06-01,0.01,,,\n,cans,2027-07-01,,-50,,",
      "line 3: it takes the list price of BEANS to 0.00",
    ),
    (
      "BEANS,,2027-02-01,,,15.00,\nOIL,,2027-03-01,,,44.50,5",
      "line 3: fill in cost or cost_percent, but not both",
    ),
    ("OLI,,2027-03-01,,,44.50,", `line 2: product "OLI" isn't in catalog.csv`),
    (
      ",everything,2027-03-01,,-99.999,,",
      `line 2: list_percent "-99.999" isn't a percentage with at most two decimals, such as 12.5`,
    ),
    (
      ",everything,2027-03-01,,,,9000000000000",
      "line 2: it takes the cost of BEANS to a trillion or more",
    ),
  )

  with_files(Files { ..beans_and_oil, changes: "{header}\n{rows}" }, () => {
    expect run_command("{first_quarter} --out out")
      == CommandResult { exit_code: 1, stderr: "changes.csv: {problem}\n" }
    expect read_file("out/customers/ann.html") is none
  })
}

test "changes.csv is read after the other files, and may leave out unused columns" with scenarios {
  with_files(Files { changes: "product,from,cost\nOLI,2027-03-01,44.50\n" }, () => {
    expect run_command("{first_quarter} --out out").stderr
      == "changes.csv: line 2: product \"OLI\" isn't in catalog.csv\n"
    write_file("in/combinations.csv", "kinds\nrebate")
    expect run_command("{first_quarter} --out out").stderr
      == "combinations.csv: nothing in discounts.csv has the kind \"rebate\"\n"
  })
}

test "a changes.csv that can't be read isn't taken for a missing one" with scenarios {
  with_files(Files {}, () => {
    write_file("in/changes.csv", [u8(0xff)])
    found = run_command("{first_quarter} --out out")
    expect found.exit_code == 2 and found.stderr.starts_with("in/changes.csv: ")
  })
}
