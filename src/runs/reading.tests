// Which files a run accepts, and what it says of the others. ../input.tests has more bad rows.

import server/scenarios { CommandResult, read_file, remove_file, run_command }
import ../main { Files, example, first_quarter, page_count, rows_of, with_files, wrote_one }

test "files are accepted as a spreadsheet exports them" with scenarios {
  files = Files {
    customers: "\u{feff}Customer, Name ,Note\r\n,,Downtown\r\n ann ,\"Ann, Inc.\",pays late\r\nbo,Bo,\r\n",
    contracts: "ID,Customer,Product,Percent_Off\r\nC-1,ann,BEANS,30.05%\r\n",
  }

  with_files(files, () => {
    expect run_command("{first_quarter} --out out --customer ann --customer ann")
      == CommandResult { stdout: wrote_one, stderr: "warning: ann can buy 1 product below cost\n" }
    expect rows_of("out/customers/ann.html")[0].ends_with("| 13.99")
    expect page_count() == 2
  })
}

test "mistakes in a file are listed, and nothing is written" with scenarios {
  contracts = example.contracts + "C-1,lnua,,OIL,40,,\nC-2,luna,,OIL,40.001,,\n"
  with_files(Files { ..example, contracts }, () => {
    expect run_command("{first_quarter} --out out") == CommandResult {
      exit_code: 1,
      stderr: """
        contracts.csv: line 4: customer "lnua" isn't in customers.csv
        contracts.csv: line 5: price "40.001" isn't an amount in whole cents, such as 12.50

        """,
    }

    expect read_file("out/customers/corner.html") is none
  })
}

test "a misspelled column is refused" with scenarios {
  with_files(
    Files { contracts: "id,customer,product,price,min_case\nC-1,ann,BEANS,18.00,10" },
    () => {
      known = "id, customer, group, product, category, price, percent_off, amount_off, min_cases, min_units, from, to, note"
      expect run_command("{first_quarter} --out out") == CommandResult {
        exit_code: 1,
        stderr: "contracts.csv: the column \"min_case\" isn't one of {known}\n",
      }

      expect page_count() == 0
    },
  )
}

test "a missing file isn't taken for an empty one" with scenarios {
  with_files(Files {}, () => {
    remove_file("in/contracts.csv")
    expect run_command("{first_quarter} --out out")
      == CommandResult { exit_code: 2, stderr: "in/contracts.csv: no such file or folder\n" }
    expect page_count() == 0
  })
}

test "an id that's too long is a bad row, even if that customer is left out" with scenarios {
  id = "a".repeat(each(238, 201))
  with_files(Files { customers: "customer,name\nann,Ann\n{id},Long Name" }, () => {
    expect run_command("{first_quarter} --out out{each("", " --customer ann")}") == CommandResult {
      exit_code: 1,
      stderr: "customers.csv: line 3: customer \"{id}\" may have at most 200 characters\n",
    }

    expect read_file("out/customers/ann.html") is none
  })
}

test "an id of 200 characters gets both copies" with scenarios {
  id = "a".repeat(200)
  with_files(Files { customers: "customer,name\nann,Ann\n{id},Long Name" }, () => {
    expect run_command("{first_quarter} --out out --customer {id}")
      == CommandResult { stdout: "Wrote books for 1 customer to out\n" }
    expect read_file("out/customers/{id}.html") is not none
    expect read_file("out/representatives/{id}.confidential.html") is not none
  })
}

const differs = "only in capitals, or in how an accent was typed"

test "another spelling of a kind is a bad row, with no advice to add one" with scenarios {
  (more_discounts, kinds, problems): (Str, Str, List<Text>) = each(
    (
      "",
      "contract + promotion\nPromotion",
      [`combinations.csv: line 3: kind "Promotion" differs from "promotion"`],
    ),
    (
      "P-2,Contract,everyone,BEANS,2,",
      "promotion",
      [
        `discounts.csv: line 3: kind "Promotion" differs from "promotion"`,
        `discounts.csv: line 4: kind "Contract" differs from "contract"`,
      ],
    ),
  )

  files = Files {
    contracts: "id,customer,product,price\nC-1,ann,BEANS,19.00",
    discounts: """
      id,kind,group,product,percent_off,to
      P-0,promotion,everyone,BEANS,5,2026-12-31
      P-1,Promotion,everyone,BEANS,10,
      {more_discounts}
      """,
    combinations: "kinds\n{kinds}",
  }

  with_files(files, () => {
    expect run_command("{first_quarter} --out out") == CommandResult {
      exit_code: 1,
      stderr: problems.map(problem => "{problem} {differs}\n").join(""),
    }
  })
}

test "another spelling of everyone or everything is a bad row" with scenarios {
  (category, groups, deals, problems): (Str, Str, Str, List<Text>) = each(
    (
      "",
      "Everyone",
      "C-1,,everyone,BEANS,,19.00,\nC-2,,Everyone,BEANS,,18.00,",
      [`customers.csv: line 2: group "Everyone" differs from "everyone"`],
    ),
    (
      "Everything",
      "",
      "C-1,ann,,,Everything,,10",
      [`catalog.csv: line 3: category "Everything" differs from "everything"`],
    ),
    (
      "",
      "",
      "C-1,,EVERYONE,,everything,,5\nC-2,,everyone,,Everything,,10",
      [
        `contracts.csv: line 2: group "EVERYONE" differs from "everyone"`,
        `contracts.csv: line 3: category "Everything" differs from "everything"`,
      ],
    ),
  )

  files = Files {
    catalog: """
      product,name,category,case_size,cost,list_price
      BEANS,Black beans,,12,14.00,20.00
      PEAS,Peas,{category},12,14.00,20.00
      """,
    customers: "customer,name,groups\nann,Ann,{groups}\nbo,Bo,",
    contracts: "id,customer,group,product,category,price,percent_off\n{deals}",
  }

  with_files(files, () => {
    expect run_command("{first_quarter} --out out") == CommandResult {
      exit_code: 1,
      stderr: problems.map(problem => "{problem} {differs}\n").join(""),
    }
  })
}
