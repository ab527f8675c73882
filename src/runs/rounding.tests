// Shops whose prices are rounded down.

import server/scenarios { CommandResult, read_file, run_command, write_file }
import ../main { Files, first_quarter, rows_of, with_files, wrote_one }

test "a cash shop's book has rounded prices, and the copy's margins go by them" with scenarios {
  files = Files {
    catalog: """
      product,name,case_size,cost,list_price
      BEANS,Black beans,12,18.50,20.00
      PEAS,Peas,12,18.51,20.00
      """,
    customers: "customer,name,round_to\nkiosk,Station Kiosk,0.05",
    contracts: "id,customer,category,percent_off\nC-1,kiosk,everything,5",
    discounts: "id,kind,group,category,percent_off\nP-1,promotion,everyone,everything,2.5",
    combinations: "kinds\ncontract + promotion",
  }

  with_files(files, () => {
    expect run_command("{first_quarter} --out out") == CommandResult {
      stdout: wrote_one,
      stderr: "warning: kiosk can buy 1 product below cost\n",
    }

    expect rows_of("out/customers/kiosk.html") == [
      "Black beans BEANS, case of 12 | 1 Jan 2027 – 31 Mar 2027 | 1 or more | 18.50",
      "Peas PEAS, case of 12 | 1 Jan 2027 – 31 Mar 2027 | 1 or more | 18.50",
    ]

    reason = "List 20.00 → 19.00 (contract C-1, 5% off) → 18.52 (promotion P-1, 2.5% off) → 18.50 (rounded down)"
    [beans, peas] = rows_of("out/representatives/kiosk.confidential.html") else panic("two rows")
    expect beans.ends_with("| 18.50 | 18.50 | 0.00 | 0.0% | {reason}")
    expect peas.ends_with("| 18.50 | 18.51 | -0.01 below cost | -0.1% | {reason}")
  })
}

test "a price is only rounded after its last deal" with scenarios {
  files = Files {
    catalog: """
      product,name,case_size,cost,list_price
      TEA,Tea,12,10.00,11.09
      COCOA,Cocoa,12,10.01,11.09
      """,
    customers: "customer,name,round_to\nkiosk,Station Kiosk,0.10",
    contracts: "id,customer,category,amount_off\nC-1,kiosk,everything,0.55",
    discounts: "id,kind,group,category,amount_off\nP-1,promotion,everyone,everything,0.54",
    combinations: "kinds\ncontract + promotion",
  }

  with_files(files, () => {
    expect run_command("{first_quarter} --out out") == CommandResult {
      stdout: wrote_one,
      stderr: "warning: kiosk can buy 1 product below cost\n",
    }
  })
}

test "a list price is rounded down" with scenarios {
  files = Files {
    catalog: """
      product,name,case_size,cost,list_price
      RICE,Rice,10,26.40,26.49
      FLOUR,Flour,10,26.41,26.49
      SALT,Salt,10,26.40,26.40
      """,
    customers: "customer,name,round_to\nkiosk,Station Kiosk,0.10",
  }

  with_files(files, () => {
    expect run_command("{first_quarter} --out out") == CommandResult {
      stdout: wrote_one,
      stderr: "warning: kiosk can buy 1 product below cost\n",
    }
  })
}

test "a contract's price and a changed list price are rounded down" with scenarios {
  files = Files {
    catalog: """
      product,name,case_size,cost,list_price
      OIL,Olive oil,6,43.00,54.00
      GHEE,Ghee,6,43.01,54.00
      BEANS,Black beans,12,21.00,20.00
      PEAS,Peas,12,21.01,20.00
      """,
    customers: "customer,name,round_to\nkiosk,Station Kiosk,1.00",
    contracts: "id,customer,product,price\nC-1,kiosk,OIL,43.75\nC-1,kiosk,GHEE,43.75",
    changes: "category,from,list_percent\neverything,2027-02-15,7.5",
  }

  with_files(files, () => {
    expect run_command("in --from 2027-03-01 --to 2027-03-31 --out out") == CommandResult {
      stdout: wrote_one,
      stderr: "warning: kiosk can buy 2 products below cost\n",
    }
  })
}

test "a shop with a blank cell or 0.01 gets the pages that it gets with no column" with scenarios {
  files = Files {
    catalog: """
      product,name,case_size,cost,list_price
      BEANS,Black beans,12,18.51,18.52
      PEAS,Peas,12,18.53,18.52
      """,
    customers: """
      customer,name,round_to
      kiosk,Station Kiosk,0.05
      luna,Cafe Luna,
      sol,Cafe Sol,0.01
      """,
  }

  with_files(files, () => {
    expect run_command("{first_quarter} --out out") == CommandResult {
      stdout: "Wrote books for 3 customers to out\n",
      stderr: """
        warning: kiosk can buy 2 products below cost
        warning: luna can buy 1 product below cost
        warning: sol can buy 1 product below cost

        """,
    }

    write_file("in/customers.csv", "customer,name\nluna,Cafe Luna\nsol,Cafe Sol")
    expect run_command("{first_quarter} --out plain").exit_code == 0
    for id in ["luna", "sol"] {
      for page in ["customers/{id}.html", "representatives/{id}.confidential.html"] {
        expect read_file("out/{page}") is some(text) and read_file("plain/{page}") == text
      }
    }
  })
}

test "a bad round_to is a bad row, even if that shop is left out" with scenarios {
  (cell, problem): (Str, Str) = each(
    ("0.00", "has to be more than 0.00"),
    ("0.025", "isn't an amount in whole cents, such as 12.50"),
    ("5%", "isn't an amount in whole cents, such as 12.50"),
    ("-0.05", "has to be from 0.00 to 999999999999.99"),
    ("1000000000000", "has to be from 0.00 to 999999999999.99"),
  )

  kiosk = "kiosk,Station Kiosk,{cell}"
  with_files(Files { customers: "customer,name,round_to\n{kiosk}" }, () => {
    expect run_command("{first_quarter} --out out") == CommandResult {
      exit_code: 1,
      stderr: "customers.csv: line 2: round_to \"{cell}\" {problem}\n",
    }

    write_file("in/customers.csv", "customer,name,round_to\nluna,Cafe Luna,\n{kiosk}")
    expect run_command("{first_quarter} --out out --customer luna") == CommandResult {
      exit_code: 1,
      stderr: "customers.csv: line 3: round_to \"{cell}\" {problem}\n",
    }
  })
}
