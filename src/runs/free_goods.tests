// A price that comes to 0.00 stops the run.

import server/scenarios { CommandResult, read_file, run_command }
import ../main { Files, example, first_quarter, page_count, rows_of, with_files, wrote_one }

test "if the last customer would pay nothing, even the first gets no book" with scenarios {
  discounts = example.discounts + "OOPS,promotion,cafes,OIL,,,50,3,,2027-02-01,\n"
  with_files(Files { ..example, discounts }, () => {
    expect run_command("{first_quarter} --out out") == CommandResult {
      exit_code: 1,
      stderr: "luna would pay nothing for 3 cases of OIL on 1 Feb 2027, after C-102 and OOPS\n",
    }

    expect read_file("out/customers/corner.html") is none
  })
}

test "free goods are found on the book's last day, and at a minimum in units" with scenarios {
  files = Files {
    contracts: "id,customer,product,price\nC-1,ann,BEANS,18.00",
    discounts: """
      id,kind,group,product,amount_off,min_units,from
      P-1,promotion,everyone,BEANS,18.00,100,2027-03-31
      """,
    combinations: "kinds\ncontract + promotion",
  }

  with_files(files, () => {
    expect run_command("{first_quarter} --out out") == CommandResult {
      exit_code: 1,
      stderr: "ann would pay nothing for 9 cases of BEANS on 31 Mar 2027, after C-1 and P-1\n",
    }

    expect page_count() == 0
  })
}

test "a lower list price can leave nothing to pay, counting changes before the book"
    with scenarios {
  files = Files {
    catalog: "product,name,case_size,cost,list_price\nTEA,Tea,12,0.00,10.10",
    discounts: "id,kind,group,product,amount_off\nCLEAR,promotion,everyone,TEA,7.95",
    combinations: "kinds\npromotion",
    changes: "product,from,list_percent\nTEA,2027-02-10,-25\nTEA,2026-11-01,5",
  }

  with_files(files, () => {
    expect run_command("{first_quarter} --out out") == CommandResult {
      exit_code: 1,
      stderr: "ann would pay nothing for 1 case of TEA on 10 Feb 2027, after CLEAR\n",
    }
  })
}

test "a price that's rounded down to nothing is refused, and the message says why" with scenarios {
  (list_price, amount_off, problem): (Str, Str, Str) = each(
    ("0.99", "0.50", "1 Jan 2027, after rounding 0.99 down to a multiple of 1.00"),
    ("1.00", "0.20", "1 Feb 2027, after P-1 and rounding 0.80 down to a multiple of 1.00"),
    ("1.00", "1.00", "1 Feb 2027, after P-1"),
  )

  files = Files {
    catalog: "product,name,case_size,cost,list_price\nSALT,Salt,12,0.00,{list_price}",
    customers: "customer,name,round_to\nkiosk,Station Kiosk,1.00",
    discounts: """
      id,kind,group,product,amount_off,from
      P-1,promotion,everyone,SALT,{amount_off},2027-02-01
      """,
    combinations: "kinds\npromotion",
  }

  with_files(files, () => {
    expect run_command("{first_quarter} --out out") == CommandResult {
      exit_code: 1,
      stderr: "kiosk would pay nothing for 1 case of SALT on {problem}\n",
    }

    expect read_file("out/customers/kiosk.html") is none
  })
}

test "a shop whose rounding leaves nothing to pay can be left out" with scenarios {
  files = Files {
    catalog: "product,name,case_size,cost,list_price\nSALT,Salt,12,0.00,0.99",
    customers: "customer,name,round_to\nluna,Cafe Luna,\nkiosk,Station Kiosk,1.00",
  }

  with_files(files, () => {
    expect run_command("{first_quarter} --out out").exit_code == 1
    expect read_file("out/customers/luna.html") is none
    expect run_command("{first_quarter} --out out --customer luna")
      == CommandResult { stdout: wrote_one }
    expect rows_of("out/customers/luna.html")[0].ends_with("| 0.99")
  })
}
