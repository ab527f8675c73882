// The warnings of groups and categories that no deal names.

import server/scenarios { CommandResult, run_command, write_file }
import ../main { Files, rows_of, with_files }

const january = "in --from 2027-01-01 --to 2027-01-31"

// The deals name just the group `cafes` and the category `cans`, and so do these two files. Each
// test adds its own rows to them.
const customers = "customer,name,groups\nsol,Cafe Sol,cafes\n"

const catalog = """
  product,name,category,case_size,cost,list_price
  BEANS,Black beans,cans,12,14.00,20.00
  OIL,Olive oil,,6,41.00,54.00

  """

const cafes_and_cans = Files {
  catalog,
  customers,
  contracts: "id,group,product,price\nC-102,cafes,OIL,43.00",
  discounts: """
    id,kind,group,category,percent_off,min_cases
    CANS-10,quantity,everyone,cans,5,10
    ALL-40,quantity,everyone,everything,7,40
    """,
  combinations: "kinds\nquantity",
}

test "a mistyped group gets a warning, and the books are still written" with scenarios {
  with_files(Files { ..cafes_and_cans, customers: customers + "luna,Cafe Luna,cafse" }, () => {
    expect run_command("{january} --out out") == CommandResult {
      stdout: "Wrote books for 2 customers to out\n",
      stderr: "warning: no deal names the group \"cafse\", given to luna\n",
    }

    expect rows_of("out/customers/luna.html").any(row => row.ends_with("1–39 | 54.00"))
  })
}

test "a customer who's left out still has their groups checked" with scenarios {
  files = Files { ..cafes_and_cans, customers: customers + `luna,Cafe Luna,"cafes, north"` }
  with_files(files, () => {
    expect run_command("{january} --out out --customer sol") == CommandResult {
      stdout: "Wrote books for 1 customer to out\n",
      stderr: "warning: no deal names the group \"cafes, north\", given to luna\n",
    }
  })
}

test "a deal on everything doesn't stand in for a category" with scenarios {
  files = Files {
    ..cafes_and_cans,
    customers: customers + "luna,Cafe Luna,cafes",
    catalog: catalog + """
      RICE,Rice,dry,10,9.00,12.00
      PASTA,Pasta,dry,20,11.00,15.00
      FLOUR,Flour,dry,10,6.00,8.00
      """,
  }

  with_files(files, () => {
    expect run_command("{january} --out out") == CommandResult {
      stdout: "Wrote books for 2 customers to out\n",
      stderr: "warning: no deal names the category \"dry\", given to RICE and 2 more\n",
    }
  })
}

test "a group that's listed twice counts once, and everyone gets no warning" with scenarios {
  shops = "luna,Cafe Luna,north; cafes; north\ncorner,Corner Market,everyone; north"
  with_files(Files { ..cafes_and_cans, customers: customers + shops }, () => {
    expect run_command("{january} --out out") == CommandResult {
      stdout: "Wrote books for 3 customers to out\n",
      stderr: "warning: no deal names the group \"north\", given to luna and 1 more\n",
    }
  })
}

test "a deal for a group doesn't name a category" with scenarios {
  files = Files {
    ..cafes_and_cans,
    customers: customers + "luna,Cafe Luna,cafes",
    catalog: catalog + "CUPS,Paper cups,cafes,500,18.00,25.00",
  }

  with_files(files, () => {
    expect run_command("{january} --out out") == CommandResult {
      stdout: "Wrote books for 2 customers to out\n",
      stderr: "warning: no deal names the category \"cafes\", given to CUPS\n",
    }
  })
}

test "losses come first, then groups, then categories, each in their file's order" with scenarios {
  files = Files {
    ..cafes_and_cans,
    customers: customers + "luna,Luna,south;everything\nbo,Bo,cans;south",
    catalog: catalog + "TEA,Tea,hot,6,9.00,8.00\nRICE,Rice,everyone,10,9.00,12.00",
  }

  with_files(files, () => {
    expect run_command("{january} --out out --customer bo").stderr == """
      warning: bo can buy 1 product below cost
      warning: no deal names the group "south", given to luna and 1 more
      warning: no deal names the group "everything", given to luna
      warning: no deal names the group "cans", given to bo
      warning: no deal names the category "hot", given to TEA
      warning: no deal names the category "everyone", given to RICE

      """
  })
}

test "a line break in a cell doesn't split its warning" with scenarios {
  files = Files {
    ..cafes_and_cans,
    customers: customers + "luna,Luna,\"cafes\nnorth\"",
    catalog: catalog + "\"RI\nCE\",Rice,dry,10,9.00,12.00",
  }

  with_files(files, () => {
    expect run_command("{january} --out out").stderr == """
      warning: no deal names the group "cafes\\x0anorth", given to luna
      warning: no deal names the category "dry", given to RI\\x0aCE

      """
  })
}

test "a run that fails warns of no names" with scenarios {
  with_files(Files { ..cafes_and_cans, customers: customers + "luna,Cafe Luna,cafse" }, () => {
    expect run_command("{january} --out out --customer lnua")
      == CommandResult { exit_code: 1, stderr: "--customer \"lnua\" isn't in customers.csv\n" }

    write_file("out/old.html", "")
    expect run_command("{january} --out out") == CommandResult {
      exit_code: 3,
      stderr: "can't write out: it already exists. --out has to be a new or empty folder\n",
    }
  })
}
