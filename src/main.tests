// These tests run the real main on a simulated machine, which has the example's files in data/.
import server/scenarios {
  CommandResult, check_all_or_nothing, check_concurrent, main_host, read_file, remove_file,
  run_command, write_file,
}

// The text of each file in in/. Unless a test says otherwise, Ann buys beans and there are no
// deals.
pub data Files {
  catalog: Text = "product,name,case_size,cost,list_price\nBEANS,Black beans,12,14.00,20.00\n",
  customers: Text = "customer,name\nann,Ann\n",
  contracts: Text = "id\n",
  discounts: Text = "id,kind\n",
  combinations: Text = "kinds\n",
  changes: Text? = none,
}

const catalog: Str = embed "../example/catalog.csv"
const customers: Str = embed "../example/customers.csv"
const contracts: Str = embed "../example/contracts.csv"
const discounts: Str = embed "../example/discounts.csv"
const combinations: Str = embed "../example/combinations.csv"

pub const example = Files { catalog, customers, contracts, discounts, combinations }

pub const first_quarter = "in --from 2027-01-01 --to 2027-03-31"

// Inside the scene, `run_command` runs the real main on a simulated machine that has these files.
pub fn with_files(files: Files, scene: fn()) {
  var on_disk: List<(Str, [u8])> = [
    ("in/catalog.csv", files.catalog.bytes),
    ("in/customers.csv", files.customers.bytes),
    ("in/contracts.csv", files.contracts.bytes),
    ("in/discounts.csv", files.discounts.bytes),
    ("in/combinations.csv", files.combinations.bytes),
  ]

  if files.changes is some(changes) { on_disk.push(("in/changes.csv", changes.bytes)) }
  scenarios.run(main, autostart: false, files: on_disk, scene)
}

const quarter = "data --from 2027-01-01 --to 2027-03-31"

fn with_tool(scene: fn()) {
  files: [(Str, [u8])] = [
    ("data/catalog.csv", catalog),
    ("data/customers.csv", customers),
    ("data/contracts.csv", contracts),
    ("data/discounts.csv", discounts),
    ("data/combinations.csv", combinations),
  ]

  scenarios.run(main, autostart: false, files: files, scene)
}

// The rows of a page's table, with a bar between cells and a space in place of other tags.
pub fn rows_of(file: Str) -> List<Text> {
  page = read_file(file) else panic("{file} is missing")
  page.lines().filter(line => line.starts_with("<tr>")).map(line => {
    cells = line.replace("</td><td", "|<td").replace("</th><td", "|<td").replace("|<td", " | <td")
    cells.split('<').map(part => part.cut('>').1 else "").join(" ").words().list().join(" ")
  })
}

test "--customer chooses whose books are written" with scenarios {
  with_tool(() => {
    expect run_command("{quarter} --out one --customer corner --customer corner")
      == CommandResult { stdout: "Wrote books for 1 customer to one\n" }
    expect read_file("one/customers/luna.html") is none
    expect run_command("{quarter} --out all").exit_code == 0
    expect rows_of("one/customers/corner.html") == rows_of("all/customers/corner.html")
    expect run_command("{quarter} --out other --customer corner --customer lnua")
      == CommandResult { exit_code: 1, stderr: "--customer \"lnua\" isn't in customers.csv\n" }
  })
}

test "the dates have to be given, and in order" with scenarios {
  with_tool(() => {
    expect run_command("data --from 2027-01-01 --out books").exit_code == 2
    backward = run_command("data --from 2027-01-02 --to 2027-01-01 --out books")
    expect backward.exit_code == 2 and backward.stderr.contains("--to is before --from")
    expect run_command("data --from 0000-01-01 --to 9999-12-31 --out books").exit_code == 0
  })
}

// Gives Cafe Sol this catalog and these discounts, and no contracts.
fn write_catalog(products: Str, promotions: Str = "") {
  write_file("in/catalog.csv", "product,name,category,case_size,cost,list_price\n{products}")
  write_file("in/customers.csv", "customer,name\nsol,Cafe Sol\n")
  write_file("in/contracts.csv", "id,customer,product,price\n")
  write_file("in/discounts.csv", "id,kind,group,product,price,amount_off,from,to\n{promotions}")
  write_file("in/combinations.csv", if promotions == "" { "kinds\n" } else { "kinds\npromotion\n" })
}

// Writes the quarter's books for these shops, with the other files that are in in/.
fn run_for(shops: Str, options: Str = "--out out") -> CommandResult {
  write_file("in/customers.csv", "customer,name,round_to\n{shops}")
  run_command("in --from 2027-01-01 --to 2027-03-31 {options}")
}

pub const wrote_one = "Wrote books for 1 customer to out\n"

// Gives the kiosk a contract and then a promotion on everything, each with a value for this column.
fn write_two_deals(column: Str, contract: Str, promotion: Str) {
  write_file("in/contracts.csv", "id,customer,category,{column}\nC-1,kiosk,everything,{contract}")
  write_file(
    "in/discounts.csv",
    "id,kind,group,category,{column}\nP-1,promotion,everyone,everything,{promotion}",
  )
  write_file("in/combinations.csv", "kinds\ncontract + promotion")
}

test "a cash shop's book has rounded prices, and the copy's margins go by them" with scenarios {
  with_tool(() => {
    write_catalog("BEANS,Black beans,,12,18.50,20.00\nPEAS,Peas,,12,18.51,20.00")
    write_two_deals("percent_off", "5", "2.5")
    expect run_for("kiosk,Station Kiosk,0.05") == CommandResult {
      stdout: wrote_one,
      stderr: "warning: kiosk can buy 1 product below cost\n",
    }

    expect rows_of("out/customers/kiosk.html") == [
      "Black beans BEANS, case of 12 | 1 Jan 2027 – 31 Mar 2027 | 1 or more | 18.50",
      "Peas PEAS, case of 12 | 1 Jan 2027 – 31 Mar 2027 | 1 or more | 18.50",
    ]

    reason = "List 20.00 → 19.00 (contract C-1, 5% off) → 18.52 (promotion P-1, 2.5% off) → 18.50 (rounded down)"
    [beans, peas] = rows_of("out/representatives/kiosk.confidential.html") else panic("two rows")
    expect beans.ends_with("| 18.50 | 18.50 | 0.00 | 0.0% | {reason}")
    expect peas.ends_with("| 18.50 | 18.51 | -0.01 below cost | -0.1% | {reason}")
  })
}

test "a price is only rounded after its last deal" with scenarios {
  with_tool(() => {
    write_catalog("TEA,Tea,,12,10.00,11.09\nCOCOA,Cocoa,,12,10.01,11.09")
    write_two_deals("amount_off", "0.55", "0.54")
    expect run_for("kiosk,Station Kiosk,0.10") == CommandResult {
      stdout: wrote_one,
      stderr: "warning: kiosk can buy 1 product below cost\n",
    }
  })
}

test "a list price is rounded down" with scenarios {
  with_tool(() => {
    write_catalog(
      "RICE,Rice,,10,26.40,26.49\nFLOUR,Flour,,10,26.41,26.49\nSALT,Salt,,10,26.40,26.40"
    )
    expect run_for("kiosk,Station Kiosk,0.10") == CommandResult {
      stdout: wrote_one,
      stderr: "warning: kiosk can buy 1 product below cost\n",
    }
  })
}

test "a contract's price and a changed list price are rounded down" with scenarios {
  with_tool(() => {
    write_catalog("""
      OIL,Olive oil,,6,43.00,54.00
      GHEE,Ghee,,6,43.01,54.00
      BEANS,Black beans,,12,21.00,20.00
      PEAS,Peas,,12,21.01,20.00
      """)
    write_file("in/customers.csv", "customer,name,round_to\nkiosk,Station Kiosk,1.00")
    write_file(
      "in/contracts.csv",
      "id,customer,product,price\nC-1,kiosk,OIL,43.75\nC-1,kiosk,GHEE,43.75",
    )
    write_file("in/changes.csv", "category,from,list_percent\neverything,2027-02-15,7.5")
    expect run_command("in --from 2027-03-01 --to 2027-03-31 --out out") == CommandResult {
      stdout: wrote_one,
      stderr: "warning: kiosk can buy 2 products below cost\n",
    }
  })
}

test "a shop with a blank cell or 0.01 gets the pages that it gets with no column" with scenarios {
  with_tool(() => {
    write_catalog("BEANS,Black beans,,12,18.51,18.52\nPEAS,Peas,,12,18.53,18.52")
    expect run_for("kiosk,Station Kiosk,0.05\nluna,Cafe Luna,\nsol,Cafe Sol,0.01")
      == CommandResult {
        stdout: "Wrote books for 3 customers to out\n",
        stderr: """
          warning: kiosk can buy 2 products below cost
          warning: luna can buy 1 product below cost
          warning: sol can buy 1 product below cost

          """,
      }

    write_file("in/customers.csv", "customer,name\nluna,Cafe Luna\nsol,Cafe Sol")
    expect run_command("in --from 2027-01-01 --to 2027-03-31 --out plain").exit_code == 0
    for id in ["luna", "sol"] {
      for page in ["customers/{id}.html", "representatives/{id}.confidential.html"] {
        expect read_file("out/{page}") is some(text) and read_file("plain/{page}") == text
      }
    }
  })
}

test "a bad round_to is a bad row, even if that shop is left out" with scenarios {
  (cell, problem): (Str, Str) = each(
    ("0.00", "has to be more than 0.00"),
    ("0.025", "isn't an amount in whole cents, such as 12.50"),
    ("5%", "isn't an amount in whole cents, such as 12.50"),
    ("-0.05", "has to be from 0.00 to 999999999999.99"),
    ("1000000000000", "has to be from 0.00 to 999999999999.99"),
  )

  with_tool(() => {
    write_catalog("BEANS,Black beans,,12,14.00,20.00")
    expect run_for("kiosk,Station Kiosk,{cell}") == CommandResult {
      exit_code: 1,
      stderr: "customers.csv: line 2: round_to \"{cell}\" {problem}\n",
    }

    expect run_for("luna,Cafe Luna,\nkiosk,Station Kiosk,{cell}", "--out out --customer luna")
      == CommandResult {
        exit_code: 1,
        stderr: "customers.csv: line 3: round_to \"{cell}\" {problem}\n",
      }
  })
}
