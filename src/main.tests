// What the tests of whole runs share, and those of the options. The rest are in runs/, by subject.

import server/scenarios { CommandResult, count_files_containing, read_file, run_command }

// The text of each file in in/. By default, Ann buys beans and there are no deals.
pub data Files {
  catalog: Text = "product,name,case_size,cost,list_price\nBEANS,Black beans,12,14.00,20.00\n",
  customers: Text = "customer,name\nann,Ann\n",
  contracts: Text = "id\n",
  discounts: Text = "id,kind\n",
  combinations: Text = "kinds\n",
  changes: Text? = none,
}

const catalog: Str = embed "../example/catalog.csv"
const customers: Str = embed "../example/customers.csv"
const contracts: Str = embed "../example/contracts.csv"
const discounts: Str = embed "../example/discounts.csv"
const combinations: Str = embed "../example/combinations.csv"

pub const example = Files { catalog, customers, contracts, discounts, combinations }

pub const first_quarter = "in --from 2027-01-01 --to 2027-03-31"
pub const wrote_one = "Wrote books for 1 customer to out\n"

// Inside the scene, `run_command` runs the real main on a simulated machine that has these files.
pub fn with_files(files: Files, scene: fn()) {
  var on_disk: List<(Str, [u8])> = [
    ("in/catalog.csv", files.catalog.bytes),
    ("in/customers.csv", files.customers.bytes),
    ("in/contracts.csv", files.contracts.bytes),
    ("in/discounts.csv", files.discounts.bytes),
    ("in/combinations.csv", files.combinations.bytes),
  ]

  if files.changes is some(changes) { on_disk.push(("in/changes.csv", changes.bytes)) }
  scenarios.run(main, autostart: false, files: on_disk, scene)
}

// How many pages are on the machine, in any folder.
pub fn page_count() -> Int { count_files_containing("<!doctype html>") }

// The rows of a page's table, with a bar between cells and a space in place of other tags.
pub fn rows_of(file: Str) -> List<Text> {
  page = read_file(file) else panic("{file} is missing")
  page.lines().filter(line => line.starts_with("<tr>")).map(line => {
    cells = line.replace("</td><td", "|<td").replace("</th><td", "|<td").replace("|<td", " | <td")
    cells.split('<').map(part => part.cut('>').1 else "").join(" ").words().list().join(" ")
  })
}

test "--customer chooses whose books are written" with scenarios {
  with_files(example, () => {
    expect run_command("{first_quarter} --out one --customer corner --customer corner")
      == CommandResult { stdout: "Wrote books for 1 customer to one\n" }
    expect read_file("one/customers/luna.html") is none
    expect run_command("{first_quarter} --out all").exit_code == 0
    expect rows_of("one/customers/corner.html") == rows_of("all/customers/corner.html")
    expect run_command("{first_quarter} --out other --customer corner --customer lnua")
      == CommandResult { exit_code: 1, stderr: "--customer \"lnua\" isn't in customers.csv\n" }
  })
}

test "--customer has to have the id's own capitals" with scenarios {
  with_files(Files { customers: "customer,name\nann,Ann" }, () => {
    expect run_command("{first_quarter} --out out --customer ann --customer Ann")
      == CommandResult { exit_code: 1, stderr: "--customer \"Ann\" isn't in customers.csv\n" }
    expect page_count() == 0
  })
}

test "the dates have to be given, and in order" with scenarios {
  with_files(example, () => {
    expect run_command("in --from 2027-01-01 --out out").exit_code == 2
    expect run_command("in --from 2027-01-02 --to 2027-01-01 --out out")
      == CommandResult { exit_code: 2, stderr: "price-books: --to is before --from (see --help)\n" }
    expect page_count() == 0
    expect run_command("in --from 0000-01-01 --to 9999-12-31 --out out").exit_code == 0
  })
}
