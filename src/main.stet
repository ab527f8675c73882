// price-books FOLDER --from DATE --to DATE --out FOLDER

import cli
import error
import file_trees
import io
import markup
import system
import time
import ./books { Book, GivenAway }
import ./customer_copy
import ./input
import ./margins
import ./pages
import ./representative_copy
import ./sheets { BadSheet }
import ./spans { Span }
import ./ties
import ./wholesaler { Account, Customer, Wholesaler }

// Writes each customer's price book, and a copy with margins and reasons for their representative.
// FOLDER has catalog.csv, customers.csv, contracts.csv, discounts.csv and combinations.csv.
data Options {
  folder: cli.File,
  from: time.Date,        // the books' first day, such as 2027-01-01
  to: time.Date,          // their last day
  out: cli.File,          // a new or empty folder for the books
  customers: List<Text>,  // only this customer's book, which can be repeated
} where from <= to, "--to is before --from"

Options is cli.Cli {
  folder as "FOLDER",
  from as "--from DATE",
  to as "--to DATE",
  out as "--out FOLDER",
  customers as "--customer ID"
}

// Each case holds the message for the user.
type Failure = bad_input(Text) | cannot_read(Text) | cannot_write(Text)

fn load(folder: Path) -> Wholesaler {
  input.read(file => io.read_text("{folder}/{file}")) catch e {
    fail match e {
      BadSheet(bad) => Failure.bad_input(bad.problems.join("\n"))
      io.Error(cause) => Failure.cannot_read(cause.unquoted())
    }
  }
}

// With no ids, everyone is chosen.
fn choose(customers: [Customer], ids: [Text]) -> List<Customer> {
  for id in ids {
    if not customers.any(customer => customer.id == id) {
      fail Failure.bad_input("--customer \"{id}\" isn't in customers.csv")
    }
  }

  customers.filter(customer => ids.is_empty() or ids.has(customer.id))
}

fn book_for(account: Account, days: Span) -> Book {
  Book.new(account, days) catch given {
    used = ties.first_choice(account.terms(given.product), given.day, given.cases)
    order = "{given.cases.with_noun("case", "cases")} of {given.product.code} on {pages.day_text(given.day)}"
    deals = used.map(offer => offer.id).join(" and ")
    fail Failure.bad_input("{account.customer.id} would pay nothing for {order}, after {deals}")
  }
}

fn add_page(edit tree: file_trees.TreeWriter, name: Str, page: Html) {
  tree.add_file(name, fill: add => add(page.text()))
}

// The folder appears whole or not at all, so it never mixes the books of two runs. Returns warnings
// about prices below cost.
fn write_books(out: cli.File, seller: Wholesaler, customers: [Customer], days: Span) -> List<Text> {
  var warnings = List<Text>()
  options = system.TreeOptions {
    max_total_bytes: Size.largest(),
    max_entries: Size.largest(),
    mode: 0o666,
    allow_empty_target: true,
  }

  file_trees.save_tree_with(out.path(), options, tree => {
    for customer in customers {
      account = seller.account(customer)
      book = book_for(account, days)
      add_page(edit tree, "customers/{customer.id}.html", customer_copy.page(book))

      // The name differs from the customer's file, so that it isn't sent to them by mistake.
      confidential = representative_copy.page(book, account, seller.costs)
      add_page(edit tree, "representatives/{customer.id}.confidential.html", confidential)

      losses = margins.count_products_below_cost(book, seller.costs)
      if losses > 0 {
        warnings.push("{customer.id} can buy {losses.with_noun("product", "products")} below cost")
      }
    }
  }) catch error.Error(e) {
    hint = if e.code == "exists" { ". --out has to be a new or empty folder" } else { "" }
    fail Failure.cannot_write("can't write {out.text()}: {e}{hint}")
  }

  warnings
}

fn run(options: Options) {
  seller = load(options.folder.path())
  days = Span { first: options.from.day_number(), last: options.to.day_number() }
  customers = choose(seller.customers, options.customers)
  warnings = write_books(options.out, seller, customers, days)
  for warning in warnings { io.print_error("warning: {warning}") }
  Console.print(
    "Wrote books for {customers.size.with_noun("customer", "customers")} to {options.out.text()}"
  )
}

fn main() -> u8 {
  options = cli.read<Options>("price-books") catch e { return cli.report(e) }
  run(options) catch failure {
    (code, message): (u8, Str) = match failure {
      :bad_input(text) => (1, text)
      :cannot_read(text) => (2, text)
      :cannot_write(text) => (3, text)
    }

    io.print_error(message)
    return code
  }

  0
}
