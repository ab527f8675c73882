// price-books FOLDER --from DATE --to DATE --out FOLDER

import cli
import io
import system
import time
import ./data_folder { Loaded }
import ./failures { Failure }
import ./labels { Label }
import ./pages
import ./saving
import ./spans { Span }
import ./ties
import ./wholesaler { Customer, Wholesaler }

// Writes each customer's price book, and a copy with margins and reasons for their representative.
// FOLDER has catalog.csv, customers.csv, contracts.csv, discounts.csv and combinations.csv, and
// may have changes.csv.
data Options {
  folder: cli.File,
  from: time.Date,        // the books' first day, such as 2027-01-01
  to: time.Date,          // their last day
  out: cli.File,          // a new or empty folder for the books
  customers: List<Text>,  // only this customer's book, which can be repeated
} where from <= to, "--to is before --from"

Options is cli.Cli {
  folder as "FOLDER",
  from as "--from DATE",
  to as "--to DATE",
  out as "--out FOLDER",
  customers as "--customer ID"
}

// Nothing is written except by `write_books`, so its claims cover all that a run saves.
claim never uses files except [files.read, saving.write_books]

// Whatever the data, no page's name is too long for a disk, which usually allows 255 bytes.
claim before saving.add_page(_, name, _) { name.size <= 255 }

// The books are for the data that was read, and for the customers and dates that were asked for.
claim before saving.write_books(_, seller, customers, days) {
  (last data_folder.load returned loaded and identical(loaded.seller, seller))
    and any cli.read<Options>(_, _, _, _, _) returned options {
      days.first == options.from.day_number()
        and days.last == options.to.day_number()
        and customers == seller.customers.filter(customer => is_chosen(customer, options.customers))
    }
}

// Labels without deals aren't looked for until the books are written, so they can't change them.
// Their warnings are for all of the data, and follow those of losses.
claim never uses labels.without_deals except [warn_of_labels]
claim never uses warn_of_label except [warn_of_labels]
claim before saving.write_books(_, _, _, _) { warn_of_labels never called }

claim before warn_of_labels(seller) {
  (last data_folder.load returned loaded and identical(loaded.seller, seller))
    and saving.write_books returned _
    and warn_of_losses returned _
}

// Nor are unread files, whose warnings come last.
claim never uses data_folder.unread_files except [warn_of_unread_files]

claim before warn_of_unread_files(_, _) {
  saving.write_books returned _ and warn_of_labels returned _
}

// With no ids, everyone is chosen.
spec fn is_chosen(customer: Customer, ids: [Text]) -> Bool { ids.size == 0 or ids.has(customer.id) }

fn choose(customers: [Customer], ids: [Text]) -> List<Customer> {
  claim fails == any id in ids {
    every customer in customers { customer.id != id }
  }

  claim if succeeds {
    result == customers.filter(customer => is_chosen(customer, ids))
  }

  for id in ids {
    if not customers.any(customer => customer.id == id) {
      fail Failure.bad_input("--customer \"{id}\" isn't in customers.csv")
    }
  }

  customers.filter(customer => ids.is_empty() or ids.has(customer.id))
}

fn warn_of_loss(id: Str, count: Int) {
  io.print_error("warning: {id} can buy {count.with_noun("product", "products")} below cost")
}

fn warn_of_losses(customers: [Customer], losses: [Int]) {
  require losses.size == customers.size
  claim before warn_of_loss(id, count) {
    count > 0 and any at, customer in customers { customer.id == id and losses[at] == count }
  }

  claim every at, customer in customers {
    losses[at] <= 0 or warn_of_loss(customer.id, losses[at]) called
  }

  for at, customer in customers {
    if losses[at] > 0 { warn_of_loss(customer.id, losses[at]) }
  }
}

fn warn_of_label(label: Label, holders: [Text]) {
  claim io.print_error.calls.size == 1

  named = match label {
    :group(name) => "the group \"{name}\""
    :category(name) => "the category \"{name}\""
  }

  others = if holders.size > 1 { " and {holders.size - 1} more" } else { "" }
  warn("no deal names {named}, given to {holders[0]}{others}")
}

fn warn_of_labels(seller: Wholesaler) {
  // Each label that lacks a deal gets one warning, and no other gets any.
  claim every label: Label {
    not labels.lacks_deal(label, seller) or warn_of_label(label) called
  }

  claim before warn_of_label(label, holders) {
    labels.lacks_deal(label, seller)
      and holders == labels.holders_of(label, seller.customers, seller.products)
      and warn_of_label(label) never called
  }

  for label, holders in labels.without_deals(seller) { warn_of_label(label, holders) }
}

// A misnamed changes.csv would leave the old prices in the books.
fn warn_of_unread_files(folder: Path, names_read: [Text]) {
  names = data_folder.unread_files(folder, names_read) catch e {
    warn("can't look for files that weren't read: {e.unquoted()}")
    return
  }

  for name in names { warn("the file \"{name}\" wasn't read") }
}

// A cell or a file's name may hold a line break, which this escapes.
fn warn(message: Str) {
  io.print_error("{system.unquoted_line("warning: {message}")}")
}

fn run(options: Options) {
  // The warnings are for the books that were written.
  claim if succeeds { warn_of_losses called }
  claim before warn_of_losses(customers, losses) {
    any saving.write_books(_, _, written, _) returned counts {
      written == customers and counts == losses
    }
  }

  Loaded { seller, names_read } = data_folder.load(options.folder.path())
  days = Span { first: options.from.day_number(), last: options.to.day_number() }
  customers = choose(seller.customers, options.customers)
  losses = saving.write_books(options.out, seller, customers, days)
  warn_of_losses(customers, losses)
  warn_of_labels(seller)
  warn_of_unread_files(options.folder.path(), names_read)
  Console.print(
    "Wrote books for {customers.size.with_noun("customer", "customers")} to {options.out.text()}"
  )
}

fn main() -> u8 {
  // Given valid options, it returns 0 just if the books were written.
  claim if cli.read<Options>(_, _, _, _, _) returned _ {
    (result == 0) == (saving.write_books returned _)
  }

  claim not saving.write_books returned _ or warn_of_labels.calls.size == 1
  claim not saving.write_books returned _ or warn_of_unread_files.calls.size == 1

  options = cli.read<Options>("price-books") catch e { return cli.report(e) }
  run(options) catch failure {
    (code, message): (u8, Str) = match failure {
      :bad_input(text) => (1, text)
      :cannot_read(text) => (2, text)
      :cannot_write(text) => (3, text)
    }

    io.print_error(message)
    return code
  }

  0
}
