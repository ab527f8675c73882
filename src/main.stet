// price-books FOLDER --from DATE --to DATE --out FOLDER

import cli
import io
import time
import ./data_folder { Loaded }
import ./failures { Failure }
import ./labels
import ./saving { write_books }
import ./spans { Span }
import ./warnings { warn_of_labels, warn_of_losses, warn_of_unread_files }
import ./wholesaler { Customer }

// Writes each customer's price book, and a copy with margins and reasons for their representative.
// FOLDER has catalog.csv, customers.csv, contracts.csv, discounts.csv and combinations.csv, and
// may have changes.csv.
data Options {
  folder: cli.File,
  from: time.Date,        // the books' first day, such as 2027-01-01
  to: time.Date,          // their last day
  out: cli.File,          // a new or empty folder for the books
  customers: List<Text>,  // only this customer's book, which can be repeated
} where from <= to, "--to is before --from"

Options is cli.Cli {
  folder as "FOLDER",
  from as "--from DATE",
  to as "--to DATE",
  out as "--out FOLDER",
  customers as "--customer ID"
}

// Nothing is written except by `write_books`, so its claims cover all that a run saves.
claim never uses files except [files.read, write_books]

// Whatever the data, no page's name is too long for a disk, which usually allows 255 bytes.
claim before saving.add_page(_, name, _) { name.size <= 255 }

// The books are for the data that was read, and for the customers and dates that were asked for.
claim before write_books(_, seller, customers, days) {
  (last data_folder.load returned loaded and identical(loaded.seller, seller))
    and any cli.read<Options>(_, _, _, _, _) returned options {
      days.first == options.from.day_number()
        and days.last == options.to.day_number()
        and customers == seller.customers.filter(customer => is_chosen(customer, options.customers))
    }
}

// Labels without deals aren't looked for until the books are written, so they can't change them.
// Their warnings are for all of the data, and follow those of losses.
claim never uses labels.without_deals except [warn_of_labels]
claim never uses warnings.warn_of_label except [warn_of_labels]
claim before write_books(_, _, _, _) { warn_of_labels never called }

claim before warn_of_labels(seller) {
  (last data_folder.load returned loaded and identical(loaded.seller, seller))
    and write_books returned _
    and warn_of_losses returned _
}

// Nor are unread files, whose warnings come last.
claim never uses data_folder.unread_files except [warn_of_unread_files]
claim before warn_of_unread_files(_, _) { write_books returned _ and warn_of_labels returned _ }

// With no ids, everyone is chosen.
spec fn is_chosen(customer: Customer, ids: [Text]) -> Bool { ids.size == 0 or ids.has(customer.id) }

fn choose(customers: [Customer], ids: [Text]) -> List<Customer> {
  claim fails == any id in ids {
    every customer in customers { customer.id != id }
  }

  claim if succeeds {
    result == customers.filter(customer => is_chosen(customer, ids))
  }

  for id in ids {
    if not customers.any(customer => customer.id == id) {
      fail Failure.bad_input("--customer \"{id}\" isn't in customers.csv")
    }
  }

  customers.filter(customer => ids.is_empty() or ids.has(customer.id))
}

fn run(options: Options) {
  // The warnings are for the books that were written.
  claim if succeeds { warn_of_losses called }
  claim before warn_of_losses(customers, losses) {
    any write_books(_, _, written, _) returned counts { written == customers and counts == losses }
  }

  Loaded { seller, names_read } = data_folder.load(options.folder.path())
  days = Span { first: options.from.day_number(), last: options.to.day_number() }
  customers = choose(seller.customers, options.customers)
  losses = write_books(options.out, seller, customers, days)
  warn_of_losses(customers, losses)
  warn_of_labels(seller)
  warn_of_unread_files(options.folder.path(), names_read)
  Console.print(
    "Wrote books for {customers.size.with_noun("customer", "customers")} to {options.out.text()}"
  )
}

fn main() -> u8 {
  // Given valid options, it returns 0 just if the books were written.
  claim if cli.read<Options>(_, _, _, _, _) returned _ { (result == 0) == (write_books returned _) }
  claim not write_books returned _ or warn_of_labels.calls.size == 1
  claim not write_books returned _ or warn_of_unread_files.calls.size == 1

  options = cli.read<Options>("price-books") catch e { return cli.report(e) }
  run(options) catch failure {
    (code, message): (u8, Str) = match failure {
      :bad_input(text) => (1, text)
      :cannot_read(text) => (2, text)
      :cannot_write(text) => (3, text)
    }

    io.print_error(message)
    return code
  }

  0
}
