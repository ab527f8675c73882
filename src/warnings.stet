// The warnings that follow a run's books: of prices below cost, of labels that no deal names, and
// of files that weren't read.

import io
import system
import ./data_folder
import ./labels { Label }
import ./wholesaler { Customer, Wholesaler }

// `losses` says how many products each customer can buy below cost.
pub fn warn_of_losses(customers: [Customer], losses: [Int]) {
  require losses.size == customers.size
  claim before warn_of_loss(id, count) {
    count > 0 and any at, customer in customers { customer.id == id and losses[at] == count }
  }

  claim every at, customer in customers {
    losses[at] <= 0 or warn_of_loss(customer.id, losses[at]) called
  }

  for at, customer in customers {
    if losses[at] > 0 { warn_of_loss(customer.id, losses[at]) }
  }
}

fn warn_of_loss(id: Str, count: Int) {
  warn("{id} can buy {count.with_noun("product", "products")} below cost")
}

pub fn warn_of_labels(seller: Wholesaler) {
  // Each label that lacks a deal gets one warning, and no other gets any.
  claim every label: Label {
    not labels.lacks_deal(label, seller) or warn_of_label(label) called
  }

  claim before warn_of_label(label, holders) {
    labels.lacks_deal(label, seller)
      and holders == labels.holders_of(label, seller.customers, seller.products)
      and warn_of_label(label) never called
  }

  for label, holders in labels.without_deals(seller) { warn_of_label(label, holders) }
}

fn warn_of_label(label: Label, holders: [Text]) {
  claim io.print_error.calls.size == 1

  named = match label {
    :group(name) => "the group \"{name}\""
    :category(name) => "the category \"{name}\""
  }

  others = if holders.size > 1 { " and {holders.size - 1} more" } else { "" }
  warn("no deal names {named}, given to {holders[0]}{others}")
}

// A misnamed changes.csv would leave the old prices in the books.
pub fn warn_of_unread_files(folder: Path, names_read: [Text]) {
  names = data_folder.unread_files(folder, names_read) catch e {
    warn("can't look for files that weren't read: {e.unquoted()}")
    return
  }

  for name in names { warn("the file \"{name}\" wasn't read") }
}

// A cell or a file's name may hold a line break, which this escapes.
fn warn(message: Str) {
  io.print_error("{system.unquoted_line("warning: {message}")}")
}
