// Makes the books and saves them in --out, or says what to do if they can't be saved.

import cli
import error
import file_details
import file_trees
import io
import markup
import system
import ./access { NotKept }
import ./books { Book }
import ./customer_copy
import ./expected
import ./failures { Failure }
import ./free_goods
import ./margins
import ./representative_copy
import ./spans { Span }
import ./wholesaler { Customer, Wholesaler }

// The folder appears whole or not at all, so it never mixes the books of two runs. Returns how many
// products each customer can buy below cost.
pub fn write_books(
  out: cli.File,
  seller: Wholesaler,
  customers: [Customer],
  days: Span,
) -> List<Int> {
  // Each file is one customer's page or the representative's copy of it, under the name for that.
  // `shows_nothing_private` says what `page_for` can't depend on.
  claim never uses files except [
    files.read,
    file_trees.save_tree_with,
    add_page,
    access.pass_on,
    access.confirm_and_restrict,
  ]
  claim before add_page(_, name, page) {
    any customer in customers {
      (name == "customers/{customer.id}.html"
          and identical(expected.page_for(seller, customer, days), page))
        or (name == "representatives/{customer.id}.confidential.html"
          and identical(expected.copy_for(seller, customer, days), page))
    }
  }

  // Nobody is left out.
  claim if succeeds {
    every customer in customers {
      add_page(name: "customers/{customer.id}.html") returned _
        and add_page(name: "representatives/{customer.id}.confidential.html") returned _
    }
  }

  // The books are only saved once their folder is known to let in the same people as `out` does.
  claim if succeeds { access.confirm_and_restrict returned _ }

  // The data is only blamed if a book was refused.
  claim if fails :bad_input(_) { Book.new failed _ }

  claim if succeeds {
    result.size == customers.size and every at, customer in customers {
      expected.losses_for(seller, customer, days) == result[at]
    }
  }

  var losses = List<Int>()
  options = system.TreeOptions {
    max_total_bytes: Size.largest(),
    max_entries: Size.largest(),
    mode: 0o666,
    allow_empty_target: true,
  }

  file_trees.save_tree_with(out.path(), options, tree => {
    replacement = access.pass_on(out.path())
    for customer in customers {
      account = seller.account(customer)
      book = Book.new(account, days) catch given {
        fail Failure.bad_input(free_goods.refusal(account, given))
      }

      add_page(edit tree, "customers/{customer.id}.html", customer_copy.page(book))

      // The name differs from the customer's file, so that it isn't sent to them by mistake.
      confidential = representative_copy.page(book, account, seller.costs)
      add_page(edit tree, "representatives/{customer.id}.confidential.html", confidential)
      losses.push(margins.count_products_below_cost(book, seller.costs))
    }

    access.confirm_and_restrict(out.path(), replacement)
  }) catch failure {
    reason: Text = match failure {
      Failure(refusal) => fail refusal
      NotKept(_) => "its group, mode and access list can't be kept{go_inside}"
      error.Error(e) => "{e}{advice(e, out.path())}"
    }

    fail Failure.cannot_write("can't write {out.text()}: {reason}")
  }

  losses
}

fn add_page(edit tree: file_trees.TreeWriter, name: Str, page: Html) {
  claim before file_trees.TreeWriter.add_file(_, file) { file == name }
  claim if succeeds { file_trees.TreeWriter.add_file returned _ }

  tree.add_file(name, fill: add => add(page.text()))
}

const go_inside = ". Give --out a new folder inside it"

// Even an empty folder can't be replaced if it's another user's or a disk of its own, or if the one
// above it can't be written.
fn advice(e: error.Error, out: Path) -> Str {
  if e.code is "exists" | "denied" | "read_only" | "cross_device" and is_empty_folder(out) {
    return go_inside
  }

  if e.code == "exists" { ". --out has to be a new or empty folder" } else { "" }
}

fn is_empty_folder(path: Path) -> Bool {
  (file_details.metadata(path, follow: false)?.kind is some(:folder)
      and io.list_names(path).is_empty()) catch _ {
    false
  }
}
