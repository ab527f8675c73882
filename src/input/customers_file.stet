// Reads customers.csv.

import unicode
import ../money { Increment }
import ../sheets { Layout, Row }
import ../wholesaler { Customer }
import ./spellings { Spellings, read_alike }

pub const layout = Layout {
  file: "customers.csv",
  required: ["customer", "name"],
  optional: ["groups", "round_to"],
}

const max_id_size = 200

// No two ids are the same, even on a disk that ignores case.
pub spec fn have_own_files(customers: [Customer]) -> Bool {
  every later, customer in customers {
    every at in 0..later { customers[at].id.lower_ascii() != customer.id.lower_ascii() }
  }
}

pub spec fn have_short_ids(customers: [Customer]) -> Bool {
  every customer in customers { customer.id.size <= 200 }
}

pub spec fn groups_have_one_spelling(customers: [Customer]) -> Bool {
  every customer in customers {
    every other in customers {
      every a in customer.groups {
        every b in other.groups { a == b or not read_alike(a, b) }
      }
    }
  }
}

// An id names the customer's files, and some disks ignore case, where two ids that only differ in
// it would share a book.
pub fn read_customers(text: Str) -> List<Customer> {
  claim if succeeds { have_own_files(result) and have_short_ids(result) }
  claim if succeeds { groups_have_one_spelling(result) }

  var customers = List<Customer>()
  var file_names = Set<Text>()
  var all_groups = Spellings(:group)
  layout.each_row(text, row => {
    invariant every customer in customers { file_names.has(customer.id.lower_ascii()) }
    invariant every customer in customers {
      every group in customer.groups { all_groups.has(group) }
    }

    id = row.text("customer")
    if not id.bytes.all(byte => byte.is_letter() or byte.is_digit() or byte is '-' | '_') {
      fail row.refusal("customer", "may only have the letters A to Z, digits, - and _")
    }

    if id.size > max_id_size {
      fail row.refusal("customer", "may have at most {max_id_size} characters")
    }

    if file_names.has(id.lower_ascii()) {
      fail row.refusal("customer", "is listed twice, ignoring case")
    }

    file_names.add(id.lower_ascii())
    listed = (row.get("groups") else "").split(';').map(group => Text(unicode.trim(group)))
    groups = listed.filter(group => group != "")
    for at, group in groups {
      invariant every seen in groups[..at] { all_groups.has(seen) }
      invariant every customer in customers {
        every seen in customer.groups { all_groups.has(seen) }
      }

      all_groups.add(group)
    }

    customers.push(Customer { id, name: row.text("name"), groups, round_to: round_to_of(row) })
  })

  customers
}

fn round_to_of(row: Row) -> Increment {
  if row.get("round_to") is none { 0.01 } else { row.positive_amount("round_to") }
}
