// Turns the wholesaler's CSV files into a Wholesaler. Each file's reader is in input/.

import ./input/catalog_file { have_own_costs, read_catalog }
import ./input/changes_file { read_changes }
import ./input/combinations_file { check_kinds_are_used, read_combinations }
import ./input/customers_file { have_own_files, have_short_ids, read_customers }
import ./input/deal_files { read_contracts, read_discounts }
import ./input/names { Names }
import ./input/spellings { read_alike }
import ./pricing { Combination }
import ./wholesaler { Customer, Deal, Deals, Product, Wholesaler }

// `contents` gives the text of the file with that name, and `is_there` is asked first if the file
// is optional. Stops at the first file that has problems, since they would cause false ones in
// those that refer to it.
pub fn read<E>(is_there: fn(Str) -> Bool fails E, contents: fn(Str) -> Text fails E) -> Wholesaler {
  claim if succeeds { have_own_costs(result.products, result.costs) }
  claim if succeeds {
    have_own_files(result.customers) and have_short_ids(result.customers)
  }

  claim if succeeds {
    every combination in result.combinations { combination.kinds.all_distinct(kind => kind) }
  }

  claim if succeeds {
    every deal in result.deals.all {
      reaches_whole_group(deal, result.customers) and reaches_whole_category(deal, result.products)
    }
  }

  claim if succeeds {
    every deal in result.deals.all { combines_as_it_reads(deal, result.combinations) }
  }

  var (products, costs) = read_catalog(contents(catalog_file.layout.file))
  customers = read_customers(contents(customers_file.layout.file))
  (combinations, all_kinds) = read_combinations(contents(combinations_file.layout.file))
  names = Names.new(products, customers)

  deals = read_contracts(contents(deal_files.contracts_layout.file), names)
    + read_discounts(contents(deal_files.discounts_layout.file), names, all_kinds)
  proof known_deals_reach_all(deals, names, products, customers)
  check_kinds_are_used(all_kinds, deals)
  if is_there(changes_file.layout.file) {
    read_changes(contents(changes_file.layout.file), names, edit products, edit costs)
  }

  Wholesaler { products, costs, customers, deals: Deals(deals), combinations }
}

// No customer who seems to be in the deal's group misses out on it. All of them are in `everyone`.
spec fn reaches_whole_group(deal: Deal, customers: [Customer]) -> Bool {
  :group(named) = deal.audience else return true
  every customer in customers {
    seems_in = read_alike(named, "everyone")
      or any group in customer.groups { read_alike(group, named) }
    if seems_in { wholesaler.is_meant_for(deal, customer) }
  }
}

// Nor does a product that seems to be in its category.
spec fn reaches_whole_category(deal: Deal, products: [Product]) -> Bool {
  :category(named) = deal.scope else return true
  every product in products {
    seems_in = read_alike(named, "everything")
      or (product.category is some(category) and read_alike(category, named))
    if seems_in { wholesaler.is_about(deal, product) }
  }
}

proof fn known_deals_reach_all(
  deals: [Deal],
  names: Names,
  products: [Product],
  customers: [Customer],
) {
  require names.are_from(products, customers), every deal in deals { names.knows(deal) }
  require customers_file.groups_have_one_spelling(customers)
  require catalog_file.categories_have_one_spelling(products)
  claim every deal in deals {
    reaches_whole_group(deal, customers) and reaches_whole_category(deal, products)
  }
}

// No deal is left out of a combination that seems to have its kind, or only seems to be a contract.
spec fn combines_as_it_reads(deal: Deal, combinations: [Combination]) -> Bool {
  (deal.kind == "contract" or not read_alike(deal.kind, "contract"))
    and every combination in combinations {
      every kind in combination.kinds { kind == deal.kind or not read_alike(kind, deal.kind) }
    }
}
