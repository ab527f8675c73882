// Finds the groups and categories that no deal names. Each may be a slip that costs somebody their
// deals, or may just have no deal yet, and the files can't show which.

import ./wholesaler { Customer, Deal, Product, Wholesaler, every_customer }

pub type Label = group(Text) | category(Text)

// The ids of the customers, or the codes of the products, that have the label.
pub spec fn holders_of(label: Label, customers: [Customer], products: [Product]) -> [Text] {
  match label {
    :group(name) =>
      customers.filter(customer => customer.groups.has(name)).map(customer => customer.id)
    :category(name) =>
      products.filter(product => product.category == name).map(product => product.code)
  }
}

spec fn is_unnamed(label: Label, deals: [Deal]) -> Bool {
  match label {
    :group(name) => name != "everyone" and every deal in deals { deal.audience != :group(name) }
    :category(name) => every deal in deals { deal.scope != :category(name) }
  }
}

// A customer or a product has the label, and no deal names it.
pub spec fn lacks_deal(label: Label, seller: Wholesaler) -> Bool {
  holders_of(label, seller.customers, seller.products).size > 0
    and is_unnamed(label, seller.deals.all)
}

// The map has just these holders for the label, and no entry if there are none.
spec fn has_entry(found: Map<Label, List<Text>>, label: Label, holders: [Text]) -> Bool {
  found.has(label) == (holders.size > 0) and (found.get(label) else []) == holders
}

// Maps each label that lacks a deal to its holders. Groups come first, and otherwise everything is
// in the order of the files.
pub fn without_deals(seller: Wholesaler) -> Map<Label, List<Text>> {
  claim every label: Label { result.has(label) == lacks_deal(label, seller) }
  claim every label, holders in result {
    holders == holders_of(label, seller.customers, seller.products)
  }

  audiences = Set.of(seller.deals.all.map(deal => deal.audience))
  scopes = Set.of(seller.deals.all.map(deal => deal.scope))

  var found = Map<Label, List<Text>>()
  for at, customer in seller.customers {
    invariant every label, _ in found { is_unnamed(label, seller.deals.all) }
    invariant every label: Label {
      if is_unnamed(label, seller.deals.all) {
        has_entry(found, label, holders_of(label, seller.customers[..at], []))
      }
    }

    groups = Set.of(customer.groups).keys()  // A customer may list a group twice.
    for seen, group in groups {
      invariant every label, _ in found { is_unnamed(label, seller.deals.all) }
      invariant every label: Label {
        done = if label is :group(name) and groups[seen..].has(name) { at } else { at + 1 }
        if is_unnamed(label, seller.deals.all) {
          has_entry(found, label, holders_of(label, seller.customers[..done], []))
        }
      }

      if group != every_customer and not audiences.has(:group(group)) {
        found.get_or_insert(:group(group), []).push(customer.id)
      }
    }
  }

  for at, product in seller.products {
    invariant every label, _ in found { is_unnamed(label, seller.deals.all) }
    invariant every label: Label {
      if is_unnamed(label, seller.deals.all) {
        has_entry(found, label, holders_of(label, seller.customers, seller.products[..at]))
      }
    }

    if product.category is some(category) and not scopes.has(:category(category)) {
      found.get_or_insert(:category(category), []).push(product.code)
    }
  }

  found
}
