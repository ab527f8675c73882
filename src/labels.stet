// Finds the groups and categories that no deal names. Each may be a slip that costs somebody their
// deals, or may just have no deal yet, and the files can't show which.

import ./input { every_customer }
import ./wholesaler { Wholesaler }

pub type Label = group(Text) | category(Text)

// Maps each such label to the ids of the customers, or the codes of the products, that have it.
// Groups come first, and otherwise everything is in the order of the files.
pub fn without_deals(seller: Wholesaler) -> Map<Label, List<Text>> {
  audiences = Set.of(seller.deals.all.map(deal => deal.audience))
  scopes = Set.of(seller.deals.all.map(deal => deal.scope))

  var found = Map<Label, List<Text>>()
  for customer in seller.customers {
    for group in Set.of(customer.groups) {
      if group != every_customer and not audiences.has(:group(group)) {
        found.get_or_insert(:group(group), []).push(customer.id)
      }
    }
  }

  for product in seller.products {
    if product.category is some(category) and not scopes.has(:category(category)) {
      found.get_or_insert(:category(category), []).push(product.code)
    }
  }

  found
}
