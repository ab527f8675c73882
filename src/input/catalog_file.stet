// Reads catalog.csv.

import ../sheets { Layout }
import ../timelines { Timeline }
import ../wholesaler { Product, every_product }
import ./spellings { Spellings, read_alike }

pub const layout = Layout {
  file: "catalog.csv",
  required: ["product", "name", "case_size", "cost", "list_price"],
  optional: ["category"],
}

// Each product has a cost, and no other product has its code.
pub spec fn have_own_costs(products: [Product], costs: Map<Text, Timeline>) -> Bool {
  products.all_distinct(product => product.code)
    and every product in products { costs.has(product.code) }
}

pub spec fn categories_have_one_spelling(products: [Product]) -> Bool {
  every product in products {
    every other in products {
      if product.category is some(a) and other.category is some(b) {
        a == b or not read_alike(a, b)
      }
    }
  }
}

pub fn read_catalog(text: Str) -> (List<Product>, Map<Text, Timeline>) {
  claim if succeeds { have_own_costs(result.0, result.1) }
  claim if succeeds { categories_have_one_spelling(result.0) }

  var products = List<Product>()
  var costs = Map<Text, Timeline>()
  var categories = Spellings(:category)
  layout.each_row(text, row => {
    invariant every product in products {
      if product.category is some(category) { categories.has(category) }
    }

    product = Product {
      code: row.text("product"),
      name: row.text("name"),
      category: row.get("category"),
      case_size: row.count("case_size"),
      list_price: Timeline(row.positive_amount("list_price")),
    }

    if costs.has(product.code) { fail row.refusal("product", "is listed twice") }
    if product.category == every_product {
      fail row.refusal("category", "is reserved for deals on the whole catalog")
    }

    if product.category is some(category) { categories.add(category) }
    costs[product.code] = Timeline(row.amount("cost"))
    products.push(product)
  })

  (products, costs)
}
