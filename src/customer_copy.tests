import ./samples { span }
import ./timelines { Timeline }
import ./wholesaler { Customer, Deal, Deals, Product, Wholesaler }

test "a page has a row for each step, and escapes names" {
  shop = Customer { id: "ann", name: "Ann <&> Bo", groups: [] }
  product = Product {
    code: "RICE",
    name: "<i>Rice",
    category: none,
    case_size: 6,
    list_price: Timeline(30.00),
  }

  deal = Deal {
    id: "P1",
    kind: "promotion",
    audience: :everyone,
    scope: :everything,
    days: span(10, 99),
    minimum: :cases(5),
    effect: :percent_off(10),
  }

  wholesaler = Wholesaler {
    products: [product],
    costs: Map(),
    customers: [shop],
    deals: Deals([deal]),
    combinations: [],
  }

  html = page(Book.new(wholesaler.account(shop), span(0, 30)))

  expect html.text().contains("<h1>Price book for Ann &lt;&amp;&gt; Bo (ann)</h1>")
  expect html.text().contains("""
    <tbody>
    <tr><th rowspan='3'>&lt;i&gt;Rice<small>RICE, case of 6</small></th><td rowspan='1'>1 Jan 1970 – 10 Jan 1970</td><td class='number'>1 or more</td><td class='number'><b>30.00</b></td></tr>
    <tr><td rowspan='2'>11 Jan 1970 – 31 Jan 1970</td><td class='number'>1–4</td><td class='number'><b>30.00</b></td></tr>
    <tr><td class='number'>5 or more</td><td class='number'><b>27.00</b></td></tr>
    </tbody>
    """)
}
