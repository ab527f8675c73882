import ./samples { ann, deal, product, span }
import ./wholesaler { Customer, Product }

test "a page has a row for each step, and escapes names" {
  shop = Customer { ..ann, name: "Ann <&> Bo" }
  rice = Product { ..product("RICE", 30.00), name: "<i>Rice" }
  promotion = deal("P1", effect: :percent_off(10), minimum: :cases(5), days: span(10, 99))
  html = page(samples.book(shop, [rice], [promotion], span(0, 30)))

  expect html.text().contains("<h1>Price book for Ann &lt;&amp;&gt; Bo (ann)</h1>")
  expect html.text().contains("""
    <tbody>
    <tr><th rowspan='3'>&lt;i&gt;Rice<small>RICE, case of 6</small></th><td rowspan='1'>1 Jan 1970 – 10 Jan 1970</td><td class='number'>1 or more</td><td class='number'><b>30.00</b></td></tr>
    <tr><td rowspan='2'>11 Jan 1970 – 31 Jan 1970</td><td class='number'>1–4</td><td class='number'><b>30.00</b></td></tr>
    <tr><td class='number'>5 or more</td><td class='number'><b>27.00</b></td></tr>
    </tbody>
    """)
}
