import ./samples { span }

fn beans() -> Product {
  Product {
    code: "BEANS",
    name: "Beans",
    category: "cans",
    case_size: 12,
    list_price: Timeline(20.00),
  }
}

fn deal(id: Str, audience: Audience, scope: Scope, minimum: Minimum = :cases(1)) -> Deal {
  Deal { id, kind: "volume", audience, scope, days: span(0, 99), minimum, effect: :percent_off(5) }
}

fn offered_to_ann(deals: List<Deal>) -> List<Text> {
  ann = Customer { id: "ann", name: "Ann's", groups: ["cafes", "north", "cafes"] }
  wholesaler = Wholesaler {
    products: [beans()],
    costs: Map(),
    customers: [ann],
    deals: Deals(deals),
    combinations: [],
  }

  wholesaler.account(ann).terms(beans()).offers.map(offer => offer.id)
}

test "a customer gets their own deals, their groups' and everyone's" {
  expect offered_to_ann([
    deal("own", :customer("ann"), :everything),
    deal("bo's", :customer("bo"), :everything),
    deal("north", :group("north"), :everything),
    deal("south", :group("south"), :everything),
    deal("a group with her id", :group("ann"), :everything),
    deal("public", :everyone, :everything),
  ]) == ["own", "north", "public"]
}

test "deals keep their order whoever they're for, and a group that's listed twice counts once" {
  expect offered_to_ann([
    deal("north", :group("north"), :everything),
    deal("public", :everyone, :everything),
    deal("cafes", :group("cafes"), :everything),
    deal("own", :customer("ann"), :everything),
    deal("north again", :group("north"), :everything),
  ]) == ["north", "public", "cafes", "own", "north again"]
}

test "a product gets its own deals, then its category's, then the whole catalog's" {
  expect offered_to_ann([
    deal("all", :everyone, :everything),
    deal("cans", :everyone, :category("cans")),
    deal("jars", :everyone, :category("jars")),
    deal("a category with its code", :everyone, :category("BEANS")),
    deal("beans", :everyone, :product("BEANS")),
    deal("rice", :everyone, :product("RICE")),
  ]) == ["beans", "cans", "all"]
}

test "a minimum in units is rounded up to whole cases" {
  expect Minimum.units(each(1, 12)).in_cases(12) == 1
  expect Minimum.units(each(97, 100, 108)).in_cases(12) == 9
  expect Minimum.units(Int.max_value()).in_cases(2) == 1 << 62
  expect Minimum.cases(100).in_cases(12) == 100
}
