import ./samples { ann, deal, product, seller }

// The ids of the deals that Ann gets on beans, in order.
fn offered_to_ann(deals: [Deal]) -> List<Text> {
  shop = Customer { ..ann, groups: ["cafes", "north", "cafes"] }
  beans = product("BEANS", category: "cans")
  seller(shop, [beans], deals).account(shop).terms(beans).offers.map(offer => offer.id)
}

test "a customer gets their own deals, their groups' and everyone's" {
  expect offered_to_ann([
    deal("own", :customer("ann")),
    deal("bo's", :customer("bo")),
    deal("north", :group("north")),
    deal("south", :group("south")),
    deal("a group with her id", :group("ann")),
    deal("public", :everyone),
  ]) == ["own", "north", "public"]
}

test "deals keep their order whoever they're for, and a group that's listed twice counts once" {
  expect offered_to_ann([
    deal("north", :group("north")),
    deal("public", :everyone),
    deal("cafes", :group("cafes")),
    deal("own", :customer("ann")),
    deal("north again", :group("north")),
  ]) == ["north", "public", "cafes", "own", "north again"]
}

test "a product gets its own deals, then its category's, then the whole catalog's" {
  expect offered_to_ann([
    deal("all", scope: :everything),
    deal("cans", scope: :category("cans")),
    deal("jars", scope: :category("jars")),
    deal("a category with its code", scope: :category("BEANS")),
    deal("beans", scope: :product("BEANS")),
    deal("rice", scope: :product("RICE")),
  ]) == ["beans", "cans", "all"]
}

test "a minimum in units is rounded up to whole cases" {
  expect Minimum.units(each(1, 12)).in_cases(12) == 1
  expect Minimum.units(each(97, 100, 108)).in_cases(12) == 9
  expect Minimum.units(Int.max_value()).in_cases(2) == 1 << 62
  expect Minimum.cases(100).in_cases(12) == 100
}
