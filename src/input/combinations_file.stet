// Reads combinations.csv.

import unicode
import ../pricing { Combination }
import ../sheets { Layout }
import ../wholesaler { contract_kind }
import ./spellings { Spellings }

pub const layout = Layout { file: "combinations.csv", required: ["kinds"], optional: [] }

spec fn has_kinds(all_kinds: Spellings, combinations: [Combination]) -> Bool {
  all_kinds.has(contract_kind) and every combination in combinations {
    every kind in combination.kinds { all_kinds.has(kind) }
  }
}

pub fn read_combinations(text: Str) -> (List<Combination>, Spellings) {
  claim if succeeds {
    every combination in result.0 { combination.kinds.all_distinct(kind => kind) }
  }

  claim if succeeds { has_kinds(result.1, result.0) }

  var combinations = List<Combination>(), all_kinds = Spellings.new("kind", contract_kind)
  layout.each_row(text, row => {
    invariant has_kinds(all_kinds, combinations)

    kinds = row.text("kinds").split('+').map(kind => Text(unicode.trim(kind)))
    if kinds.has("") {
      fail row.refusal("kinds", "needs a kind on each side of a +")
    }

    if Set.of(kinds).size < kinds.size { fail row.refusal("kinds", "has the same kind twice") }
    for at, kind in kinds {
      invariant has_kinds(all_kinds, combinations)
      invariant every seen in kinds[..at] { all_kinds.has(seen) }

      all_kinds.add(kind)
    }

    combinations.push(Combination { kinds })
  })

  (combinations, all_kinds)
}
