// Reads combinations.csv.

import unicode
import ../pricing { Combination }
import ../sheets { BadSheet, Layout }
import ../wholesaler { Deal, contract_kind }
import ./spellings { Spellings }

pub const layout = Layout { file: "combinations.csv", required: ["kinds"], optional: [] }

spec fn has_kinds(all_kinds: Spellings, combinations: [Combination]) -> Bool {
  all_kinds.sort is :kind and all_kinds.is_guarded() and every combination in combinations {
    every kind in combination.kinds { all_kinds.has(kind) }
  }
}

// Returns the combinations, and all of the kinds that they have.
pub fn read_combinations(text: Str) -> (List<Combination>, Spellings) {
  claim if succeeds {
    every combination in result.0 { combination.kinds.all_distinct(kind => kind) }
  }

  claim if succeeds { has_kinds(result.1, result.0) }

  var combinations = List<Combination>(), all_kinds = Spellings(:kind)
  layout.each_row(text, row => {
    invariant has_kinds(all_kinds, combinations)

    kinds = row.text("kinds").split('+').map(kind => Text(unicode.trim(kind)))
    if kinds.has("") {
      fail row.refusal("kinds", "needs a kind on each side of a +")
    }

    if Set.of(kinds).size < kinds.size { fail row.refusal("kinds", "has the same kind twice") }
    for at, kind in kinds {
      invariant has_kinds(all_kinds, combinations)
      invariant every seen in kinds[..at] { all_kinds.has(seen) }

      all_kinds.add(kind)
    }

    combinations.push(Combination { kinds })
  })

  (combinations, all_kinds)
}

// A kind that no deal has may be a slip for another, which would then be left out of that row.
pub fn check_kinds_are_used(all_kinds: Spellings, deals: [Deal]) {
  problems = all_kinds.names()
    .filter(kind => kind != contract_kind and not deals.any(deal => deal.kind == kind))
    .map(kind => "combinations.csv: nothing in discounts.csv has the kind \"{kind}\"")
  if not problems.is_empty() { fail BadSheet { problems } }
}
