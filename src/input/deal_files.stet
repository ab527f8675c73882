// Reads contracts.csv and discounts.csv, which have the same columns for a deal.

import time
import ../offers { Effect }
import ../sheets { BadRow, Layout, Row }
import ../spans { Span }
import ../wholesaler { Deal, Minimum, contract_kind }
import ./names { Names }
import ./spellings { Spellings }

const deal_columns: List<Text> = [
  "customer", "group", "product", "category", "price", "percent_off", "amount_off", "min_cases",
  "min_units", "from", "to",
]

pub const contracts_layout = Layout {
  file: "contracts.csv",
  required: ["id"],
  optional: deal_columns,
}

pub const discounts_layout = Layout {
  file: "discounts.csv",
  required: ["id", "kind"],
  optional: deal_columns,
}

// A deal with no dates runs for the whole calendar.
const earliest_day = time.Date { year: 0, month: 1, day: 1 }.day_number()
const latest_day = time.Date { year: 9999, month: 12, day: 31 }.day_number()

pub fn read_contracts(text: Str, names: Names) -> List<Deal> {
  claim if succeeds {
    every deal in result { names.knows(deal) and deal.kind == contract_kind }
  }

  var deals = List<Deal>()
  contracts_layout.each_row(text, row => deals.push(deal_of(row, names, contract_kind)))

  deals
}

// `all_kinds` are those of combinations.csv.
pub fn read_discounts(text: Str, names: Names, all_kinds: Spellings) -> List<Deal> {
  claim if succeeds {
    every deal in result { names.knows(deal) and all_kinds.has(deal.kind) }
  }

  var deals = List<Deal>(), kinds_seen = copy all_kinds
  discounts_layout.each_row(text, row => {
    kind = row.text("kind")
    if not all_kinds.contains(kind) {
      // This refuses a second spelling, which mustn't be advised to get a row of its own.
      kinds_seen.add(kind)
      fail row.refusal(
        "kind",
        "isn't in combinations.csv. If it combines with nothing, give it a row of its own there",
      )
    }

    deals.push(deal_of(row, names, kind))
  })

  deals
}

fn deal_of(row: Row, names: Names, kind: Str) -> Deal {
  claim if succeeds { names.knows(result) and result.kind == kind }

  Deal {
    id: row.text("id"),
    kind,
    audience: names.audience(row),
    scope: names.scope(row),
    days: days_of(row),
    minimum: minimum_of(row),
    effect: effect_of(row),
  }
}

fn days_of(row: Row) -> Span {
  first = row.day("from") else earliest_day
  last = row.day("to") else latest_day
  if first > last { fail BadRow { message: "it ends before it starts" } }
  Span { first, last }
}

fn minimum_of(row: Row) -> Minimum {
  column = row.choice(["min_cases", "min_units"]) else return :cases(1)
  if column == "min_cases" { :cases(row.count(column)) } else { :units(row.count(column)) }
}

fn effect_of(row: Row) -> Effect {
  column = row.required_choice(["price", "percent_off", "amount_off"])
  match column {
    "price" => :fixed_price(row.positive_amount(column))
    "percent_off" => :percent_off(row.percent(column))
    else => :amount_off(row.positive_amount(column))
  }
}
