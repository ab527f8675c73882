// Works out a product's list price or cost on every day, from the catalog's and the dated changes.

import ./money { Price, Rise }
import ./timelines { Revision, Timeline, are_in_order, value_on }
import ./wholesaler { Product, Scope }

pub table Figure | title: Str   | amount_column: Str | percent_column: Str {
  list_price     | "list price" | "list_price"       | "list_percent"
  cost           | "cost"       | "cost"             | "cost_percent"
}

pub type Adjustment = amount(Price) | percent(Rise)

// What a line of changes.csv does to one figure.
pub data Change { line: Int, adjustment: Adjustment }

// The changes of one figure, by their scope and then their day.
pub type Changes { pub readonly figure: Figure, by_scope: Map<Scope, Map<Int, Change>> }

// A change that's `refused` would take the figure out of range, and leaves it as it was.
pub data Outcome { timeline: Timeline, refused: List<Change> }

pub fn Changes.new(figure: Figure) -> Changes { Changes { figure, by_scope: Map() } }

pub fn Changes.get(self, scope: Scope, day: Int) -> Change? {
  try (try @by_scope.get(scope)).get(day)
}

pub fn Changes.add(edit self, scope: Scope, day: Int, change: Change) {
  require @get(scope, day) is none
  claim @figure == old @figure and @get(scope, day) == change
  claim every other: Scope {
    every other_day: Int {
      (other == scope and other_day == day)
        or @get(other, other_day) == (old self).get(other, other_day)
    }
  }

  @by_scope.get_or_insert(scope, Map()).put(day, change)
}

// The figure after a change, or none if that's out of range.
fn Figure.adjusted(self, before: Price, adjustment: Adjustment) -> Price? {
  claim never panics
  claim if result is some(after) { after > 0 or self is :cost }
  claim if adjustment is :amount(amount) and (amount > 0 or self is :cost) { result == amount }
  claim if adjustment is :percent(rise) {
    result == money.plus_percent(before, rise)
      or (self is :list_price and money.plus_percent(before, rise) == 0 and result is none)
  }

  after = match adjustment {
    :amount(amount) => amount
    :percent(rise) => try money.plus_percent(before, rise)
  }

  if after == 0 and self is :list_price { none } else { after }
}

// The one change that counts on a day: the product's own, else its category's, else everything's.
pub spec fn Changes.counting(self, product: Product, day: Int) -> Change? {
  if @get(:product(product.code), day) is some(own) { return own }
  if product.category is some(category) and @get(:category(category), day) is some(shared) {
    return shared
  }

  @get(:everything, day)
}

fn Changes.for_product(self, product: Product) -> Map<Int, Change> {
  claim every day: Int { result.get(day) == @counting(product, day) }

  // Each scope is narrower than the one before, and replaces its changes.
  var found = Map<Int, Change>()
  @put_into(edit found, :everything)
  if product.category is some(category) { @put_into(edit found, :category(category)) }
  @put_into(edit found, :product(product.code))
  found
}

fn Changes.put_into(self, edit found: Map<Int, Change>, scope: Scope) {
  claim every day: Int {
    found.get(day) == (@get(scope, day) else (old found).get(day))
  }

  by_day = @by_scope.get(scope) else return
  for day, change in by_day { found[day] = change }
}

// What the day's change makes of the figure of the day before, or none if that's out of range.
pub spec fn Changes.due(self, product: Product, day: Int, before: Price) -> Price? {
  opaque
  change = @counting(product, day) else return before
  @figure.adjusted(before, change.adjustment)
}

// The product's figure starts at `first`, and takes the changes that count in date order.
pub fn Changes.outcome(self, product: Product, first: Price) -> Outcome {
  claim result.timeline.first == first
  claim if result.refused.is_empty() {
    every day: Int {
      @due(product, day, result.timeline.on(day - 1)) == result.timeline.on(day)
    }
  }

  claim every change in result.refused {
    any day: Int {
      @counting(product, day) == change and @due(product, day, result.timeline.on(day - 1)) is none
    }
  }

  found = @for_product(product)
  var revisions = List<Revision>(), refused = List<Change>(), value = first
  days = found.keys().sorted()
  prove every later in 0..days.size {
    every at in 0..later { days[at] < days[later] }
  }

  prove every day: Int { days.has(day) == (@counting(product, day) is not none) }
  for at, day in days {
    invariant are_in_order(revisions)
      and every revision in revisions { at > 0 and revision.day <= days[at - 1] }
    invariant value == (revisions.last()?.value else first)
    invariant every done: Int {
      if refused.is_empty() and (at == days.size or done < days[at]) {
        @due(product, done, value_on(done - 1, first, revisions))
          == value_on(done, first, revisions)
      }
    }

    invariant every change in refused {
      any done in days[..at] {
        @counting(product, done) == change
          and @due(product, done, value_on(done - 1, first, revisions)) is none
      }
    }

    if @figure.adjusted(value, found[day].adjustment) is some(after) {
      value = after
      revisions.push(Revision { day, value })
    } else {
      refused.push(found[day])
    }
  }

  Outcome { timeline: Timeline(first, revisions), refused }
}

// Gives each product its list prices and its costs. Returns what's wrong with each line that would
// take a figure out of range.
pub fn apply(
  list_changes: Changes,
  cost_changes: Changes,
  edit products: List<Product>,
  edit costs: Map<Text, Timeline>,
) -> Map<Int, Text> {
  proved require products.all_distinct(product => product.code)

  // Just a product's list price is replaced, and the changes of cost have no part in that.
  claim products.size == (old products).size and every at, product in old products {
    list_price = list_changes.outcome(product, product.list_price.first).timeline
    products[at] == Product { ..product, list_price }
  }

  claim every code: Text { costs.has(code) == (old costs).has(code) }
  claim every product in old products {
    costs.get(product.code)
      == cost_changes.outcome(product, (old costs)[product.code].first).timeline
  }

  claim result.is_empty() == every product in old products {
    list_changes.outcome(product, product.list_price.first).refused.is_empty()
      and cost_changes.outcome(product, (old costs)[product.code].first).refused.is_empty()
  }

  var mistakes = Map<Int, Text>()
  for at, edit product in products {
    invariant every later in (old products)[at..] {
      costs.get(later.code) == (old costs).get(later.code)
    }

    invariant every done in (old products)[..at] {
      costs.get(done.code) == cost_changes.outcome(done, (old costs)[done.code].first).timeline
    }

    invariant mistakes.is_empty() == every done in (old products)[..at] {
      list_changes.outcome(done, done.list_price.first).refused.is_empty()
        and cost_changes.outcome(done, (old costs)[done.code].first).refused.is_empty()
    }

    list_price = list_changes.revised(product, product.list_price.first, edit mistakes)
    costs[product.code] = cost_changes.revised(product, costs[product.code].first, edit mistakes)
    product.list_price = list_price
  }

  mistakes
}

fn Changes.revised(
  self,
  product: Product,
  first: Price,
  edit mistakes: Map<Int, Text>,
) -> Timeline {
  claim result == @outcome(product, first).timeline and result.first == first
  claim mistakes.is_empty()
    == ((old mistakes).is_empty() and @outcome(product, first).refused.is_empty())

  Outcome { timeline, refused } = take @outcome(product, first)
  for change in refused {
    is_increase = change.adjustment is :percent(rise) and rise > 0
    limit: Str = if is_increase { "a trillion or more" } else { "0.00" }
    if not mistakes.has(change.line) {
      mistakes[change.line] = "it takes the {@figure.title} of {product.code} to {limit}"
    }
  }

  timeline
}
