// Short ways for tests to make offers and figures.

import ./money { Price }
import ./offers { Effect, Offer }
import ./pricing { Combination }
import ./spans { Span }
import ./timelines { Revision, Timeline }

pub fn span(first: Int, last: Int) -> Span { Span { first, last } }

// The offer's kind is its id without the digits at the end.
pub fn offer(id: Str, effect: Effect, min_cases: Int = 1, days: Span = span(0, 99)) -> Offer {
  Offer { id, kind: id.trim_chars(digits), days, min_cases, effect }
}

const digits = ascii_set("0123456789")

pub fn combination(kinds: Str) -> Combination {
  Combination { kinds: kinds.words().map(kind => Text(kind)) }
}

// The revisions are (day, value), in order.
pub fn timeline(first: Price, revisions: [(Int, Price)]) -> Timeline {
  Timeline(first, revisions.map(((day, value)) => Revision { day, value }))
}
