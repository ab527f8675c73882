// A list price or a cost, which may change from one day to the next.

import ./money { Price }
import ./spans { Run, Span, add_run, are_merged, tile }

// The figure has this value from this day until the next revision.
pub data Revision { day: Int, value: Price }

// The revisions are shared, since each customer's book has a copy of each product.
pub type Timeline { pub readonly first: Price, pub readonly revisions: Frozen<List<Revision>> }
  claim are_in_order(@revisions.value)

pub spec fn are_in_order(revisions: [Revision]) -> Bool {
  every later in 0..revisions.size {
    every at in 0..later { revisions[at].day < revisions[later].day }
  }
}

pub spec fn value_on(day: Int, first: Price, revisions: [Revision]) -> Price {
  last = revisions.last() else return first
  if last.day <= day { last.value } else { value_on(day, first, revisions[..revisions.size - 1]) }
}

// The figure of that day, for claims. The code finds it by `look_up`.
pub spec fn Timeline.on(self, day: Int) -> Price {
  opaque
  value_on(day, @first, @revisions.value)
}

pub fn Timeline.new(first: Price, take revisions: List<Revision> = []) -> Timeline {
  proved require are_in_order(revisions)
  claim result.first == first and result.revisions.value == revisions

  Timeline { first, revisions: Frozen.of(revisions) }
}

// A binary search, so that a row of a book takes no time for the revisions outside its dates.
fn Timeline.count_up_to(self, day: Int) -> Int {
  claim 0 <= result <= @revisions.value.size
  claim every at, revision in @revisions.value { (at < result) == (revision.day <= day) }

  @revisions.value.partition_point(revision => revision.day <= day)
}

pub fn Timeline.look_up(self, day: Int) -> Price {
  claim result == @on(day)

  count = @count_up_to(day)
  if count == 0 { @first } else { @revisions.value[count - 1].value }
}

// The days after the first on which the figure may differ from the day before.
pub fn Timeline.cuts_in(self, days: Span) -> List<Int> {
  claim every revision in @revisions.value {
    if days.first < revision.day <= days.last { result.has(revision.day) }
  }

  @revisions.value[@count_up_to(days.first)..@count_up_to(days.last)].map(revision => revision.day)
}

// Each stretch of these days that has one figure.
pub fn Timeline.during(self, days: Span) -> List<Run<Price>> {
  claim tile(result, days.first, days.last) and are_merged(result)
  claim every run in result {
    every day: Int {
      if run.span.has(day) { run.value == @on(day) }
    }
  }

  // Most figures never change, and every row of every book asks for one.
  if @revisions.value.is_empty() { return [Run { span: days, value: @first }] }

  var runs = List<Run<Price>>()
  pieces = days.split(@cuts_in(days))
  for at, piece in pieces {
    invariant tile(runs, days.first, if at == 0 { days.first - 1 } else { pieces[at - 1].last })

    proof is_steady(self, piece)
    add_run(edit runs, piece, @look_up(piece.first))
  }

  runs
}

pub proof fn is_steady(timeline: Timeline, days: Span) {
  require every revision in timeline.revisions.value {
    not (days.first < revision.day <= days.last)
  }

  claim every day: Int {
    if days.has(day) { timeline.on(day) == timeline.on(days.first) }
  }
}
