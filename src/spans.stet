// Ranges of days or of quantities, and lists of them that cover a larger range.

// Both ends are included.
pub data Span { first: Int, last: Int } where first <= last

pub fn Span.has(self, point: Int) -> Bool { @first <= point <= @last }

// A value that holds throughout a span.
pub data Run<T> { span: Span, value: T }

// Whether the runs go from `first` to `last` in order, with no gap and no overlap.
pub spec fn tile<T>(runs: [Run<T>], first: Int, last: Int) -> Bool {
  if runs.size == 0 { return last == first - 1 }
  runs[0].span.first == first
    and runs[runs.size - 1].span.last == last
    and every at in 1..runs.size { runs[at].span.first == runs[at - 1].span.last + 1 }
}

// What `tile` is for: each point in the range is in exactly one run, and no other point is in any.
pub proof fn covers_once<T>(runs: [Run<T>], first: Int, last: Int, point: Int) {
  require tile(runs, first, last)
  claim first <= last + 1
  claim runs.count(run => run.span.has(point)) == if first <= point <= last { 1 } else { 0 }

  if runs.last() is some(run) {
    covers_once(runs[..runs.size - 1], first, run.span.first - 1, point)
  }
}

// The same in other words: no run sticks out of the range, and each point in it has a run.
pub proof fn covers_just<T>(runs: [Run<T>], first: Int, last: Int) {
  require tile(runs, first, last)
  claim first <= last + 1
  claim every run in runs { first <= run.span.first and run.span.last <= last }
  claim every point: Int {
    if first <= point <= last {
      any run in runs { run.span.has(point) }
    }
  }

  if runs.last() is some(run) {
    covers_just(runs[..runs.size - 1], first, run.span.first - 1)
  }
}

pub spec fn are_merged<T: Equal>(runs: [Run<T>]) -> Bool {
  every at in 1..runs.size { runs[at - 1].value != runs[at].value }
}

// Adds the run that comes next, or lengthens the last one if it has the same value.
pub inline fn add_run<T: Equal>(edit runs: List<Run<T>>, span: Span, take value: T) {
  if edit runs.last() is some(previous) and previous.value == value {
    previous.span = Span { first: previous.span.first, last: span.last }
  } else {
    runs.push(Run { span, value })
  }
}

pub spec fn Span.is_split_into(self, pieces: [Span]) -> Bool {
  pieces.size > 0
    and pieces[0].first == @first
    and pieces[pieces.size - 1].last == @last
    and every at in 1..pieces.size { pieces[at].first == pieces[at - 1].last + 1 }
}

// Starts a new piece at each cut that's inside the span.
pub fn Span.split(self, cuts: [Int]) -> List<Span> {
  claim @is_split_into(result)
  claim every piece in result {
    every cut in cuts { not (piece.first < cut <= piece.last) }
  }

  var pieces = List<Span>(), start = @first
  in_order = cuts.filter(cut => @first < cut <= @last).sorted()
  for at, cut in in_order {
    invariant every seen in in_order[..at] { seen <= start or seen > @last }

    if start < cut <= @last {
      pieces.push(Span { first: start, last: cut - 1 })
      start = cut
    }
  }

  pieces.push(Span { first: start, last: @last })
  pieces
}

expect Span { first: 1, last: 9 }.split([9, 4, 10, 1, 4, -3])
    .map(piece => (piece.first, piece.last))
  == [(1, 3), (4, 8), (9, 9)]
