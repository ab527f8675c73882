import ./samples { span, timeline }

const rising: List<(Int, Price)> = [(10, 21.00), (11, 22.00), (15, 22.00), (20, 20.00)]

fn stretches(days: Span) -> List<Text> {
  timeline(20.00, rising).during(days).map(run => "{run.span.first}-{run.span.last}: {run.value}")
}

test "a figure holds from its day until the next one's" {
  figure = timeline(20.00, rising)
  expect [9, 10, 11, 19, 20, 99].map(day => figure.look_up(day))
    == [20.00, 21.00, 22.00, 22.00, 20.00, 20.00]
  expect Timeline(20.00).look_up(each(-5, 5)) == 20.00
}

test "a new stretch only starts where the figure really changes" {
  expect stretches(span(1, 30)) == ["1-9: 20.00", "10-10: 21.00", "11-19: 22.00", "20-30: 20.00"]
}

test "revisions at the edges of the days" {
  expect stretches(span(11, 19)) == ["11-19: 22.00"]
  expect stretches(span(12, 20)) == ["12-19: 22.00", "20-20: 20.00"]
  expect stretches(span(9, 9)) == ["9-9: 20.00"]
}
