// Each row is a total, and whether the one consumer is switched just before it's read.
fn history_of(rows: [(F64, Bool)]) -> History {
  var history = History([Profile { kind: 0, normal: 1, already_off: 0s }])
  for i, (total, is_switched) in rows {
    if is_switched { history.add_switch(0, i * 1s) }
    history.add_reading(i * 1s, total)
  }

  history
}

fn spans_of(rows: [(F64, Bool)]) -> List<Span> { history_of(rows).spans() }

fn drift(from: Size, to: Size) -> Span { Span { from, to, is_step: false } }

fn step(from: Size, to: Size) -> Span { Span { from, to, is_step: true } }

test "repeats count until the reading moves, and the change then runs from the first of them" {
  steady: List<(F64, Bool)> = [(0.0, false), (9.0, true), (9.0, false), (9.0, false)]
  expect spans_of(steady) == [step(0, 1), drift(1, 2), drift(2, 3)]
  expect spans_of(steady + [(5.0, false)]) == [step(0, 1), drift(1, 4)]
}

test "a start after steady readings is measured from the last of them" {
  expect spans_of([(2.0, false), (2.0, false), (9.0, true)]) == [step(1, 2)]
}

test "a start isn't trusted to show alone if the meter missed the one before" {
  expect spans_of([(2.0, false), (2.0, true), (9.0, true)]) == [drift(1, 2)]
}

test "forgetting the reading that undid a wave leaves the next start trusted" {
  var history = history_of([(2.0, false), (2.0, false), (99.0, true), (2.0, true), (9.0, true)])
  history.forget(2)
  expect history.spans() == [step(0, 1)]
}

test "the high points that stand out most come first" {
  rows: List<(F64, Bool)> = [
    (2.0, false),
    (9.0, true),
    (8.0, false),
    (50.0, false),
    (2.0, true),
    (7.0, true),
    (9.0, true),
  ]
  expect history_of(rows).high_points() == [3, 6, 1, 5]
}

test "a start isn't trusted to show alone if there was a hold before its reading" {
  var history = history_of([(2.0, false)])
  history.add_switch(0, 1s)
  history.add_switch(0, 1s, is_held: true)
  history.add_reading(2s, 9.0)
  expect history.spans() == [drift(0, 1)]
}
