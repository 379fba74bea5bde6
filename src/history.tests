fn on_measure(measure: Measure) -> Position {
  Position { trait: :age, slice: Slice {}, measure, bookmarks: [] }
}

test "positions come back newest first, and a copy keeps its own" {
  var history = History.empty
  for measure in 0..3 { history.push(on_measure(measure)) }
  var kept = copy history
  for measure in reverse 0..3 { expect history.pop() == on_measure(measure) }
  expect history.pop() is none and kept.pop() == on_measure(2)
}

test "a very long history is dropped without running out of stack" {
  var history = History.empty
  for _ in 0..500_000 { history.push(on_measure(0)) }
  expect history.pop() == on_measure(0)
}
