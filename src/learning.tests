test "a step's weight is rounded down, and grows with the misses" {
  expect weight(5, Score { tries: 0, hits: 0 }) == 500
  expect weight(5, Score { tries: 90, hits: 90 }) == 500
  expect weight(5, Score { tries: 1, hits: 0 }) == 550
  expect weight(1, Score { tries: 10, hits: 2 }) == 166
  expect weight(0, Score { tries: 1000, hits: 0 }) == 0
}

// Each step is a price, tries and hits, in the helpers file's order. Returns the first's position.
fn first_among(steps: [(Cents, Size, Size)]) -> Size {
  ready = List.filled_by(steps.size, at => Offer { helper: at, cents: steps[at].0 })
  scores = steps.map(((_, tries, hits)) => Score { tries, hits })
  expect first_of(ready.reversed(), scores) == first_of(ready, scores)
  first_of(ready, scores).helper
}

test "a likely miss goes before a cheaper step that usually hits" {
  expect first_among([(5, 0, 0), (2, 0, 0)]) == 1
  expect first_among([(2, 3, 3), (5, 3, 0)]) == 1
}

test "steps are compared exactly, and ties go to the cheaper and then to the earlier" {
  expect first_among([(1, 1000, 0), (1, 1001, 0)]) == 1  // 1.008991 and 1.008982
  expect first_among([(2, 5, 3), (1, 0, 0)]) == 1
  expect first_among([(3, 0, 0), (3, 10, 9), (3, 0, 0)]) == 0
}

test "the largest price doesn't overflow" {
  (most, tries) = (Int.max_value(), 4_000_000_000)
  expect weight(most, Score { tries, hits: 0 }) == i128(most) * (10 * tries + 100)
  expect first_among([(most, tries, 0), (most - 1, tries, 0)]) == 1
}
