fn about(domain: Str) -> Question { Question { helper: "firms", fields: [("domain", domain)] } }

test "the budget can be spent to the last cent, and no further" {
  var ledger = Ledger.new(10)
  expect ledger.charge(about("a"), 7) is not none
  expect ledger.charge(about("b"), 4) is none
  expect ledger.charge(about("b"), 3) is not none
  expect ledger.charge(about("c"), 0) is not none
  expect ledger.cents_left() == 0
}

test "the largest price doesn't overflow" {
  var ledger = Ledger.new(Int.max_value())
  expect ledger.charge(about("a"), Int.max_value()) is not none
  expect ledger.charge(about("b"), Int.max_value()) is none
}

test "a question that got no answer stays charged, and isn't asked again" {
  var ledger = Ledger.new(10)
  _ = ledger.charge(about("a"), 3)
  expect ledger.settle(about("a"), each(Outcome.timed_out, Outcome.helper_ended))
  expect ledger.charge(about("a"), 3) is none and ledger.spent == 3
}

test "a question is settled once, and only after it was asked" {
  var ledger = Ledger.new(10)
  expect not ledger.settle(about("a"), :timed_out)
  _ = ledger.charge(about("a"), 3)
  _ = ledger.charge(about("b"), 3)
  expect ledger.settle(about("b"), :timed_out) and not ledger.settle(about("b"), :bad_answer)

  ledger.abandon_awaited()
  expect ledger.entries[about("b")].settled == Settled { order: 0, outcome: :timed_out }
  expect ledger.entries[about("a")].settled == Settled { order: 1, outcome: :interrupted }
}
