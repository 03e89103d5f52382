import ./samples { about, question }

test "the budget can be spent to the last cent, and no further" {
  var ledger = Ledger.new(10)
  expect ledger.charge(about("a"), 7) is not none
  expect ledger.charge(about("b"), 4) is none
  expect ledger.charge(about("b"), 3) is not none
  expect ledger.charge(about("c"), 0) is not none
  expect ledger.cents_left() == 0
}

test "the largest price doesn't overflow" {
  var ledger = Ledger.new(Int.max_value())
  expect ledger.charge(about("a"), Int.max_value()) is not none
  expect ledger.charge(about("b"), Int.max_value()) is none
}

test "a question that got no answer stays charged, and isn't asked again" {
  var ledger = Ledger.new(10)
  _ = ledger.charge(about("a"), 3)
  expect ledger.settle(about("a"), each(Outcome.timed_out, Outcome.helper_ended))
  expect ledger.charge(about("a"), 3) is none and ledger.spent == 3
}

test "a question is settled once, and only after it was asked" {
  var ledger = Ledger.new(10)
  expect not ledger.settle(about("a"), :timed_out)
  _ = ledger.charge(about("a"), 3)
  _ = ledger.charge(about("b"), 3)
  expect ledger.settle(about("b"), :timed_out) and not ledger.settle(about("b"), :bad_answer)

  ledger.abandon_awaited()
  expect ledger.entries[about("b")].settled == Settled { order: 0, outcome: :timed_out }
  expect ledger.entries[about("a")].settled == Settled { order: 1, outcome: :interrupted }
}

test "a question's entries are found however they spell its domain, and each stays charged" {
  var ledger = Ledger.new(100)
  for cents, domain in ["Acme.com", "shop.acme.com", "acme.com", "acme.com/a", "www.acme.com/"] {
    expect ledger.charge(about(domain), cents) is not none
  }

  expect ledger.settle(about("Acme.com"), :timed_out)
  found = ledger.entries_for(about("acme.com"))
  expect found.map(entry => entry.cents).sorted() == [0, 2, 4]
  expect found.count(entry => entry.settled is not none) == 1
  expect ledger.entries_for(about("globex.com")).is_empty()
  expect ledger.entries.size == 5 and ledger.spent == 10
}

test "another spelling only counts for the same helper, and the same other fields" {
  var ledger = Ledger.new(0)
  _ = ledger.charge(question("firms", "company=Acme domain=Acme.com"), 0)
  expect ledger.entries_for(question("firms", "company=Acme domain=acme.com")).size == 1
  expect ledger.entries_for(question("firms", "company=acme domain=acme.com")).is_empty()
  expect ledger.entries_for(question("geo", "company=Acme domain=acme.com")).is_empty()
}
