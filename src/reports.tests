import ./config { Config }
import ./ledger { Outcome }
import ./paid_answers
import ./samples { answer, enter, helper, lead_with, question }

// Enters a new question at this price. Without an outcome, it's still out.
fn pay(edit book: Ledger, to: Str, cents: Cents, outcome: Outcome? = none) {
  asked = question(to, "domain={book.entries.size}")
  expect book.charge(asked, cents) is not none
  if outcome is some(ending) { expect book.settle(asked, ending) }
}

test "an answer is found or missed by this run's supplies, and every other question is unanswered" {
  var book = Ledger.new(100)
  for fields in ["size=1", "region=EU phone=1", "phone=1", "", ""] {
    pay(edit book, "firms", 2, answer(fields))
  }

  for outcome in [Outcome.timed_out, :helper_ended, :bad_answer, :interrupted] {
    pay(edit book, "firms", 3, outcome)
  }

  expect lines([helper("firms", "domain", "size region", 50)], [], book)
    == ["firms: asked 9, found 2, missed 3, unanswered 4, spent 22c, cells 0"]
  expect lines([helper("firms", "email", "region", 0)], [], book)
    == ["firms: asked 9, found 1, missed 4, unanswered 4, spent 22c, cells 0"]
}

test "the file's helpers come first, even if never asked, and then the others by their bytes" {
  var book = Ledger.new(2_000_000)
  for name in ["é", "old", "b", "Zed", "old"] { pay(edit book, name, 0, answer("size=1")) }
  pay(edit book, "old", 1_234_567)
  expect lines([helper("z", "domain", "size", 1), helper("b", "domain", "size", 1)], [], book) == [
    "z: asked 0, found 0, missed 0, unanswered 0, spent 0c, cells 0",
    "b: asked 1, found 1, missed 0, unanswered 0, spent 0c, cells 0",
    "Zed (removed): asked 1, spent 0c",
    "old (removed): asked 3, spent 1234567c",
    "é (removed): asked 1, spent 0c",
  ]
}

test "a helper's cells are the values that came from it, and not those that the team entered" {
  firms = helper("firms", "domain", "size region", 5)
  var leads = [lead_with("domain=x"), lead_with("domain=x size=7"), lead_with("size=1 region=US")]
  var book = Ledger.new(0)
  enter(edit book, "firms", "domain=x", answer("size=1 region=EU phone=1"))
  for edit lead in leads {
    paid_answers.catch_up(edit lead, Config { helpers: [firms] }, book)
  }

  expect lines([firms], leads, book)[0].ends_with("cells 3")
}

test "a name can't break its line" {
  var book = Ledger.new(0)
  pay(edit book, "c\nd", 0)
  names = lines([helper("a\nb", "domain", "size", 1)], [], book).map(line => Text(line.cut(':').0))
  expect names == ["a\u{fffd}b", "c\u{fffd}d (removed)"]
}

table Vendor | title: Str {
  first      | "a"
  second     | "b"
  third      | "c"
}

data Payment { to: Vendor, cents: u16, outcome: Outcome? }

// Adds up the number that follows this word in each line.
fn total(report: [Text], word: Str) -> Int {
  report.sum(line => {
    rest = line.cut_text(" {word} ").1 else panic("each line has the word")
    rest.cut(',').0.trim_suffix("c").to_int() else panic("a number follows")
  })
}

test "the printed figures add up to the ledger's, whichever helpers are left" (
  payments: List<Payment>,
  left: Set<Vendor>,
) {
  var book = Ledger.new(Int.max_value())
  for payment in payments {
    pay(edit book, payment.to.title, Int(payment.cents), payment.outcome)
  }

  report = lines(left.map(vendor => helper(vendor.title, "domain", "size", 1)), [], book)
  expect total(report, "asked") == payments.size and total(report, "spent") == book.spent
}
