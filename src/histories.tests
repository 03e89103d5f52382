import random
import ./ledger { Outcome }
import ./samples { answer, enter, helper, lead_with, question, score_in, some_pairs }

// Nothing needs a phone number, and only geo needs a domain.
fn settings() -> Config {
  Config {
    wanted: ["size", "region", "industry"],
    helpers: [
      helper("firms", "email", "size region domain phone", 5),
      helper("geo", "domain", "region", 1),
    ],
  }
}

fn firms_score(book: Ledger, entered: Str = "") -> Score {
  var histories = Histories.new(settings(), book)
  histories.score(settings().helpers[0], lead_with(entered))
}

test "a try is a question under the helper's name that has ended, and wasn't interrupted" {
  var book = Ledger.new(0)
  enter(edit book, "firms", "email=a", answer("size=1"))
  enter(edit book, "firms", "name=as_it_once_required", answer(""))
  enter(edit book, "firms", "email=b", each(Outcome.timed_out, :helper_ended, :bad_answer))
  enter(edit book, "firms", "email=c", :interrupted)
  enter(edit book, "geo", "domain=x", answer("region=EU"))
  enter(edit book, "removed", "email=a", answer("size=1"))
  _ = book.charge(question("firms", "email=still_out"), 0)
  expect firms_score(book) == Score { tries: 3, hits: 1 }
}

test "a hit has a field that the lead lacks, that's listed, and that's wanted or required" {
  (given, entered, hits) = each(
    ("size=1 region=EU", "", 1),
    ("size=1 region=EU", "size=7", 1),
    ("size=1", "size=7", 0),
    ("industry=Energy", "", 0),
    ("phone=1", "", 0),
    ("domain=x", "", 1),
    ("domain=x", "domain=y", 0),
  )

  var book = Ledger.new(0)
  enter(edit book, "firms", "email=a", answer(given))
  expect firms_score(book, entered) == Score { tries: 1, hits }
}

const sample_fields = "size region industry domain phone"

test "a score is what the ledger shows, across many blocks and for any lead" (seed: u32) {
  var rng = random.new(Int(seed)), book = Ledger.new(0)
  config = settings()
  var histories = Histories.new(config, book)
  for at in 0..300 {
    to = if rng.below(5) == 0 { "geo" } else { "firms" }
    (given, entered) = (rng.below(6), rng.below(6))
    outcome: Outcome = match rng.below(10) {
      0 => :timed_out
      1 => :interrupted
      else => answer(some_pairs(edit rng, given, values: 1, among: sample_fields))
    }

    enter(edit book, to, "email={at}", outcome)
    histories.add(question(to, "email={at}"), outcome.matched_to_fields())
    if rng.below(100) == 0 { histories = Histories.new(config, book) }
    if rng.below(8) == 0 {
      one = config.helpers[rng.below(2)]
      lead = lead_with(some_pairs(edit rng, entered, values: 1, among: sample_fields))
      expect histories.score(one, lead) == score_in(book, config, one, lead)
    }
  }
}
