import random
import ./ledger { Outcome }
import ./paid_answers
import ./samples { answer, enter, helper, lead_with, question, score_in, some_pairs, three_helpers }

fn plan_for(entered: Str, book: Ledger, in_service: [Bool] = [true, true, true]) -> Plan {
  var planner = Planner.new(three_helpers()), lead = lead_with(entered)
  paid_answers.catch_up(edit lead, planner.config, book)
  planner.plan(lead, book, in_service)
}

test "a lead moves along the cheapest route, an answer at a time" {
  var book = Ledger.new(100)
  expect plan_for("email=a", book) == :ask(0, question("whois", "email=a"), 7)
  enter(edit book, "whois", "email=a", answer("domain=x"))
  expect plan_for("email=a", book) == :ask(1, question("firms", "domain=x"), 5)
  enter(edit book, "firms", "domain=x", answer("size=1 region=EU"))
  expect plan_for("email=a", book) == :finished
}

test "a miss, a part of an answer or no answer sends the lead another way" {
  var book = Ledger.new(100)
  enter(edit book, "firms", "domain=x", each(answer(""), answer("size=1"), Outcome.timed_out))
  expect plan_for("email=a domain=x", book) == :ask(2, question("dear", "email=a"), 10)
  expect plan_for("domain=x", book) == :no_route
}

test "a lead waits for a question that's already out, which costs it nothing" {
  var book = Ledger.new(5)
  _ = book.charge(question("firms", "domain=x"), 5)
  expect plan_for("email=b domain=x", book) == :wait(0)
}

test "a route isn't begun unless the budget covers all of it" {
  expect plan_for("email=a", Ledger.new(6)) == :over_budget(7)
  expect plan_for("email=a", Ledger.new(7)) is :ask(0, _, 7)
}

test "a helper that's out of service is left out of the route" {
  expect plan_for("email=a", Ledger.new(100), [true, false, true]) is :ask(2, _, 10)
}

data Situation { has_field: [Bool; 5], in_service: [Bool; 3], has_firms_missed: Bool, budget: u8 }

test "a planner that remembers routes plans as a new one does" (situations: List<Situation>) {
  var planner = Planner.new(three_helpers())
  for situation in situations {
    var lead = Lead.new(), book = Ledger.new(Int(situation.budget))
    for at, field in ["name", "email", "domain", "size", "region"] {
      if situation.has_field[at] { lead.fill(field, "x", :team) }
    }

    if situation.has_firms_missed { enter(edit book, "firms", "domain=x", answer("")) }
    var fresh = Planner.new(three_helpers())
    expect planner.plan(lead, book, situation.in_service)
      == fresh.plan(lead, book, situation.in_service)
  }
}

// whois and firms weigh 200 + 500 to begin with, and dear weighs 1000.
fn learned_plan(firms_misses: Size, budget: Size) -> Plan {
  var book = Ledger.new(budget)
  for at in 0..firms_misses { enter(edit book, "firms", "domain={at}", answer("")) }
  var planner = Planner.new(three_helpers(), Learner.new(three_helpers(), book))
  planner.plan(lead_with("email=a"), book, [true, true, true])
}

test "with learning, a lead leaves a cheap route once it has missed often enough" {
  expect learned_plan(5, 100) is :ask(0, _, 7)
  expect learned_plan(7, 100) is :ask(2, _, 10)
}

test "with learning, a lead takes the cheapest route if the budget doesn't cover the lightest" {
  expect learned_plan(100, 10) is :ask(2, _, 10)
  expect learned_plan(100, 9) is :ask(0, _, 7)
  expect learned_plan(100, 6) == :over_budget(7)
}

// A set of helpers that would finish a lead, and the one of them to ask first.
data Way { weight: Int, cents: Int, first: Size }

// Tries every subset of the helpers, straight from the rules in NOTES.md.
fn ways_for(lead: Lead, config: Config, book: Ledger) -> List<Way> {
  var ways = List<Way>()
  for subset in 1..(1 << config.helpers.size) {
    var fields = Set.of(lead.values.keys()), weight = 0, cents = 0, is_possible = true
    var ready = List<(F64, Int, Size)>()
    for at, one in config.helpers {
      if ((subset >> at) & 1) == 0 { continue }
      if lead.question_for(one) is some(asked) and book.entries.get(asked) is some(entry) {
        if entry.settled is not none { is_possible = false }
        continue
      }

      score = score_in(book, config, one, lead)
      cents += one.cents
      weight += 100 * one.cents * (score.tries + 10) / (score.hits + 10)
      rank = F64(one.cents * (score.tries + 10)) / F64(score.tries - score.hits + 1)
      if one.requires.all(field => lead.has(field)) { ready.push((rank, one.cents, at)) }
    }

    for _ in config.helpers {
      for at, one in config.helpers {
        if ((subset >> at) & 1) == 1 and one.requires.all(field => fields.has(field)) {
          for field in one.supplies { fields.add(field) }
        }
      }
    }

    if is_possible and config.wanted.all(field => fields.has(field)) {
      ways.push(Way { weight, cents, first: ready.min_by(step => step)?.2 else 0 })
    }
  }

  ways
}

fn check_learned(plan: Plan, ways: [Way], cents_left: Int) {
  least_cents = ways.min_by(way => way.cents)?.cents else {
    expect plan == :no_route
    return
  }

  if least_cents > cents_left {
    expect plan == :over_budget(least_cents)
    return
  }

  lightest = ways.filter(way => ways.all(other => way.weight <= other.weight))
  var allowed = lightest.filter(way => way.cents <= cents_left)
  if allowed.size < lightest.size { allowed.append(ways.filter(way => way.cents == least_cents)) }
  expect allowed.any(way => match plan {
    :ask(at, _, cents) => at == way.first and cents == way.cents
    :wait(cents) => cents == way.cents
    :finished | :over_budget(_) | :no_route => false
  })
}

// Every price is above 0, so a best subset never has a helper to spare unless it's awaited.
test "a learning planner does as the rules say, while questions come and go" (seed: u32) {
  var rng = random.new(Int(seed)), config = Config { wanted: ["f0", "f1"], helpers: [] }
  for at in 0..5 {
    supplies = "f{rng.below(2)} f{rng.below(5)}"
    config.helpers.push(helper("h{at}", "f{2 + rng.below(3)}", supplies, 1 + rng.below(5)))
  }

  var book = Ledger.new(rng.below(150)), awaited = List<Question>()
  var planner = Planner.new(config, Learner.new(config, book))
  for _ in 0..60 {
    var lead = lead_with(some_pairs(edit rng, 3, values: 40))
    paid_answers.catch_up(edit lead, config, book)
    if lead.is_finished(config) { continue }
    plan = planner.plan(lead, book, List.filled(5, true))
    check_learned(plan, ways_for(lead, config, book), book.cents_left())
    if plan is :ask(at, asked, _) {
      expect book.charge(asked, config.helpers[at].cents) is not none
      awaited.push(asked)
    }

    if awaited.size > 2 {
      (asked, given) = (awaited.remove(rng.below(3)), rng.below(4))
      outcome = answer(some_pairs(edit rng, given, values: 40))
      expect book.settle(asked, outcome)
      planner.note(asked, outcome.matched_to_fields())
    }
  }
}

test "a lead waits for a question that's out about another spelling of its domain" {
  var book = Ledger.new(100)
  _ = book.charge(question("firms", "domain=x"), 5)
  expect plan_for("domain=www.X", book) == :wait(0)
}

test "an earlier version's question about another spelling isn't asked again, whatever came of it" {
  var book = Ledger.new(100)
  outcome = each(answer(""), answer("size=1"), Outcome.timed_out, Outcome.interrupted)
  enter(edit book, "firms", "domain=www.X", outcome)
  expect plan_for("domain={each("www.X", "x", "X/")}", book) == :no_route
  expect plan_for("domain=www2.X", book) == :ask(1, question("firms", "domain=www2.x"), 5)
}
