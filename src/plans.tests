import ./ledger { Outcome }
import ./samples { answer, enter, lead_with, question, three_helpers }

fn plan_for(entered: Str, book: Ledger, in_service: [Bool] = [true, true, true]) -> Plan {
  var planner = Planner.new(three_helpers()), lead = lead_with(entered)
  catch_up(edit lead, planner.config, book)
  planner.plan(lead, book, in_service)
}

test "a lead moves along the cheapest route, an answer at a time" {
  var book = Ledger.new(100)
  expect plan_for("email=a", book) == :ask(0, question("whois", "email=a"), 7)
  enter(edit book, "whois", "email=a", answer("domain=x"))
  expect plan_for("email=a", book) == :ask(1, question("firms", "domain=x"), 5)
  enter(edit book, "firms", "domain=x", answer("size=1 region=EU"))
  expect plan_for("email=a", book) == :finished
}

test "a miss, a part of an answer or no answer sends the lead another way" {
  var book = Ledger.new(100)
  enter(edit book, "firms", "domain=x", each(answer(""), answer("size=1"), Outcome.timed_out))
  expect plan_for("email=a domain=x", book) == :ask(2, question("dear", "email=a"), 10)
  expect plan_for("domain=x", book) == :no_route
}

test "a lead waits for a question that's already out, which costs it nothing" {
  var book = Ledger.new(5)
  _ = book.charge(question("firms", "domain=x"), 5)
  expect plan_for("email=b domain=x", book) == :wait(0)
}

test "a route isn't begun unless the budget covers all of it" {
  expect plan_for("email=a", Ledger.new(6)) == :over_budget(7)
  expect plan_for("email=a", Ledger.new(7)) is :ask(0, _, 7)
}

test "a helper that's out of service is left out of the route" {
  expect plan_for("email=a", Ledger.new(100), [true, false, true]) is :ask(2, _, 10)
}

test "where helpers disagree, the answer that came first wins" {
  var book = Ledger.new(0), lead = lead_with("email=a")
  enter(edit book, "dear", "email=a", answer("domain=first"))
  enter(edit book, "whois", "email=a", answer("domain=second"))
  catch_up(edit lead, three_helpers(), book)
  expect lead.values["domain"].text == "first"
}

test "a lead takes no answer that's about another value, or to another helper's question" {
  var book = Ledger.new(0), lead = lead_with("email=x")
  enter(edit book, "whois", "email=X", answer("domain=other"))
  enter(edit book, "firms", "domain=x", answer("size=1 region=EU"))
  enter(edit book, "gone", "email=x", answer("size=2 region=US"))
  catch_up(edit lead, three_helpers(), book)
  expect lead == lead_with("email=x")
}

data Situation { has_field: [Bool; 5], in_service: [Bool; 3], has_firms_missed: Bool, budget: u8 }

test "a planner that remembers routes plans as a new one does" (situations: List<Situation>) {
  var planner = Planner.new(three_helpers())
  for situation in situations {
    var lead = Lead.new(), book = Ledger.new(Int(situation.budget))
    for at, field in ["name", "email", "domain", "size", "region"] {
      if situation.has_field[at] { lead.fill(field, "x", :team) }
    }

    if situation.has_firms_missed { enter(edit book, "firms", "domain=x", answer("")) }
    var fresh = Planner.new(three_helpers())
    expect planner.plan(lead, book, situation.in_service)
      == fresh.plan(lead, book, situation.in_service)
  }
}
