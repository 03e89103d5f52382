import ./paid_answers
import ./samples { answer, enter, lead_with, three_helpers }

fn reason(entered: Str, book: Ledger, in_service: [Bool] = [true, true, true]) -> Text? {
  var planner = Planner.new(three_helpers()), lead = lead_with(entered)
  paid_answers.catch_up(edit lead, planner.config, book)
  why_unfinished(edit planner, lead, book, in_service)
}

test "a finished lead has no reason" { expect reason("size=1 region=EU", Ledger.new(0)) is none }

test "a lead with a route was stopped by the budget, or by the end of the run" {
  expect reason("email=a", Ledger.new(6))
    == "over budget: the cheapest route costs 7c, with 6c left"
  expect reason("email=a", Ledger.new(7)) == "stopped: the run ended first"
}

test "a lead with too little to go on is told what each helper needs" {
  expect reason("name=Ann size=1", Ledger.new(100))
    == "no route to region: firms needs domain; dear needs email; whois needs email; "
      + "no helper supplies email"
}

test "an answer with nothing that the helper supplies is a miss" {
  var book = Ledger.new(100)
  enter(edit book, "firms", "domain=x", answer(each("", "phone=1")))
  expect reason("domain=x", book)?.contains("firms found nothing") == true
}

test "each helper that failed a lead is named" {
  var book = Ledger.new(100)
  enter(edit book, "whois", "email=a", answer("domain=x"))
  enter(edit book, "firms", "domain=x", answer("size=1"))
  expect reason("email=a", book, [true, true, false])
    == "no route to region: firms found no region; dear is out of service"

  enter(edit book, "dear", "email=a", :timed_out)
  expect reason("email=a", book)
    == "no route to region: firms found no region; dear didn't answer in time"
}

test "of several spellings that were asked about, the reason tells of the one that went best" {
  var book = Ledger.new(100)
  enter(edit book, "firms", "domain=X", :timed_out)
  expect reason("domain=x", book)?.contains("firms didn't answer in time") == true
  enter(edit book, "firms", "domain=x", answer(""))
  expect reason("domain=X", book)?.contains("firms found nothing") == true
  enter(edit book, "firms", "domain=www.x", answer("size=1"))
  expect reason("domain=x", book)?.contains("firms found no region") == true
}
