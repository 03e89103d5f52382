import random
import ./samples {
  answer, enter, helper, lead_with, pairs, question, some_fields, some_pairs, three_helpers,
}

fn desk_with(budget: Size, entered: [Str]) -> Desk {
  Desk.new(three_helpers(), entered.map(text => lead_with(text)), Ledger.new(budget), 10)
}

// The questions of one round in which every helper has a free copy, as in "whois:a firms:x".
fn Desk.round(edit self) -> Text {
  orders = @dispatch([true, true, true], _ => true)
  orders
    .map(order => "{order.ticket.question.helper}:{order.ticket.question.fields[0].1}")
    .join(" ")
}

test "leads go out together, and those at one company share a question" {
  var desk = desk_with(100, ["email=a", "domain=x", "email=b domain=x", "size=1 region=EU"])
  expect desk.round() == "whois:a firms:x"
  desk.settle(question("whois", "email=a"), answer("domain=x"))
  expect desk.round() == ""
  desk.settle(question("firms", "domain=x"), answer("size=5 region=US"))
  expect desk.round() == "" and desk.round() == "" and desk.is_done()
  expect desk.leads.map(lead => "{lead.values["size"].text}") == ["5", "5", "5", "1"]
  expect desk.book.spent == 7
}

test "a tight budget finishes the first leads, and isn't spread over all of them" {
  var desk = desk_with(15, ["email=a", "email=b", "email=c", "email=d"])
  expect desk.round() == "whois:a whois:b"

  // The first lead now needs 10 of the 11 cents that are left, so the second has to wait.
  desk.settle(question("whois", "email=a"), answer(""))
  desk.settle(question("whois", "email=b"), answer("domain=y"))
  expect desk.round() == "dear:a"
}

test "money that one lead turns out not to need goes to the next" {
  var desk = desk_with(9, ["email=a", "email=b"])
  expect desk.round() == "whois:a"
  desk.settle(question("whois", "email=a"), :timed_out)
  expect desk.round() == "whois:b"
}

test "a busy helper's questions aren't charged, and don't hold up another's" {
  var desk = desk_with(100, ["email=a", "domain=x"])
  orders = desk.dispatch([true, true, true], helper => helper != 0)
  expect orders.size == 1 and desk.book.spent == 5
  expect desk.round() == "whois:a"
}

test "only so many leads are open at a time" {
  entered = ["email=a", "email=b", "email=c"].map(text => lead_with(text))
  var desk = Desk.new(three_helpers(), entered, Ledger.new(100), 2)
  expect desk.round() == "whois:a whois:b"
}

test "a lead that was passed over is taken up again once another's answer helps it" {
  config = Config {
    wanted: ["size", "region"],
    helpers: [helper("firms", "domain", "size region", 5), helper("mail", "email", "region", 1)],
  }

  // The first lead can't afford a route to its size, but the second pays for both leads' region.
  var desk =
    Desk.new(config, [lead_with("email=a domain=x"), lead_with("email=a size=1")], Ledger.new(1), 1)
  expect desk.round() == "mail:a"
  desk.settle(question("mail", "email=a"), answer("region=US"))
  expect desk.round() == "" and not desk.leads[0].has("region") and not desk.is_done()
  expect desk.round() == "" and desk.leads[0].has("region") and desk.is_done()
}

// After a thousand misses, firms is so heavy that dear is worth its 10 cents.
fn learning_desk(budget: Size, entered: [Str]) -> Desk {
  var book = Ledger.new(budget)
  for at in 0..1000 { enter(edit book, "firms", "domain={at}", answer("")) }
  Desk.new(three_helpers(), entered.map(text => lead_with(text)), book, 10, learns: true)
}

test "with learning, the money that's held for a lead is its route's real price" {
  (budget, spent) = each((14, 0), (15, 5))
  var desk = learning_desk(budget, ["email=a", "domain=x"])
  _ = desk.dispatch([true, true, true], helper => helper != 2)
  expect desk.book.spent == spent
}

test "with learning, the last of the money still goes on a helper with a poor record" {
  var desk = learning_desk(17, ["email=a", "email=b"])
  expect desk.round() == "dear:a whois:b"
  desk.settle(question("whois", "email=b"), answer("domain=y"))
  expect desk.round() == "firms:y" and desk.book.spent == 17
}

test "with learning, a try counts from the next plan on, and not while it's out" {
  config = Config {
    wanted: ["size"],
    helpers: [helper("cheap", "domain", "size", 20), helper("dear", "domain", "size", 21)],
  }

  entered = ["domain=a", "domain=b", "domain=c"].map(text => lead_with(text))
  var desk = Desk.new(config, entered, Ledger.new(1000), 10, learns: true)
  var free = 2
  expect desk
    .dispatch([true, true], _ => {
      free -= 1
      free >= 0
    })
    .all(order => order.helper == 0)
  desk.settle(question("cheap", "domain=a"), :timed_out)
  expect desk.round() == "dear:a dear:c"
}

// cheap finds one company in five, and reliable finds them all.
fn finished_with_6000_cents(learns: Bool) -> Int {
  config = Config {
    wanted: ["size"],
    helpers: [helper("cheap", "domain", "size", 5), helper("reliable", "domain", "size", 10)],
  }

  entered = List.filled_by(3000, at => lead_with("domain={at}"))
  var desk = Desk.new(config, entered, Ledger.new(6000), 16, learns)
  while not desk.is_done() {
    for order in desk.dispatch([true, true], _ => true) {
      asked = order.ticket.question
      is_found = order.helper == 1 or asked.fields[0].1.bytes.last() is some('0' | '5')
      desk.settle(asked, answer(if is_found { "size=1" } else { "" }))
    }
  }

  desk.leads.count(lead => lead.has("size"))
}

test "learning finishes nearly as many leads as leaving a poor helper out, which gives 600" {
  expect finished_with_6000_cents(false) < 470 and finished_with_6000_cents(true) >= 590
}

// Plays the helpers, who answer in any order and with any fields. It keeps its own accounts.
test "the rules hold whatever the helpers do, and a second run changes nothing" (
  seed: u32,
  learns: Bool,
) {
  var rng = random.new(Int(seed)), config = Config { wanted: ["f0", "f1"], helpers: [] }
  for at in 0..5 {
    requires = "f{rng.below(5)}"
    supplies = some_fields(edit rng, 2)
    config.helpers.push(helper("h{at}", requires, supplies, rng.below(5)))
  }

  var entered = List<Lead>()
  for _ in 0..8 { entered.push(lead_with(some_pairs(edit rng, 2, values: 2))) }
  (budget, at_once) = (rng.below(30), 1 + rng.below(8))
  in_service = List.filled(5, true)

  var desk = Desk.new(config, entered, Ledger.new(budget), at_once, learns)
  var asked = Set<Question>(), awaited = List<Question>(), spent = 0
  while not desk.is_done() {
    for order in desk.dispatch(in_service, _ => awaited.size < 3) {
      (to, sent) = (config.helpers[order.helper], order.ticket.question)
      (field, text) = sent.fields[0]
      expect field == to.requires[0]
      expect desk.leads.any(lead => lead.values.get(field)?.text == text)
      expect asked.add(sent)
      spent += to.cents
      expect spent <= budget
      awaited.push(sent)
    }

    if awaited.is_empty() { continue }
    outcome: Outcome = if rng.below(5) == 0 {
      :timed_out
    } else {
      answer(some_pairs(edit rng, 5, values: 2))
    }

    desk.settle(awaited.remove(rng.below(awaited.size)), outcome)
  }

  var planner = Planner.new(config)
  for at, lead in desk.leads {
    for field, value in entered[at].values { expect lead.values[field] == value }
    expect planner.plan(lead, desk.book, in_service) is :finished | :over_budget(_) | :no_route
  }

  var again = Desk.new(config, entered, desk.book, at_once, learns)
  expect again.dispatch(in_service, _ => true).is_empty() and again.is_done()
  expect again.leads == desk.leads
}
