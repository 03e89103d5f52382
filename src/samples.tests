// Short ways to write helpers, leads and answers in tests.
import ./config { Cents, Config, Field, Helper }
import ./histories { Score }
import ./leads { Lead, Question }
import ./ledger { Ledger, Outcome }

fn field_list(names: Str) -> List<Field> {
  var fields = List<Field>()
  for name in names.words() { fields.push(name) }
  fields
}

// As in `helper("whois", "email", "domain region", 2)`.
pub fn helper(name: Str, requires: Str, supplies: Str, cents: Cents) -> Helper {
  Helper {
    name,
    command: [name],
    requires: field_list(requires),
    supplies: field_list(supplies),
    cents,
  }
}

// As in `pairs("size=10 region=EU")`.
pub fn pairs(text: Str) -> Map<Text, Text> {
  var fields = Map<Text, Text>()
  for pair in text.words() {
    (field, value) = pair.cut('=')
    fields[field] = value else panic("each pair has an =")
  }

  fields
}

// A lead for which the team entered these pairs.
pub fn lead_with(text: Str) -> Lead {
  var lead = Lead.new()
  for field, value in pairs(text) { lead.fill(field, value, :team) }
  lead
}

// From an e-mail address, whois and then firms cost 7 cents, and dear costs 10.
pub fn three_helpers() -> Config {
  Config {
    wanted: ["size", "region"],
    helpers: [
      helper("whois", "email", "domain", 2),
      helper("firms", "domain", "size region", 5),
      helper("dear", "email", "domain size region", 10),
    ],
  }
}

pub fn question(to: Str, about: Str) -> Question {
  Question { helper: to, fields: pairs(about).map((field, value) => (Text(field), Text(value))) }
}

pub fn answer(fields: Str) -> Outcome { :answered(pairs(fields)) }

// Enters a question that was asked and settled, at no cost.
pub fn enter(edit book: Ledger, to: Str, about: Str, outcome: Outcome) {
  expect book.charge(question(to, about), 0) is not none
  expect book.settle(question(to, about), outcome)
}

// A helper's tries and hits for a lead, counted the slow way.
pub fn score_in(book: Ledger, config: Config, one: Helper, lead: Lead) -> Score {
  needed = config.wanted + config.helpers.flat_map(other => other.requires)
  useful = one.supplies.filter(field => needed.has(field) and not lead.values.has(field))
  var tries = 0, hits = 0
  for asked, entry in book.entries {
    settled = entry.settled else continue
    if asked.helper != one.name or settled.outcome is :interrupted { continue }
    tries += 1
    if settled.outcome is :answered(given) and useful.any(field => given.has(field)) { hits += 1 }
  }

  Score { tries, hits }
}
