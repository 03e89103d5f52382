// Short ways to write helpers, leads and answers in tests.
import random
import ./config { Cents, Config, Field, Helper }
import ./histories { Score }
import ./leads { Lead, Question }
import ./ledger { Ledger, Outcome }

fn field_list(names: Str) -> List<Field> {
  var fields = List<Field>()
  for name in names.words() { fields.push(name) }
  fields
}

// As in `helper("whois", "email", "domain region", 2)`.
pub fn helper(name: Str, requires: Str, supplies: Str, cents: Cents) -> Helper {
  Helper {
    name,
    command: [name],
    requires: field_list(requires),
    supplies: field_list(supplies),
    cents,
  }
}

// As in `pairs("size=10 region=EU")`.
pub fn pairs(text: Str) -> Map<Text, Text> {
  var fields = Map<Text, Text>()
  for pair in text.words() {
    (field, value) = pair.cut('=')
    fields[field] = value else panic("each pair has an =")
  }

  fields
}

// A lead for which the team entered these pairs.
pub fn lead_with(text: Str) -> Lead {
  var lead = Lead.new()
  for field, value in pairs(text) { lead.fill(field, value, :team) }
  lead
}

// From an e-mail address, whois and then firms cost 7 cents, and dear costs 10.
pub fn three_helpers() -> Config {
  Config {
    wanted: ["size", "region"],
    helpers: [
      helper("whois", "email", "domain", 2),
      helper("firms", "domain", "size region", 5),
      helper("dear", "email", "domain size region", 10),
    ],
  }
}

pub fn question(to: Str, fields: Str) -> Question {
  Question { helper: to, fields: pairs(fields).map((field, value) => (Text(field), Text(value))) }
}

pub fn about(domain: Str) -> Question { question("firms", "domain={domain}") }

pub fn answer(fields: Str) -> Outcome { :answered(pairs(fields)) }

// Enters a question that was asked and settled, at no cost.
pub fn enter(edit book: Ledger, to: Str, fields: Str, outcome: Outcome) {
  expect book.charge(question(to, fields), 0) is not none
  expect book.settle(question(to, fields), outcome)
}

const five_fields = "f0 f1 f2 f3 f4"

// So many of these fields, with any repeats, as in "f3 f0".
pub fn some_fields(edit rng: random.Rng, count: Size, among: Str = five_fields) -> Text {
  fields = among.words().list()
  List.filled_by(count, _ => fields[rng.below(fields.size)]).join(" ")
}

// The same, each with one of so many values, as in "f3=1 f0=0".
pub fn some_pairs(
  edit rng: random.Rng,
  count: Size,
  values: Size,
  among: Str = five_fields,
) -> Text {
  List.filled_by(count, _ => "{some_fields(edit rng, 1, among)}={rng.below(values)}").join(" ")
}

// A helper's tries and hits for a lead, counted the slow way.
pub fn score_in(book: Ledger, config: Config, one: Helper, lead: Lead) -> Score {
  needed = config.wanted + config.helpers.flat_map(other => other.requires)
  useful = one.supplies.filter(field => needed.has(field) and not lead.values.has(field))
  var tries = 0, hits = 0
  for asked, entry in book.entries {
    settled = entry.settled else continue
    if asked.helper != one.name or settled.outcome is :interrupted { continue }
    tries += 1
    if settled.outcome is :matched(given) and useful.any(field => given.has(field)) { hits += 1 }
  }

  Score { tries, hits }
}
