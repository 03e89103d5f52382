import ./samples { answer, enter, helper, lead_with, three_helpers }

// The lead after these helpers, which require nothing, have given these answers in turn.
fn lead_given(entered: Str, given: [(Helper, Str)]) -> Lead {
  var book = Ledger.new(0), lead = lead_with(entered)
  for (one, fields) in given { enter(edit book, one.name, "", answer(fields)) }
  catch_up(edit lead, Config { helpers: given.map(pair => pair.0) }, book)
  lead
}

test "an answer fills the gaps, and leaves what the team entered" {
  lead = lead_given("size=10", [(helper("firms", "", "size region", 1), "size=99 region=EU")])
  expect lead.values["size"] == Value { text: "10", source: :team }
  expect lead.values["region"] == Value { text: "EU", source: :helper("firms") }
}

test "the first helper to find a field is its source" {
  (a, b) = (helper("a", "", "size", 1), helper("b", "", "size", 1))
  lead = lead_given("", [(a, "size=1"), (b, "size=2")])
  expect lead.values["size"] == Value { text: "1", source: :helper("a") }
}

test "a field that the helper isn't listed as supplying is ignored, and so is a blank" {
  (a, b) = (helper("a", "", "size", 1), helper("b", "", "size region", 1))
  expect lead_given("", [(a, "region=EU size=")]).values.is_empty()

  lead = lead_given("", [(a, "region=EU size="), (b, "region=US size=2")])
  expect lead.values["region"] == Value { text: "US", source: :helper("b") }
  expect lead.values["size"] == Value { text: "2", source: :helper("b") }
}

test "where helpers disagree, the answer that came first wins" {
  var book = Ledger.new(0), lead = lead_with("email=a")
  enter(edit book, "dear", "email=a", answer("domain=first"))
  enter(edit book, "whois", "email=a", answer("domain=second"))
  catch_up(edit lead, three_helpers(), book)
  expect lead.values["domain"].text == "first"
}

test "a lead takes no answer that's about another value, or to another helper's question" {
  var book = Ledger.new(0), lead = lead_with("email=x")
  enter(edit book, "whois", "email=X", answer("domain=other"))
  enter(edit book, "firms", "domain=x", answer("size=1 region=EU"))
  enter(edit book, "gone", "email=x", answer("size=2 region=US"))
  catch_up(edit lead, three_helpers(), book)
  expect lead == lead_with("email=x")
}

test "every spelling's answer is used, the lead's own or else the oldest stands, and a miss hides none" {
  (domain, size) = each(("x", "second"), ("X", "first"), ("www.x", "first"), ("http://x", "first"))
  var book = Ledger.new(0), lead = lead_with("domain={domain}")
  enter(edit book, "firms", "domain=X", answer(""))
  enter(edit book, "firms", "domain=www.x", answer("size=first"))
  enter(edit book, "firms", "domain=x", answer("size=second region=EU"))
  catch_up(edit lead, three_helpers(), book)
  expect lead.values["size"].text == size and lead.values["region"].text == "EU"
}

table Spelling | written: Str {
  plain        | "x"
  capital      | "X"
  with_www     | "www.x"
  address      | "http://x/"
}

// A question that an earlier version asked, and its answer's value for each of `sample_fields`.
data Paid { to_geo: Bool, about: Spelling, values: [SampleValue?; 3] }
type SampleValue = Int where 0 <= it <= 2

const sample_fields: List<Text> = ["size", "region", "phone"]

fn Paid.helper_name(self) -> Str {
  if @to_geo { "geo" } else { "firms" }
}

// Both helpers supply every field. `history` is oldest first, and loses any repeated question.
fn lead_after(edit history: List<Paid>, own: Spelling, wanted: config.Field) -> Lead {
  var book = Ledger.new(0), asked = Set<(Bool, Spelling)>(), lead = Lead.new()
  history.retain(paid => asked.add((paid.to_geo, paid.about)))
  for paid in history {
    var given = ""
    for at, field in sample_fields {
      if paid.values[at] is some(value) { given.add("{field}={value} ") }
    }

    enter(edit book, paid.helper_name(), "domain={paid.about.written}", answer(given))
  }

  helpers = ["firms", "geo"].map(name => helper(name, "domain", sample_fields.join(" "), 1))
  lead.fill("domain", " {own.written} ", :team)
  catch_up(edit lead, Config { wanted: [wanted], helpers }, book)
  lead
}

test "a lead keeps what one helper said about its own spelling, whatever it said about others" (
  sample: List<Paid>,
  own: Spelling,
) {
  var history = sample.map(paid => Paid { ..paid, to_geo: false })
  lead = lead_after(edit history, own, "more")
  had = history.first_where(paid => paid.about == own) else return
  for at, field in sample_fields {
    if had.values[at] is some(value) { expect lead.values[field].text == "{value}" }
  }
}

// Straight from the rule in README.md.
fn standing_value(history: [Paid], own: Spelling, at: Size) -> Value? {
  for paid in history {
    value = paid.values[at] else continue
    rival = history.first_where(other => other.to_geo == paid.to_geo and other.about == own)
    if rival is some(other) and other.values[at] is some(owns) and owns != value { continue }
    return Value { text: "{value}", source: :helper(paid.helper_name()) }
  }

  none
}

test "each value is the oldest that its helper didn't contradict for the lead's own spelling" (
  sample: List<Paid>,
  own: Spelling,
) {
  var history = copy sample
  wants_size = each(true, false)
  lead = lead_after(edit history, own, if wants_size { "size" } else { "more" })

  // A lead gets the fields of each answer, up to the one that finishes it.
  last = history.find_where(paid => wants_size and paid.values[0] is not none) else history.size
  for at, field in sample_fields {
    is_reached = history.first_items(last + 1).any(paid => paid.values[at] is not none)
    expected = if is_reached { standing_value(history, own, at) } else { none }
    expect lead.values.get(field) == expected
  }
}
