// Short ways to write helpers, leads and answers in tests.
import ./config { Cents, Field, Helper }
import ./leads { Lead }

fn field_list(names: Str) -> List<Field> {
  var fields = List<Field>()
  for name in names.words() { fields.push(name) }
  fields
}

// As in `helper("whois", "email", "domain region", 2)`.
pub fn helper(name: Str, requires: Str, supplies: Str, cents: Cents) -> Helper {
  Helper {
    name,
    command: [name],
    requires: field_list(requires),
    supplies: field_list(supplies),
    cents,
  }
}

// As in `pairs("size=10 region=EU")`.
pub fn pairs(text: Str) -> Map<Text, Text> {
  var fields = Map<Text, Text>()
  for pair in text.words() {
    (field, value) = pair.cut('=')
    fields[field] = value else panic("each pair has an =")
  }

  fields
}

// A lead for which the team entered these pairs.
pub fn lead_with(text: Str) -> Lead {
  var lead = Lead.new()
  for field, value in pairs(text) { lead.fill(field, value, :team) }
  lead
}
