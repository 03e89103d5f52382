// The helpers file: which fields a lead needs, and the helpers that can be asked for them.
import json { Json }
import time
import unicode

pub type Cents = Int where it >= 0, "can't be negative"

// Headings and answers are matched by `field_name`, so a field in any other form could match none.
pub type Field = Text
  where not it.is_empty() and it == field_name(it), "must be in lower case, with no space around it"

type Name = Text where not it.is_blank() and it != team, "can't be blank or \"team\""
type Words = List<Text> where it.size > 0, "must name a program"
type Fields = List<Field> where it.size > 0, "must name a field"
type Count = Int where it >= 1, "must be at least 1"
type Timeout = time.Seconds where it > 0s, "must be above 0"

// What the results call the source of a value that was in the leads file.
pub const team = "team"

pub data Helper {
  name: Name,
  command: Words,
  requires: List<Field>,
  supplies: Fields,
  cents: Cents,       // The price of a question, whether or not it's answered.
  copies: Count = 1,  // Each copy is a process that has one question at a time.
  timeout: Timeout = 30s,
  max_line_bytes: Size = 1 << 20,  // So that a runaway helper can't use up the memory.
  says_ready: Bool = false,        // Whether a copy says when it will take a question.
}

pub data Config { wanted: Fields = ["size", "industry", "region"], helpers: List<Helper> }
  where has_distinct_names(helpers), "two helpers have the same name"

pub Helper is Json { timeout as "timeout_seconds" }
pub Config is Json

fn has_distinct_names(helpers: [Helper]) -> Bool {
  Set.of(helpers.map(helper => helper.name)).size == helpers.size
}

pub fn Helper.can_supply(self, field: Str) -> Bool { @supplies.any(name => name == field) }

// Whether the answer has any field that this helper is listed as supplying.
pub fn Helper.finds_any_in(self, answer: Map<Text, Text>) -> Bool {
  @supplies.any(field => answer.has(field))
}

// Whether the field is wanted, or is one that a helper requires.
pub fn Config.needs(self, field: Str) -> Bool {
  @wanted.any(name => name == field)
    or @helpers.any(helper => helper.requires.any(name => name == field))
}

// The field that's meant by a column's heading, or by a name in a helper's answer.
pub fn field_name(written: Str) -> Text { unicode.lower(unicode.trim(written)) }

// An unknown key is refused, so that a misspelled one doesn't silently take a default.
pub fn parse(source: [u8]) -> Config {
  claim if succeeds {
    json.decode_strict<Config>(source) returns given
      and result.wanted == given.wanted
      and result.helpers.size == given.helpers.size
      and every at, helper in result.helpers { helper.is_tidy_form_of(given.helpers[at]) }
  }

  var config = json.decode_strict<Config>(source)

  for edit helper in config.helpers { helper.tidy() }
  config
}

// Listing the same fields another way mustn't make an old question look new.
fn Helper.tidy(edit self) {
  claim @is_tidy_form_of(old self)

  @requires.sort()
  @requires.dedup()
}

// All that differs is that its required fields are in order, with none twice.
spec fn Helper.is_tidy_form_of(self, given: Helper) -> Bool {
  self == Helper { ..given, requires: @requires }
    and (every field in given.requires { @requires.has(field) })
    and (every field in @requires { given.requires.has(field) })
    and every at in 1..@requires.size { @requires[at - 1] < @requires[at] }
}
