// A lead: what's known about it, where each value came from, and what a helper may be asked.
import json { Json }
import unicode
import ./config { Config, Helper }
import ./domains

pub type Source = team | helper(Text)

// A blank is never a value, so it can't stand in for a field that a helper requires.
pub type Filled = Text where not unicode.trim(it).is_empty()

pub data Value { text: Filled, source: Source }

// It says nothing else about the lead, so leads that agree on these fields share one question.
pub data Question { helper: Text, fields: List<(Text, Text)> }

pub Question is Json

// The question as it would be asked now. Earlier versions sent a domain as it was written.
pub fn Question.as_sent(self) -> Question {
  claim @is_same_as(result)
  claim every other: Question {
    if other.is_as_sent() and @is_same_as(other) { other == result }
  }

  fields = @fields.map(((field, text)) => (field, sent_value(field, text)))
  Question { helper: @helper, fields }
}

// What a helper gets for this value, which has no space around it.
fn sent_value(field: Str, text: Str) -> Text {
  claim result == sent_form(field, text) and sent_form(field, result) == result
  claim result.is_empty() == text.is_empty()

  if field == domains.field and domains.plain_form(text) is some(plain) {
    proof domains.plain_form_stays(text)
    return plain
  }

  text
}

spec fn sent_form(field: [u8], text: [u8]) -> [u8] {
  if field == "domain" and domains.has_plain_form(text) { domains.stripped(text) } else { text }
}

// If it has a domain that has a plain form, it has it in that form.
pub spec fn Question.is_as_sent(self) -> Bool {
  every pair in @fields { sent_form(pair.0, pair.1) == pair.1 }
}

// At most, they differ in how they spell a domain that has one plain form.
pub spec fn Question.is_same_as(self, other: Question) -> Bool {
  @helper == other.helper and @fields.size == other.fields.size and every at, pair in @fields {
    pair.0 == other.fields[at].0
      and sent_form(pair.0, pair.1) == sent_form(pair.0, other.fields[at].1)
  }
}

// The cells in columns that have no heading, by the column's position. They aren't fields.
pub type Notes = Map<Size, Filled>

pub type Lead { pub readonly values: Map<Text, Value> = Map(), pub readonly notes: Notes }
  // A field that has a value keeps it, along with its source, and the notes never change.
  claim every method { @keeps(old self) }

pub spec fn Lead.keeps(self, earlier: Lead) -> Bool {
  identical(@notes, earlier.notes)
    and every field, value in earlier.values { @values.get(field) == value }
}

pub fn Lead.new(take notes: Notes = Map()) -> Lead { Lead { notes } }

pub fn Lead.has(self, field: Str) -> Bool { @values.has(field) }

pub fn Lead.is_finished(self, config: Config) -> Bool {
  claim result == every field in config.wanted { @values.has(field) }

  config.wanted.all(field => @has(field))
}

pub fn Lead.has_use_for(self, helper: Helper) -> Bool {
  helper.supplies.any(field => not @has(field))
}

// Gives the field this value, unless it has one already or the text is blank.
pub fn Lead.fill(edit self, field: Str, text: Str, take source: Source) {
  claim if not (old @values).has(field) and not unicode.trim(text).is_empty() {
    @values.get(field) is some(value) and value.text == text and value.source == old source
  } else {
    identical(self, old self)
  }

  claim every other: Text {
    other == field or @values.get(other) == (old @values).get(other)
  }

  if @has(field) or unicode.trim(text).is_empty() { return }
  @values[field] = Value { text, source }
}

// Returns none if the lead lacks a field that the helper requires.
pub fn Lead.question_for(self, helper: Helper) -> Question? {
  claim (result is not none) == helper.requires.all(field => @values.has(field))
  claim if result is some(question) { @is_subject_of(question, helper) and question.is_as_sent() }

  @question_with(helper, (field, text) => sent_value(field, text))
}

// The question that an earlier version would have asked, with any domain as the lead spells it.
pub fn Lead.question_as_written(self, helper: Helper) -> Question? {
  @question_with(helper, (_, text) => Text(text))
}

// `spell` is given each required field, and its value without the space around it.
inline fn Lead.question_with(self, helper: Helper, spell: fn(Str, Str) -> Text) -> Question? {
  var fields = List<(Text, Text)>()
  for field in helper.requires {
    value = try @values.get(field)
    fields.push((field, spell(field, unicode.trim(value.text))))
  }

  Question { helper: helper.name, fields }
}

// The question is for this helper, and has this lead's value of each required field, and no more.
// A domain is in its plain form, if it has one.
pub spec fn Lead.is_subject_of(self, question: Question, helper: Helper) -> Bool {
  question.helper == helper.name
    and question.fields.size == helper.requires.size
    and every at, field in helper.requires {
      @values.get(field) is some(value)
        and question.fields[at].0 == field
        and question.fields[at].1 == sent_form(field, unicode.trim(value.text))
        and not question.fields[at].1.is_empty()
    }
}

// Domains with different plain forms never share an answer: no question in a ledger, from any
// version, is taken to be about both of them.
pub proof fn domains_stay_apart(
  helper: Helper,
  one: Lead,
  other: Lead,
  ones: Question,
  others: Question,
  asked: Question,
) {
  require any field in helper.requires { field == "domain" }
  require one.is_subject_of(ones, helper), other.is_subject_of(others, helper)
  require asked.is_same_as(ones), asked.is_same_as(others)
  claim one.values.get("domain") is some(first) and other.values.get("domain") is some(second) and {
    (a, b) = (unicode.trim(first.text), unicode.trim(second.text))
    a == b
      or (domains.has_plain_form(a)
        and domains.has_plain_form(b)
        and domains.stripped(a) == domains.stripped(b))
  }

  if one.values.get("domain") is some(value) { domains.plain_form_stays(unicode.trim(value.text)) }
}
