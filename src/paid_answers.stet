// Fills a lead from the answers that have been paid for, and chooses among those that disagree.
import unicode
import ./config { Config, Helper }
import ./leads { Lead, Question, Value }
import ./ledger { Ledger }

part proofs/paid_answers

// Each value is as it was in `earlier`, or else names the helper that gave it. That helper lists
// the field, and gave the value for it in the ledger's answer to a question about this lead.
pub spec fn has_true_sources(lead: Lead, earlier: Lead, config: Config, book: Ledger) -> Bool {
  opaque
  every field, value in lead.values {
    earlier.values.get(field) == value or was_looked_up(lead, field, value, config, book)
  }
}

spec fn was_looked_up(lead: Lead, field: Text, value: Value, config: Config, book: Ledger) -> Bool {
  opaque
  any helper in config.helpers {
    value.source == :helper(helper.name) and helper.can_supply(field) and any question: Question {
      lead.is_subject_of(question, helper) and book.has_answer(question, field, value.text)
    }
  }
}

// Gives the lead the answers that have been paid for already, for it or for another lead.
//
// The oldest answer always goes first. So a later run that reads the same ledger arrives at the
// same values, even where helpers disagree, and doesn't go on to new questions about different
// ones.
pub fn catch_up(edit lead: Lead, config: Config, book: Ledger) {
  // A lookup never overwrites a value.
  claim lead.keeps(old lead)
  claim has_true_sources(lead, old lead, config, book)

  while not lead.is_finished(config) {
    // Values never change, so a question that was about the lead stays so as it learns more.
    invariant lead.keeps(old lead) and has_true_sources(lead, old lead, config, book)

    spec earlier = lead
    has_learned = learn_oldest_answer(edit lead, config, book)
    proof sources_add_up(old lead, earlier, lead, config, book)
    if not has_learned { return }
  }
}

// An answer that fits a lead. If an earlier version asked its helper about several spellings of the
// domain, `own` is what that helper said about the lead's own.
data Answer { order: Size, helper: Size, fields: read Map<Text, Text>, own: read Map<Text, Text>? }

// What the helper at this position gave for a field.
data Given { helper: Size, text: Str }

// Which value stands for a field: the oldest that its helper didn't contradict for the lead's own
// spelling. That's nearly always the one in `oldest`, so `answers` is seldom searched. Returns none
// if `oldest` doesn't have the field.
fn choose_value(oldest: Answer, answers: [Answer], field: Str, config: Config) -> Given? {
  from oldest, answers

  first = try oldest.fields.get(field)
  if oldest.agrees_with_own(field, first) { return Given { helper: oldest.helper, text: first } }
  for answer in answers {
    text = value_in(answer.fields, field) else continue
    if answer.agrees_with_own(field, text) and config.helpers[answer.helper].can_supply(field) {
      return Given { helper: answer.helper, text }
    }
  }

  panic("the answer that contradicts another is among them")
}

fn Answer.agrees_with_own(self, field: Str, text: Str) -> Bool {
  own = @own else return true
  (value_in(own, field) else text) == text
}

fn value_in(fields: Map<Text, Text>, field: Str) -> Str? {
  from fields

  text = try fields.get(field)
  if unicode.trim(text).is_empty() { none } else { text }
}

// Returns false if no answer has anything new for the lead.
fn learn_oldest_answer(edit lead: Lead, config: Config, book: Ledger) -> Bool {
  claim lead.keeps(old lead) and has_true_sources(lead, old lead, config, book)

  answers = answers_for(lead, config, book)
  known = lead.values.size
  for at in 0..answers.size {
    spec earlier = lead
    fill_fields_of(edit lead, at, answers, config)
    proof learning_is_true(old lead, earlier, lead, answers, config, book)
    proof sources_add_up(old lead, earlier, lead, config, book)
    if lead.values.size > known { return true }
  }

  false
}

// Fills each missing field that the answer at this position has. Even a value that stands in a
// later answer is taken now, as the rest of this one may finish the lead.
fn fill_fields_of(edit lead: Lead, at: Size, answers: [Answer], config: Config) {
  claim lead.keeps(old lead) and has_new_values_from(lead, old lead, answers, config)

  // No field that it has a value for is left out.
  claim every field in config.helpers[answers[at].helper].supplies {
    if answers[at].fields.get(field) is some(text) and not unicode.trim(text).is_empty() {
      lead.values.has(field)
    }
  }

  for field in config.helpers[answers[at].helper].supplies {
    invariant lead.keeps(old lead) and has_new_values_from(lead, old lead, answers, config)

    given = choose_value(answers[at], answers, field, config) else continue
    lead.fill(field, given.text, :helper(config.helpers[given.helper].name))
  }
}

// Each new value is one that a helper gave for that field and is listed as supplying, and names it
// as the source.
spec fn has_new_values_from(lead: Lead, earlier: Lead, answers: [Answer], config: Config) -> Bool {
  every field, value in lead.values {
    earlier.values.get(field) == value or any answer in answers {
      config.helpers.get(answer.helper) is some(helper)
        and helper.can_supply(field)
        and answer.fields.get(field) == value.text
        and value.source == :helper(helper.name)
    }
  }
}

// The answers from the helpers that the lead has a use for, oldest first.
fn answers_for(lead: Lead, config: Config, book: Ledger) -> List<Answer> {
  from book

  claim every answer in result {
    is_answer_for(lead, answer.helper, answer.fields, config, book)
  }

  var answers = List<Answer>()
  for at, helper in config.helpers {
    invariant every answer in answers {
      is_answer_for(lead, answer.helper, answer.fields, config, book)
    }

    if not lead.has_use_for(helper) { continue }
    entries = book.entries_about(lead, helper)

    // A lone answer has nothing to contradict, and that's the usual case, so the search is skipped.
    own = if entries.size > 1 { own_answer(lead, helper, book) } else { none }
    for entry in entries {
      if entry.settled is some(settled) and settled.outcome is :matched(fields) {
        answers.push(Answer { order: settled.order, helper: at, fields, own })
      }
    }
  }

  answers.sort_by(answer => answer.order)
  answers
}

fn own_answer(lead: Lead, helper: Helper, book: Ledger) -> read Map<Text, Text>? {
  from book

  entry = try book.entries.get(try lead.question_as_written(helper))
  if entry.settled is some(settled) and settled.outcome is :matched(fields) { fields } else { none }
}
