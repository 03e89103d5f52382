// Why a value's source stays true as its lead and the ledger grow.
part of paid_answers

// These fields are in the ledger's answer to the lead's question for the helper at this position.
spec fn is_answer_for(
  lead: Lead,
  at: Int,
  fields: Map<Text, Text>,
  config: Config,
  book: Ledger,
) -> Bool {
  config.helpers.get(at) is some(helper) and any question: Question {
    lead.is_subject_of(question, helper)
      and every field, text in fields { book.has_answer(question, field, text) }
  }
}

proof fn learning_is_true(
  asker: Lead,
  earlier: Lead,
  lead: Lead,
  answers: [Answer],
  config: Config,
  book: Ledger,
) {
  require every answer in answers {
    is_answer_for(asker, answer.helper, answer.fields, config, book)
  }

  require lead.keeps(asker), has_new_values_from(lead, earlier, answers, config)
  claim has_true_sources(lead, earlier, config, book)

  prove every field, value in lead.values {
    if earlier.values.get(field) != value { was_looked_up(lead, field, value, config, book) }
  } by {
    stays_looked_up(asker, lead, field, value, config, book, book)
  }
}

proof fn stays_looked_up(
  lead: Lead,
  later: Lead,
  field: Text,
  value: Value,
  config: Config,
  book: Ledger,
  later_book: Ledger,
) {
  require later.keeps(lead), later_book.follows(book)
  claim if was_looked_up(lead, field, value, config, book) {
    was_looked_up(later, field, value, config, later_book)
  }

  prove every helper in config.helpers {
    every question: Question {
      if lead.is_subject_of(question, helper) { later.is_subject_of(question, helper) }
    }
  }
}

pub proof fn sources_add_up(first: Lead, second: Lead, third: Lead, config: Config, book: Ledger) {
  require has_true_sources(second, first, config, book)
  require third.keeps(second), has_true_sources(third, second, config, book)
  claim has_true_sources(third, first, config, book)

  prove every field, value in third.values {
    first.values.get(field) == value or was_looked_up(third, field, value, config, book)
  } by {
    stays_looked_up(second, third, field, value, config, book, book)
  }
}

pub proof fn sources_last(lead: Lead, entered: Lead, config: Config, book: Ledger, later: Ledger) {
  about has_true_sources(lead, entered, config, book), later.follows(book)

  require has_true_sources(lead, entered, config, book), later.follows(book)

  claim has_true_sources(lead, entered, config, later)
}
