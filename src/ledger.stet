// Every question that has been paid for, and what came of it.
import json { Json }
import ./answers
import ./config { Cents, Helper }
import ./leads { Lead, Question }

// What came of a question, as a helper's reply and the journal have it.
pub type Outcome =
  | answered(Map<Text, Text>)  // All that the helper gave, by the names that it wrote.
  | timed_out
  | helper_ended
  | bad_answer
  | interrupted

// The same, as the ledger has it. Only this kind can be searched for a field.
pub type MatchedOutcome =
  | matched(Map<Text, Text>)  // All that the helper gave, by field, even if it's not in `supplies`.
  | timed_out
  | helper_ended
  | bad_answer
  | interrupted

pub fn Outcome.matched_to_fields(self) -> MatchedOutcome {
  claim result.is_entered_for(self)

  match self {
    :answered(given) => :matched(answers.by_field(given))
    :timed_out => :timed_out
    :helper_ended => :helper_ended
    :bad_answer => :bad_answer
    :interrupted => :interrupted
  }
}

pub spec fn MatchedOutcome.gives(self, field: Str, text: Str) -> Bool {
  self is :matched(fields) and fields.get(field) == text
}

// It's the outcome that was given, with an answer's names matched to fields.
pub spec fn MatchedOutcome.is_entered_for(self, given: Outcome) -> Bool {
  opaque
  match given {
    :answered(named) => self is :matched(fields) and answers.is_matched_form_of(fields, named)
    :timed_out => self is :timed_out
    :helper_ended => self is :helper_ended
    :bad_answer => self is :bad_answer
    :interrupted => self is :interrupted
  }
}

pub proof fn equal_outcomes_enter_alike(entered: MatchedOutcome, one: Outcome, other: Outcome) {
  about entered.is_entered_for(one), entered.is_entered_for(other)

  claim if one == other and entered.is_entered_for(one) { entered.is_entered_for(other) }
}

pub data Reply { question: Question, outcome: Outcome }

pub Reply is Json

// `order` counts the questions that were settled before this one.
pub data Settled { order: Size, outcome: MatchedOutcome }

// `settled` is none while the answer is awaited.
pub data Entry { cents: Cents, settled: Settled? = none }

// Permission to send one question, once. It can't be copied, and only `charge` makes one.
pub unique type Ticket { pub readonly question: Question, pub readonly cents: Cents }

pub type Ledger {
  pub readonly budget: Cents,
  pub readonly spent: Cents = 0,
  pub readonly entries: Map<Question, Entry> = Map(),
  settled_count: Size = 0,
  // For a question as it's sent now, where the entries are that spell its domain another way.
  other_spellings: Map<Question, List<Size>> = Map(),
}
  // All the questions together, answered or not, never cost more than the budget.
  claim @spent == @entries.values().sum(entry => entry.cents)
  claim @spent <= @budget
  claim @settled_count == @entries.values().count(entry => entry.settled is not none)
  // `other_spellings` has only entries for the same question, and leaves out none.
  claim every question, positions in @other_spellings {
    every at in positions {
      at < @entries.size and @entries.keys()[at].is_same_as(question)
    }
  }
  claim every at in 0..@entries.size {
    every question: Question {
      if question.is_as_sent() and @entries.keys()[at].is_same_as(question) {
        @entries.keys()[at] == question
          or (@other_spellings.get(question) is some(positions) and positions.has(at))
      }
    }
  }
  claim every method { @follows(old self) }

// The budget is the same, no question is forgotten or refunded, and no outcome has changed.
pub spec fn Ledger.follows(self, earlier: Ledger) -> Bool {
  @budget == earlier.budget and every question, entry in earlier.entries {
    @entries.get(question) is some(kept)
      and kept.cents == entry.cents
      and (entry.settled is none or identical(kept.settled, entry.settled))
  }
}

// The question has been asked, with this spelling of its domain or another.
pub spec fn Ledger.has_asked(self, question: Question) -> Bool {
  any asked, _ in @entries { asked.is_same_as(question) }
}

pub spec fn Ledger.is_entry_for(self, question: Question, entry: Entry) -> Bool {
  any asked, kept in @entries { asked.is_same_as(question) and identical(kept, entry) }
}

// Some spelling of the question has been answered, and the answer gave this text for the field.
pub spec fn Ledger.has_answer(self, question: Question, field: Str, text: Str) -> Bool {
  any asked, entry in @entries {
    asked.is_same_as(question)
      and entry.settled is some(settled)
      and settled.outcome.gives(field, text)
  }
}

pub spec fn Ledger.differs_only_in(self, question: Question, earlier: Ledger) -> Bool {
  every other: Question {
    other == question or identical(@entries.get(other), earlier.entries.get(other))
  }
}

pub fn Ledger.new(budget: Cents) -> Ledger {
  claim result.budget == budget and result.entries.is_empty()

  Ledger { budget }
}

pub fn Ledger.cents_left(self) -> Cents { @budget - @spent }

pub fn Ledger.is_awaiting_any(self) -> Bool {
  claim result == @entries.values().any(entry => entry.settled is none)

  @settled_count < @entries.size
}

// The entries for a question that's in the form that's sent, however they spell its domain. There
// are only several if an earlier version paid for each spelling.
pub fn Ledger.entries_for(self, question: Question) -> List<read Entry> {
  from self

  claim every entry in result { @is_entry_for(question, entry) }
  claim if question.is_as_sent() { result.is_empty() == not @has_asked(question) }

  var found = List<read Entry>()
  if @entries.get(question) is some(entry) { found.push(entry) }
  if @other_spellings.get(question) is some(positions) {
    for at in positions { found.push(@entries.value_at(at)) }
  }

  found
}

// What has been asked of the helper about this lead, however its domain was spelled.
pub fn Ledger.entries_about(self, lead: Lead, helper: Helper) -> List<read Entry> {
  from self

  @entries_for(lead.question_for(helper) else return [])
}

// Pays for a question. Returns none if it has been asked before, or the budget doesn't cover it.
// Another spelling of it isn't refused, since an earlier version's journal may have both.
pub fn Ledger.charge(edit self, question: Question, cents: Cents) -> Ticket? {
  claim (result is not none) == (not (old @entries).has(question) and old @spent + cents <= @budget)
  claim if result is some(ticket) {
    ticket.question == question
      and ticket.cents == cents
      and @entries.get(question) is some(entry)
      and entry.cents == cents
      and entry.settled is none
      and @spent == old @spent + cents
      and @entries.size == (old @entries).size + 1
  } else {
    identical(self, old self)
  }

  claim @differs_only_in(question, old self)

  if @entries.has(question) or cents > @cents_left() { return none }
  sent = question.as_sent()
  if sent != question { @other_spellings.get_or_insert(sent, []).push(@entries.size) }
  @entries[question] = Entry { cents }
  @spent += cents
  Ticket { question, cents }
}

// Returns false, and changes nothing, unless this question's answer was being awaited.
pub fn Ledger.settle(edit self, question: Question, outcome: Outcome) -> Bool {
  claim result == ((old @entries).get(question) is some(entry) and entry.settled is none)
  claim result or identical(self, old self)

  // The outcome is entered under this question, and under no other.
  claim if result {
    @entries.get(question) is some(entry)
      and entry.settled is some(settled)
      and settled.outcome.is_entered_for(outcome)
  }

  claim @differs_only_in(question, old self) and @spent == old @spent
  claim @entries.size == (old @entries).size

  entry = @entries.get(question) else return false
  if entry.settled is not none { return false }
  settled = Settled { order: @settled_count, outcome: outcome.matched_to_fields() }
  @entries[question] = Entry { cents: entry.cents, settled }
  @settled_count += 1
  true
}

// Stops waiting for the answers that haven't come. Their questions stay charged.
pub fn Ledger.abandon_awaited(edit self) {
  // It makes up no answer.
  claim every question, entry in @entries {
    entry.settled?.outcome == :interrupted or identical((old @entries).get(question), entry)
  }

  claim @spent == old @spent and @entries.size == (old @entries).size

  for question in @entries.keys() { _ = @settle(question, :interrupted) }
}
