// Every question that has been paid for, and what came of it.
import json { Json }
import ./config { Cents }
import ./leads { Question }

pub type Outcome =
  | answered(Map<Text, Text>)  // The fields that the helper gave. A miss has none.
  | timed_out
  | helper_ended
  | bad_answer
  | interrupted

pub data Reply { question: Question, outcome: Outcome }

pub Reply is Json

// `order` counts the questions that were settled before this one.
pub data Settled { order: Size, outcome: Outcome }

// `settled` is none while the answer is awaited.
pub data Entry { cents: Cents, settled: Settled? = none }

// Permission to send one question, once. It can't be copied, and only `charge` makes one.
pub unique type Ticket { pub readonly question: Question, pub readonly cents: Cents }

pub type Ledger {
  pub readonly budget: Cents,
  pub readonly spent: Cents = 0,
  pub readonly entries: Map<Question, Entry> = Map(),
  settled_count: Size = 0,
}
  // All the questions together, answered or not, never cost more than the budget.
  claim @spent == @entries.values().sum(entry => entry.cents)
  claim @spent <= @budget
  // The budget is fixed, and no question is forgotten or refunded.
  claim every method {
    @budget == (old self).budget and every question, entry in (old self).entries {
      @entries.get(question) is some(kept) and kept.cents == entry.cents
    }
  }

pub fn Ledger.new(budget: Cents) -> Ledger {
  claim result.budget == budget and result.entries.is_empty()

  Ledger { budget }
}

pub fn Ledger.cents_left(self) -> Cents { @budget - @spent }

pub fn Ledger.is_awaiting_any(self) -> Bool { @settled_count < @entries.size }

// Pays for a question. Returns none if it has been asked before, or the budget doesn't cover it.
pub fn Ledger.charge(edit self, question: Question, cents: Cents) -> Ticket? {
  claim (result is not none) == (not (old @entries).has(question) and old @spent + cents <= @budget)
  claim if result is some(ticket) {
    ticket.question == question
      and ticket.cents == cents
      and @entries.has(question)
      and @spent == old @spent + cents
  } else {
    identical(self, old self)
  }

  if @entries.has(question) or cents > @cents_left() { return none }
  @entries[question] = Entry { cents }
  @spent += cents
  Ticket { question, cents }
}

// Returns false, and changes nothing, unless this question's answer was being awaited.
pub fn Ledger.settle(edit self, question: Question, take outcome: Outcome) -> Bool {
  claim result == ((old @entries).get(question) is some(entry) and entry.settled is none)
  claim result or identical(self, old self)

  entry = @entries.get(question) else return false
  if entry.settled is not none { return false }
  settled = Settled { order: @settled_count, outcome }
  @entries[question] = Entry { cents: entry.cents, settled }
  @settled_count += 1
  true
}

// Stops waiting for the answers that haven't come. Their questions stay charged.
pub fn Ledger.abandon_awaited(edit self) {
  for question in @entries.keys() { _ = @settle(question, :interrupted) }
}
