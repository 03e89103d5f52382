// Decides what to do next for one lead, given all that has been asked and answered so far.
import ./config { Config, Helper }
import ./leads { Lead, Question, Value }
import ./learning { Learner }
import ./ledger { Entry, Ledger, Outcome }
import ./routes { Offer, Route }

part proofs/plans

// `cents` is what the rest of the lead's route would cost.
pub type Plan =
  | finished
  | ask(helper: Size, question: Question, cents: i128)
  | wait(cents: i128)  // A question that this lead would ask is already with a helper.
  | over_budget(cents: i128)
  | no_route

pub type Planner {
  pub readonly config: Config,
  // Most leads are in one of a few situations, so each is searched once.
  routes: Map<routes.Situation, Route?> = Map(),
  learner: Learner?,  // Without one, routes go by price alone.
}

pub fn Planner.new(config: Config, take learner: Learner? = none) -> Planner {
  Planner { config, learner }
}

// Call this for each question that ends.
pub fn Planner.note(edit self, question: Question, outcome: Outcome) {
  claim identical(@config, old @config)

  if edit @learner is some(learner) { learner.add(question, outcome) }
}

pub fn is_finished(lead: Lead, config: Config) -> Bool {
  claim result == every field in config.wanted { lead.values.has(field) }

  config.wanted.all(field => lead.has(field))
}

fn has_use_for(lead: Lead, helper: Helper) -> Bool {
  helper.supplies.any(field => not lead.has(field))
}

// What has been asked of the helper about this lead, however its domain was spelled.
pub fn entries_about(lead: Lead, helper: Helper, book: Ledger) -> List<read Entry> {
  from book

  book.entries_for(lead.question_for(helper) else return [])
}

// Each value is as it was in `earlier`, or else names the helper that gave it. That helper lists
// the field, and gave the value for it in the ledger's answer to a question about this lead.
pub spec fn has_true_sources(lead: Lead, earlier: Lead, config: Config, book: Ledger) -> Bool {
  opaque
  every field, value in lead.values {
    earlier.values.get(field) == value or was_looked_up(lead, field, value, config, book)
  }
}

spec fn was_looked_up(lead: Lead, field: Text, value: Value, config: Config, book: Ledger) -> Bool {
  opaque
  any helper in config.helpers {
    value.source == :helper(helper.name) and helper.can_supply(field) and any question: Question {
      lead.is_subject_of(question, helper) and book.has_answer(question, field, value.text)
    }
  }
}

// Gives the lead the answers that have been paid for already, for it or for another lead.
//
// The oldest answer always goes first. So a later run that reads the same ledger arrives at the
// same values, even where helpers disagree, and doesn't go on to new questions about different
// ones. But a helper's value for another spelling of the domain gives way to the one that it gave
// for the lead's own.
pub fn catch_up(edit lead: Lead, config: Config, book: Ledger) {
  // A lookup never overwrites a value.
  claim lead.keeps(old lead)
  claim has_true_sources(lead, old lead, config, book)

  while not is_finished(lead, config) {
    // Values never change, so a question that was about the lead stays so as it learns more.
    invariant lead.keeps(old lead) and has_true_sources(lead, old lead, config, book)

    spec earlier = lead
    has_learned = learn_oldest_answer(edit lead, config, book)
    proof sources_add_up(old lead, earlier, lead, config, book)
    if not has_learned { return }
  }
}

// An answer that fits a lead. If an earlier version asked its helper about several spellings of the
// domain, `own` is what that helper said about the lead's own.
data Answer { order: Size, helper: Size, fields: read Map<Text, Text>, own: read Map<Text, Text>? }

fn Answer.is_overruled(self, field: Str) -> Bool {
  @own is some(own)
    and own.get(field) is some(standing)
    and @fields.get(field) is some(text)
    and text != standing
}

// Returns false if no answer has anything new for the lead.
fn learn_oldest_answer(edit lead: Lead, config: Config, book: Ledger) -> Bool {
  claim lead.keeps(old lead) and has_true_sources(lead, old lead, config, book)

  answers = answers_for(lead, config, book)
  known = lead.values.size
  for answer in answers {
    invariant lead.keeps(old lead) and has_true_sources(lead, old lead, config, book)

    helper = config.helpers[answer.helper]

    // An overruled value is replaced now, as the rest of this answer may finish the lead.
    for field in helper.supplies {
      invariant lead.keeps(old lead) and has_true_sources(lead, old lead, config, book)

      if not answer.is_overruled(field) { continue }
      standing = standing_answer(answers, field, config)
      spec earlier = lead
      lead.fill(field, standing.fields[field], :helper(config.helpers[standing.helper].name))
      proof learning_is_true(
        old lead,
        earlier,
        lead,
        standing.helper,
        standing.fields,
        config,
        book,
      )
      proof sources_add_up(old lead, earlier, lead, config, book)
    }

    spec earlier = lead
    lead.learn(helper, answer.fields)
    proof learning_is_true(old lead, earlier, lead, answer.helper, answer.fields, config, book)
    proof sources_add_up(old lead, earlier, lead, config, book)
    if lead.values.size > known { return true }
  }

  false
}

// The answers from the helpers that the lead has a use for, oldest first.
fn answers_for(lead: Lead, config: Config, book: Ledger) -> List<Answer> {
  from book

  claim every answer in result {
    is_answer_for(lead, answer.helper, answer.fields, config, book)
  }

  var answers = List<Answer>()
  for at, helper in config.helpers {
    invariant every answer in answers {
      is_answer_for(lead, answer.helper, answer.fields, config, book)
    }

    if not has_use_for(lead, helper) { continue }
    entries = entries_about(lead, helper, book)
    own = if entries.size > 1 { own_answer(lead, helper, book) } else { none }
    for entry in entries {
      if entry.settled is some(settled) and settled.outcome is :answered(fields) {
        answers.push(Answer { order: settled.order, helper: at, fields, own })
      }
    }
  }

  answers.sort_by(answer => answer.order)
  answers
}

fn own_answer(lead: Lead, helper: Helper, book: Ledger) -> read Map<Text, Text>? {
  from book

  entry = try book.entries.get(try lead.question_as_written(helper))
  if entry.settled is some(settled) and settled.outcome is :answered(fields) {
    fields
  } else {
    none
  }
}

// The oldest answer whose value for the field can be used.
fn standing_answer(answers: [Answer], field: Str, config: Config) -> read Answer {
  from answers

  answers.first_where(answer => {
    config.helpers[answer.helper].can_supply(field)
      and answer.fields.has(field)
      and not answer.is_overruled(field)
  }) else panic("the answer that overrules another is among them")
}

// The helpers that this lead could still get something from. An awaited answer has been paid for.
pub fn offers(lead: Lead, config: Config, book: Ledger, in_service: [Bool]) -> List<Offer> {
  var found = List<Offer>()
  for at, helper in config.helpers {
    if not has_use_for(lead, helper) { continue }
    asked = entries_about(lead, helper, book)
    if asked.any(entry => entry.settled is none) {
      found.push(Offer { helper: at, cents: 0 })
    } else if asked.is_empty() and in_service[at] {
      found.push(Offer { helper: at, cents: helper.cents })
    }
  }

  found
}

// `in_service` says of each helper whether it can be asked. Call `catch_up` first.
pub fn Planner.plan(edit self, lead: Lead, book: Ledger, in_service: [Bool]) -> Plan {
  claim identical(@config, old @config)

  // A helper is only asked about a lead that has all of its required fields.
  claim if result is :ask(at, question, _) {
    at < @config.helpers.size
      and lead.is_subject_of(question, @config.helpers[at])
      and question.is_as_sent()
  }

  // With or without learning, only the search by price can give up on a lead, and a route is only
  // taken if the budget covers it.
  claim if result is :no_route { last Planner.cheapest returned none }
  claim if result is :over_budget(cents) {
    last Planner.cheapest returned some(found)
      and cents == found.cents
      and cents > book.cents_left()
  }

  claim if result is :ask(_, _, cents) | :wait(cents) { cents <= book.cents_left() }

  if is_finished(lead, @config) { return :finished }

  // The lead's other columns can't affect its route, and would only make situations look different.
  known = lead.values.keys().filter(field => @config.needs(field))
  situation = routes.Situation { known, offers: offers(lead, @config, book, in_service) }

  // Prices alone say whether a lead can go on, so learning never gives up on one.
  var route = @cheapest(situation) else return :no_route
  if route.cents > book.cents_left() { return :over_budget(route.cents) }
  if edit @learner is some(learner) {
    route = learner.choose(@config, lead, situation, route, book.cents_left())
  }

  if situation.offers.any(offer => is_awaited(lead, @config.helpers[offer.helper], book)) {
    return :wait(route.cents)
  }

  first = route.steps.first() else panic("an unfinished lead's route has a step")
  question = lead.question_for(@config.helpers[first.helper])
    else panic("a route begins with a helper whose required fields are known")
  :ask(first.helper, question, route.cents)
}

fn is_awaited(lead: Lead, helper: Helper, book: Ledger) -> Bool {
  entries_about(lead, helper, book).any(entry => entry.settled is none)
}

fn Planner.cheapest(edit self, situation: routes.Situation) -> Route? {
  claim identical(@config, old @config)

  if @routes.get(situation) is some(route) { return route }

  route = routes.cheapest(@config.helpers, situation.offers, situation.known, @config.wanted)
  @routes[situation] = route
  route
}
