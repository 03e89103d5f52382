// Decides what to do next for one lead, given all that has been asked and answered so far.
import ./config { Config }
import ./leads { Lead, Question }
import ./learning { Learner }
import ./ledger { Entry, Ledger, MatchedOutcome }
import ./routes { Offer, Route }

// `cents` is what the rest of the lead's route would cost.
pub type Plan =
  | finished
  | ask(helper: Size, question: Question, cents: i128)
  | wait(cents: i128)  // A question that this lead would ask is already with a helper.
  | over_budget(cents: i128)
  | no_route

pub type Planner {
  pub readonly config: Config,
  // Most leads are in one of a few situations, so each is searched once.
  routes: Map<routes.Situation, Route?> = Map(),
  learner: Learner?,  // Without one, routes go by price alone.
}

pub fn Planner.new(config: Config, take learner: Learner? = none) -> Planner {
  Planner { config, learner }
}

// Call this for each question that ends.
pub fn Planner.note(edit self, question: Question, outcome: MatchedOutcome) {
  claim identical(@config, old @config)

  if edit @learner is some(learner) { learner.add(question, outcome) }
}

// The helpers that this lead could still get something from. An awaited answer has been paid for.
pub fn offers(lead: Lead, config: Config, book: Ledger, in_service: [Bool]) -> List<Offer> {
  var found = List<Offer>()
  for at, helper in config.helpers {
    if not lead.has_use_for(helper) { continue }
    asked = book.entries_about(lead, helper)
    if is_awaited(asked) {
      found.push(Offer { helper: at, cents: 0 })
    } else if asked.is_empty() and in_service[at] {
      found.push(Offer { helper: at, cents: helper.cents })
    }
  }

  found
}

fn is_awaited(asked: [read Entry]) -> Bool { asked.any(entry => entry.settled is none) }

// `in_service` says of each helper whether it can be asked. Call `paid_answers.catch_up` first.
pub fn Planner.plan(edit self, lead: Lead, book: Ledger, in_service: [Bool]) -> Plan {
  claim identical(@config, old @config)

  // A helper is only asked about a lead that has all of its required fields.
  claim if result is :ask(at, question, _) {
    at < @config.helpers.size
      and lead.is_subject_of(question, @config.helpers[at])
      and question.is_as_sent()
  }

  // With or without learning, only the search by price can give up on a lead, and a route is only
  // taken if the budget covers it.
  claim if result is :no_route { last Planner.cheapest returned none }
  claim if result is :over_budget(cents) {
    last Planner.cheapest returned some(found)
      and cents == found.cents
      and cents > book.cents_left()
  }

  claim if result is :ask(_, _, cents) | :wait(cents) { cents <= book.cents_left() }

  if lead.is_finished(@config) { return :finished }

  // The lead's other columns can't affect its route, and would only make situations look different.
  known = lead.values.keys().filter(field => @config.needs(field))
  situation = routes.Situation { known, offers: offers(lead, @config, book, in_service) }

  // Prices alone say whether a lead can go on, so learning never gives up on one.
  var route = @cheapest(situation) else return :no_route
  if route.cents > book.cents_left() { return :over_budget(route.cents) }
  if edit @learner is some(learner) {
    route = learner.choose(@config, lead, situation, route, book.cents_left())
  }

  if situation.offers.any(
    offer => is_awaited(book.entries_about(lead, @config.helpers[offer.helper]))
  ) {
    return :wait(route.cents)
  }

  first = route.steps.first() else panic("an unfinished lead's route has a step")
  question = lead.question_for(@config.helpers[first.helper])
    else panic("a route begins with a helper whose required fields are known")
  :ask(first.helper, question, route.cents)
}

fn Planner.cheapest(edit self, situation: routes.Situation) -> Route? {
  claim identical(@config, old @config)

  if @routes.get(situation) is some(route) { return route }

  route = routes.cheapest(@config.helpers, situation.offers, situation.known, @config.wanted)
  @routes[situation] = route
  route
}
