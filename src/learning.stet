// Chooses a lead's route, and the step to ask first, by how each helper has done.
import ./config { Cents, Config }
import ./histories { Histories, Score }
import ./leads { Lead, Question }
import ./ledger { Ledger, MatchedOutcome }
import ./routes { Offer, Route, Situation, Weight }

// A search is soon out of date, so old ones aren't worth their memory.
const max_searches = 4096

pub type Learner {
  histories: Histories,
  // Weights keep changing, so only each situation's latest search is kept.
  searches: Map<Situation, Searched> = Map(),
}

data Searched { weights: List<Weight>, lightest: Route }

pub fn Learner.new(config: Config, book: Ledger) -> Learner {
  Learner { histories: Histories.new(config, book) }
}

pub fn Learner.add(edit self, question: Question, outcome: MatchedOutcome) {
  @histories.add(question, outcome)
}

// Returns the lightest route if the money covers it, and otherwise `cheapest`, which is the
// cheapest route for the same situation. Either way, it begins with the step to ask first.
pub fn Learner.choose(
  edit self,
  config: Config,
  lead: Lead,
  situation: Situation,
  cheapest: Route,
  cents_left: Cents,
) -> Route {
  claim result.cents == cheapest.cents or result.cents <= cents_left

  scores = config.helpers.map(helper => @histories.score(helper, lead))
  lightest = @lightest(config, situation, scores)
  var route = if lightest.cents <= cents_left { lightest } else { cheapest }

  ready =
    route.steps.filter(step => config.helpers[step.helper].requires.all(field => lead.has(field)))
  first = first_of(ready, scores)
  route.steps.retain(step => step != first)
  route.steps.insert(0, first)
  route
}

fn Learner.lightest(edit self, config: Config, situation: Situation, scores: [Score]) -> Route {
  Situation { known, offers } = situation
  weights = offers.map(offer => weight(offer.cents, scores[offer.helper]))
  if @searches.get(situation) is some(searched) and searched.weights == weights {
    return searched.lightest
  }

  lightest = routes.lightest(config.helpers, offers, weights, known, config.wanted)
    else panic("a lead with a cheapest route has a lightest one")
  if @searches.size == max_searches { @searches.clear() }
  @searches[situation] = Searched { weights, lightest }
  lightest
}

// About what a hit costs, in hundredths of a cent. Every helper starts as if it had hit ten times.
fn weight(cents: Cents, score: Score) -> Weight {
  100 * i128(cents) * (score.tries + 10) / (score.hits + 10)
}

fn first_of(ready: [Offer], scores: [Score]) -> Offer {
  var first = ready.first() else panic("an unfinished lead's route has a step that's ready")
  for step in ready {
    if goes_before(step, first, scores) { first = step }
  }

  first
}

// A likely miss comes before other money is spent.
fn goes_before(one: Offer, other: Offer, scores: [Score]) -> Bool {
  (own, others) = (scores[one.helper], scores[other.helper])

  // Two fractions, cross-multiplied. At any price, these fit for up to 4 billion tries.
  left = i128(one.cents) * (own.tries + 10) * (others.tries - others.hits + 1)
  right = i128(other.cents) * (others.tries + 10) * (own.tries - own.hits + 1)
  (left, one.cents, one.helper) < (right, other.cents, other.helper)
}
