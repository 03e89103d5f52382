// Finds the cheapest series of helpers that would fill a lead's wanted fields if none missed.
//
// That includes the set cover problem, so the worst case is exponential in the number of helpers.
// The search works back from the missing fields, and drops a branch that can't beat the best so
// far.
import ./config { Cents, Helper }

// A helper that can be used, by its position in the config, and what it would cost this lead.
pub data Offer { helper: Size, cents: Cents }

// Each step's required fields are known, or supplied by an earlier step. A sum of prices may not
// fit in an Int.
pub data Route { steps: List<Offer>, cents: i128 }

type Search { helpers: [Helper], known: [Text], wanted: [Text], best: Route? = none }

// The offers that can be taken, in order, and the fields that the lead would then have.
data Walk { steps: List<Offer>, fields: Set<Text> }

// Returns none if no series of these offers reaches every wanted field.
pub fn cheapest(helpers: [Helper], offers: [Offer], known: [Text], wanted: [Text]) -> Route? {
  var search = Search { helpers, known, wanted }
  search.explore([], offers.sorted_by(offer => offer.cents))
  search.best
}

// The fields that the lead would have after every offer had been taken.
pub fn reachable(helpers: [Helper], offers: [Offer], known: [Text]) -> Set<Text> {
  Search { helpers, known, wanted: [] }.walk(offers).fields
}

fn total(offers: [Offer]) -> i128 { offers.sum(offer => i128(offer.cents)) }

fn Search.supplies(self, offer: Offer, field: Str) -> Bool {
  @helpers[offer.helper].can_supply(field)
}

// Takes the cheapest offer that's ready each time, so that a miss comes before much is spent.
fn Search.walk(self, offers: [Offer]) -> Walk {
  var left = offers.sorted_by(offer => offer.cents)
  var steps = List<Offer>(), fields = Set.of(@known)
  while left.find_where(offer => @is_ready(offer, fields)) is some(at) {
    offer = left.remove(at)
    for field in @helpers[offer.helper].supplies { fields.add(field) }
    steps.push(offer)
  }

  Walk { steps, fields }
}

fn Search.is_ready(self, offer: Offer, fields: Set<Text>) -> Bool {
  @helpers[offer.helper].requires.all(field => fields.has(field))
}

// Tries the routes that have all of `chosen` and some of `others`, which are in order of price.
fn Search.explore(edit self, chosen: [Offer], others: [Offer]) {
  walk = @walk(chosen)
  if @wanted.all(field => walk.fields.has(field)) {
    cents = total(walk.steps)
    if @is_improvement(cents) { @best = Route { steps: walk.steps, cents } }
    return
  }

  in_reach = @walk(chosen + others).fields
  needed = @needed(chosen, walk.fields)
  if not needed.all(field => in_reach.has(field)) { return }

  var usable = others.filter(offer => @is_ready(offer, in_reach))
  unsupplied = needed.filter(field => not chosen.any(offer => @supplies(offer, field)))
  if not @is_improvement(total(chosen) + @least_cost(unsupplied, usable)) { return }

  // If every needed field has a chosen supplier, those wait on each other in a circle, and another
  // supplier of any of the fields may break it.
  targets = if unsupplied.is_empty() { needed[..] } else { unsupplied[..1] }
  while usable.find_where(offer => targets.any(field => @supplies(offer, field))) is some(at) {
    offer = usable.remove(at)  // The later branches are the routes without it.
    @explore(chosen + [offer], usable)
  }
}

fn Search.is_improvement(self, cents: i128) -> Bool {
  if @best is some(best) { cents < best.cents } else { true }
}

// The fields that are wanted, or required by a chosen offer, and haven't been reached.
fn Search.needed(self, chosen: [Offer], reached: Set<Text>) -> List<Text> {
  var fields = Set.of(@wanted)
  for offer in chosen {
    for field in @helpers[offer.helper].requires { fields.add(field) }
  }

  fields.difference(reached).keys()
}

// A lower bound on the price of these fields. Each is charged its cheapest supplier's price, and
// that much is taken off all its suppliers, so that one who has several fields isn't counted twice.
fn Search.least_cost(self, fields: [Text], offers: [Offer]) -> i128 {
  var left = copy offers, bound = i128(0)
  for field in fields {
    supplier = left.filter(offer => @supplies(offer, field)).min_by(offer => offer.cents)
    share = supplier?.cents else panic("each field is reachable, so it has a supplier")
    bound += share
    for edit offer in left {
      if @supplies(offer, field) { offer.cents -= share }
    }
  }

  bound
}
