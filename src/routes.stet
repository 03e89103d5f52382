// Finds the lightest series of helpers that would fill a lead's wanted fields if none missed. For
// the cheapest, each weighs its price.
//
// That includes the set cover problem, so the worst case is exponential in the number of helpers.
// The search finds a *cut*, a group of offers of which every route needs one, and tries each in
// turn. Further cuts give a lower bound on the weight, which rules out most branches.
import ./config { Cents, Helper }

// A helper that can be used, by its position in the config, and what it would cost this lead.
pub data Offer { helper: Size, cents: Cents }

// Each step's required fields are known, or supplied by an earlier step. A sum of prices may not
// fit in an Int.
pub data Route { steps: List<Offer>, cents: i128 }

// All that a lead's routes depend on, apart from the config and any weights.
pub data Situation { known: List<Text>, offers: List<Offer> }

pub type Weight = i128 where it >= 0

// The search refers to fields and links by number, and leaves out the fields that are known.
type FieldId = Size
type LinkId = Size

data Link { offer: Offer, weight: Weight, requires: List<FieldId>, supplies: List<FieldId> }

type Search {
  fields: Map<Text, FieldId> = Map(),
  links: List<Link> = [],  // In order of weight.
  wanted: List<FieldId> = [],
  best: Best? = none,
}

data Best { route: Route, weight: i128 }

// The links that can be taken, in order, and whether each field would then be known.
data Walk { steps: List<LinkId>, reached: List<Bool> }

// Returns none if no series of these offers reaches every wanted field.
pub fn cheapest(helpers: [Helper], offers: [Offer], known: [Text], wanted: [Text]) -> Route? {
  lightest(helpers, offers, prices_of(offers), known, wanted)
}

// The same, for the route whose steps weigh least in all. There's a weight for each offer.
pub fn lightest(
  helpers: [Helper],
  offers: [Offer],
  weights: [Weight],
  known: [Text],
  wanted: [Text],
) -> Route? {
  var search = Search.new(helpers, offers, weights, known, wanted)
  search.explore([], search.all_links())
  search.best?.route
}

fn prices_of(offers: [Offer]) -> List<Weight> { offers.map(offer => Weight(offer.cents)) }

// The fields that the lead would have after every offer had been taken.
pub fn reachable(helpers: [Helper], offers: [Offer], known: [Text]) -> Set<Text> {
  search = Search.new(helpers, offers, prices_of(offers), known, [])
  reached = search.walk(search.all_links()).reached
  Set.of(known + search.fields.keys().filter(field => reached[search.fields[field]]))
}

fn Search.new(
  helpers: [Helper],
  offers: [Offer],
  weights: [Weight],
  known: [Text],
  wanted: [Text],
) -> Search {
  var search = Search {}
  search.wanted = search.number(wanted, known)
  for at in List.filled_by(offers.size, one => one).sorted_by(one => weights[one]) {
    offer = offers[at]
    requires = search.number(helpers[offer.helper].requires, known)
    supplies = search.number(helpers[offer.helper].supplies, known)
    search.links.push(Link { offer, weight: weights[at], requires, supplies })
  }

  search
}

fn Search.number(edit self, names: [Text], known: [Text]) -> List<FieldId> {
  var ids = List<FieldId>()
  for name in names {
    next = @fields.size
    if not known.has(name) { ids.push(@fields.get_or_insert(name, next)) }
  }

  ids
}

fn Search.all_links(self) -> List<LinkId> { List.filled_by(@links.size, id => id) }

fn Search.price(self, ids: [LinkId]) -> i128 { ids.sum(id => i128(@links[id].offer.cents)) }

fn Search.weight(self, ids: [LinkId]) -> i128 { ids.sum(id => @links[id].weight) }

fn Search.is_improvement(self, weight: i128) -> Bool {
  if @best is some(best) { weight < best.weight } else { true }
}

// Takes the first of these links that's ready each time.
fn Search.walk(self, ids: [LinkId]) -> Walk {
  var left = copy ids, steps = List<LinkId>(), reached = List.filled(@fields.size, false)
  while left.find_where(id => @links[id].requires.all(field => reached[field])) is some(at) {
    id = left.remove(at)
    for field in @links[id].supplies { reached[field] = true }
    steps.push(id)
  }

  Walk { steps, reached }
}

// Returns some of `others`, of which a route needs at least one besides any of `given`. Returns
// none if `given` is enough.
fn Search.cut(self, given: [LinkId], others: [LinkId]) -> List<LinkId>? {
  reached = @walk(given).reached

  // A set of missing fields that no given link leads into, since each that supplies one of them
  // also requires one. A route has to get its first field in the set from some other link.
  var sealed = List.filled(@fields.size, false)
  sealed[try @wanted.first_where(field => not reached[field])] = true
  while given.first_where(id => @leads_into(id, sealed)) is some(id) {
    blocker = @links[id].requires.first_where(field => not reached[field])
      else panic("a link that was ready would have supplied its fields")
    sealed[blocker] = true
  }

  others.filter(id => @leads_into(id, sealed))
}

fn Search.leads_into(self, id: LinkId, fields: [Bool]) -> Bool {
  link = @links[id]
  link.supplies.any(field => fields[field]) and not link.requires.any(field => fields[field])
}

// No route with the chosen links weighs less than `weight`, plus the `surplus` of each other link
// that it has.
data Bound { weight: i128, surplus: List<Weight> }

// Counts the lowest weight in one cut after another. That much is taken off every link in the cut,
// so that none is counted twice. Returns none if there's no route.
fn Search.bound(self, chosen: [LinkId], others: [LinkId]) -> Bound? {
  var weight = @weight(chosen), surplus = @links.map(link => link.weight)
  var paid_off = copy chosen, unpaid = copy others
  while @cut(paid_off, unpaid) is some(cut) {
    lightest_link = try cut.min_by(id => surplus[id])
    share = surplus[lightest_link]
    weight += share
    for id in cut { surplus[id] -= share }
    paid_off.push(lightest_link)
    unpaid.retain(id => id != lightest_link)
  }

  Bound { weight, surplus }
}

// Tries the routes that have all of `chosen` and some of `others`.
fn Search.explore(edit self, chosen: [LinkId], others: [LinkId]) {
  cut = @cut(chosen, others) else return @consider(chosen)
  bound = @bound(chosen, others) else return

  var left = copy others
  for id in cut.sorted_by(one => bound.surplus[one]) {
    left.retain(other => @is_improvement(bound.weight + bound.surplus[other]))

    // The later branches are the routes without this link.
    _ = left.remove(left.find(id) else return)
    @explore(chosen + [id], left)
  }
}

// The lightest step that's ready goes first, so that a miss comes before much is spent.
fn Search.consider(edit self, chosen: [LinkId]) {
  steps = @walk(chosen.sorted()).steps
  weight = @weight(steps)
  if @is_improvement(weight) {
    route = Route { steps: steps.map(id => @links[id].offer), cents: @price(steps) }
    @best = Best { route, weight }
  }
}
