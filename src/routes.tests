import random
import ./samples { helper, some_fields }

fn offers_of(helpers: [Helper]) -> List<Offer> {
  List.filled_by(helpers.size, at => Offer { helper: at, cents: helpers[at].cents })
}

fn texts(words: Str) -> List<Text> { words.words().map(word => Text(word)) }

// As in "whois firms: 7".
fn route(helpers: [Helper], known: Str, wanted: Str) -> Text {
  found = cheapest(helpers, offers_of(helpers), texts(known), texts(wanted)) else return "none"
  "{found.steps.map(step => "{helpers[step.helper].name}").join(" ")}: {found.cents}"
}

test "a chain of cheap helpers beats a dear one, and what's known isn't bought" {
  helpers = [
    helper("dear", "email", "size region", 10),
    helper("firms", "domain", "size region", 5),
    helper("whois", "email", "domain", 2),
  ]

  expect route(helpers, "email", "size region") == "whois firms: 7"
  expect route(helpers, "email domain", "size region") == "firms: 5"
  expect route(helpers, "size region", "size region") == ": 0"
  expect route(helpers, "name", "size region") == "none"
}

test "one helper with both fields beats two that cost more together" {
  helpers = [
    helper("a", "x", "size", 3),
    helper("b", "x", "region", 3),
    helper("c", "x", "size region", 5),
  ]
  expect route(helpers, "x", "size region") == "c: 5"
  expect route(helpers, "x region", "size region") == "a: 3"
}

test "helpers that need each other's fields are only a route with a way in" {
  circle = [helper("a", "size", "region", 1), helper("b", "region", "size", 1)]
  expect route(circle, "x", "size region") == "none"
  expect route(circle + [helper("c", "x", "region", 9)], "x", "size region") == "c b: 10"
}

test "prices may add up to more than an Int holds" {
  helpers = [helper("a", "x", "y", Int.max_value()), helper("b", "y", "z", Int.max_value())]
  expect route(helpers, "x", "z") == "a b: 18446744073709551614"
}

test "a field is out of reach if its only supplier is" {
  helpers = [helper("a", "x", "size", 1), helper("b", "y", "region", 1)]
  expect reachable(helpers, offers_of(helpers), ["x"]).keys() == ["x", "size"]
}

test "twenty fields with three suppliers each are planned without trying every mix" {
  helpers = List.filled_by(60, at => helper("h{at}", "x", "f{at / 3}", 1 + at % 3 / 2))
  expect route(helpers, "x", List.filled_by(20, at => "f{at}").join(" ")).ends_with(": 20")
}

const six_fields = "f0 f1 f2 f3 f4 f5"

// Tries every subset of the helpers.
fn least_price(helpers: [Helper], known: Str, wanted: Str) -> i128? {
  var prices = List<i128>()
  for subset in 0..(1 << helpers.size) {
    var fields = texts(known), price = i128(0)
    for pass in 0..helpers.size {
      for at, one in helpers {
        if ((subset >> at) & 1) == 0 { continue }
        if pass == 0 { price += one.cents }
        if one.requires.all(field => fields.has(field)) {
          for field in one.supplies { fields.push_unique(field) }
        }
      }
    }

    if texts(wanted).all(field => fields.has(field)) { prices.push(price) }
  }

  copy prices.min()
}

fn some_helpers(edit rng: random.Rng) -> List<Helper> {
  var helpers = List<Helper>()
  for at in 0..7 {
    (required, supplied, cents) = (rng.below(3), 1 + rng.below(2), rng.below(8))
    requires = some_fields(edit rng, required, six_fields)
    helpers.push(helper("h{at}", requires, some_fields(edit rng, supplied, six_fields), cents))
  }

  helpers
}

test "the route can be followed, and no set of helpers is cheaper" (seed: u32) {
  var rng = random.new(Int(seed))
  helpers = some_helpers(edit rng)
  known = some_fields(edit rng, 1, six_fields)
  wanted = some_fields(edit rng, 3, six_fields)
  best = cheapest(helpers, offers_of(helpers), texts(known), texts(wanted))
  expect best?.cents == least_price(helpers, known, wanted)

  if best is some(found) { follow(found, helpers, known, wanted) }
}

test "no set of helpers is lighter than the lightest route, whose price is real" (seed: u32) {
  var rng = random.new(Int(seed))
  helpers = some_helpers(edit rng)
  known = some_fields(edit rng, 1, six_fields)
  wanted = some_fields(edit rng, 3, six_fields)
  reweighed = helpers.map(one => Helper { ..one, cents: rng.below(20) })
  weights = reweighed.map(one => Weight(one.cents))
  best = lightest(helpers, offers_of(helpers), weights, texts(known), texts(wanted))
  weight = best.map(found => found.steps.sum(step => i128(weights[step.helper])))
  expect weight == least_price(reweighed, known, wanted)

  if best is some(found) { follow(found, helpers, known, wanted) }
}

// Checks that each step is ready in its turn, and that the route does its job at its price.
fn follow(found: Route, helpers: [Helper], known: Str, wanted: Str) {
  var fields = texts(known), price = 0
  for step in found.steps {
    expect helpers[step.helper].requires.all(field => fields.has(field))
    for field in helpers[step.helper].supplies { fields.push(field) }
    price += helpers[step.helper].cents
  }

  expect price == found.cents and texts(wanted).all(field => fields.has(field))
}

test "a hundred helpers that feed each other are planned without trying every chain" {
  var rng = random.new(each(1, 2, 3)), helpers = List<Helper>()
  for at in 0..100 {
    requires = "f{rng.below(20)} f{rng.below(20)}"
    supplies = "f{rng.below(20)} f{rng.below(20)}"
    helpers.push(helper("h{at}", requires, supplies, 1 + rng.below(30)))
  }

  expect route(helpers, "f3 f4 f5 f6 f7", "f0 f1 f2") != "none"
}
