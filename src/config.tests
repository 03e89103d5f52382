import json

const whois =
  `{"name":"whois","command":["./w"],"requires":["email"],"supplies":["domain"],"cents":2}`

fn file_of(helpers: Str) -> Text { "\{\"helpers\":[{helpers}]}" }

// The message for a file whose one helper has had `from` replaced.
fn refusal(from: Str, to: Str) -> Text {
  _ = parse(file_of(whois.replace(from, to))) catch e { return "{e}" }
  "accepted"
}

test "size, industry and region are wanted unless the file says otherwise" {
  config = parse(file_of(whois))
  expect config.wanted == ["size", "industry", "region"]
  expect config.helpers[0].copies == 1 and config.helpers[0].timeout == 30s
  expect parse(`{"wanted":["phone"],"helpers":[]}`).wanted == ["phone"]
}

test "a helper doesn't say when it's ready unless the file says so" {
  expect not parse(file_of(whois)).helpers[0].says_ready
  expect parse(file_of(whois.replace(":2", `:2,"says_ready":true`))).helpers[0].says_ready
  expect refusal(":2", `:2,"says_ready":"yes"`).contains("says_ready")
}

test "a price is a whole number of cents" {
  expect refusal(":2", ":0") == "accepted"
  expect refusal(":2", ":-1").contains("can't be negative")
  expect refusal(":2", ":2.5").contains("helpers[0].cents")
  expect refusal(`,"cents":2`, "").contains("cents")
}

test "a mistake in a helper is refused" {
  expect refusal("whois", "team").contains("can't be blank or")
  expect refusal(`["./w"]`, "[]").contains("must name a program")
  expect refusal(`["domain"]`, "[]").contains("must name a field")
  expect refusal("email", "Email").contains("lower case")
  expect refusal(":2", `:2,"copies":0`).contains("at least 1")
  expect refusal(":2", `:2,"timeout_seconds":0`).contains("above 0")
  expect refusal(":2", `:2,"timeout":5`).contains("timeout")
}

test "two helpers can't share a name" {
  expect parse(file_of("{whois},{whois}")) fails json.Error { .. }
}

test "required fields are put in one order" {
  config = parse(file_of(whois.replace(`"email"`, `"name","email","name"`)))
  expect config.helpers[0].requires == ["email", "name"]
}
