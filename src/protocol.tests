import ./samples { answer, question }

fn read(line: Str) -> Outcome? { read_reply(line, 7) }

test "a question is one line of JSON" {
  expect question_line(7, question("firms", "a=1 b=2"))
    == `{"id":7,"fields":{"a":"1","b":"2"}}` + "\n"
}

test "a helper that requires nothing is sent no fields" {
  expect question_line(7, question("clock", "")) == `{"id":7,"fields":{}}` + "\n"
}

test "no value can break out of its line" (text: Text) {
  line = question_line(1, Question { helper: "firms", fields: [("name", text)] })
  expect line.count("\n") == 1
  expect json.parse(line).at("fields").at("name").text() == text
}

test "a ready line is JSON, however it's spaced" {
  expect is_ready_line(each(`{"ready":true}`, ` { "ready": true } `, `{"v":2,"ready":true}`))
  expect not is_ready_line(
    each(`{"ready":false}`, `{"ready":"true"}`, `{"ready":1}`, "ready", "true", "")
  )
}

test "strings and numbers are values" {
  expect read(`{"id":7,"fields":{"size":1.50,"region":" EU "}}`) == answer("size=1.50 region=EU")
}

test "an answer with no value is a miss" {
  fields = each(`{}`, `{"size":null,"region":" "}`, `{"size":[1],"region":true}`)
  expect read("\{\"id\":7,\"fields\":{fields}}") == answer("")
}

test "every value is kept, whatever its field is called" (sent: Map<Text, leads.Filled>) {
  kept = Map.of_pairs(sent.map((field, text) => (Text(field), Text(unicode.trim(text)))))
  expect read("\{\"id\":7,\"fields\":{json.encode(sent)}}") == :answered(kept)
}

test "a reply with no fields is unusable" {
  expect read(each(`{"id":7,"error":"no credit"}`, `{"id":7,"fields":[]}`)) == :bad_answer
}

test "a line without the question's id isn't its reply" {
  line = each(`{"id":6,"fields":{"size":"1"}}`, `{"fields":{"size":"1"}}`, "ready", "", "7")
  expect read(line) is none
}
