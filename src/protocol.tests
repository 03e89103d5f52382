import ./samples { answer, question }

fn read(line: Str) -> Outcome? { read_reply(line, 7) }

test "a question is one line of JSON" {
  expect question_line(7, question("firms", "a=1 b=2"))
    == `{"id":7,"fields":{"a":"1","b":"2"}}` + "\n"
}

test "a helper that requires nothing is sent no fields" {
  expect question_line(7, question("clock", "")) == `{"id":7,"fields":{}}` + "\n"
}

test "no value can break out of its line" (text: Text) {
  line = question_line(1, Question { helper: "firms", fields: [("name", text)] })
  expect line.count("\n") == 1
  expect json.parse(line).at("fields").at("name").text() == text
}

test "a ready line is JSON, however it's spaced" {
  expect is_ready_line(each(`{"ready":true}`, ` { "ready": true } `, `{"v":2,"ready":true}`))
  expect not is_ready_line(
    each(`{"ready":false}`, `{"ready":"true"}`, `{"ready":1}`, "ready", "true", "")
  )
}

test "strings and numbers are values" {
  expect read(`{"id":7,"fields":{"size":1.50,"region":" EU "}}`) == answer("size=1.50 region=EU")
}

test "an answer with no value is a miss" {
  fields = each(`{}`, `{"size":null,"region":" "}`, `{"size":[1],"region":true}`)
  expect read("\{\"id\":7,\"fields\":{fields}}") == answer("")
}

test "every value is kept, whatever its field is called" (sent: Map<Text, leads.Filled>) {
  kept = Map.of_pairs(sent.map((field, text) => (Text(field), Text(unicode.trim(text)))))
  expect read("\{\"id\":7,\"fields\":{json.encode(sent)}}") == :answered(kept)
}

test "a reply with no fields is unusable" {
  expect read(each(`{"id":7,"error":"no credit"}`, `{"id":7,"fields":[]}`)) == :bad_answer
}

test "a line without the question's id isn't its reply" {
  line = each(`{"id":6,"fields":{"size":"1"}}`, `{"fields":{"size":"1"}}`, "ready", "", "7")
  expect read(line) is none
}

table Sample     | written: Str        | value: Str? {
  number         | "-1.50"             | "-1.50"
  text           | `" Acme "`          | "Acme"
  quoted_nan     | `"NaN"`             | "NaN"
  after_quote    | `"5\" -Infinity"`   | `5" -Infinity`
  ends_in_escape | `"Infinity\\"`      | `Infinity\`
  like_a_comment | `"//a /* b */,}"`   | "//a /* b */,}"
  blank          | `" "`               | none
  null           | "null"              | none
  nan            | "NaN"               | none
  infinity       | " Infinity "        | none
  minus_infinity | "-Infinity"         | none
  list           | "[NaN,-Infinity]"   | none
  object         | `{"id":1,"id":NaN}` | none
}

table Name | written: Str | read: Str {
  plain    | "size"       | "size"
  escaped  | `s\u0069ze`  | "size"
  capital  | "Size"       | "Size"
  id       | "id"         | "id"
  nan      | "NaN"        | "NaN"
}

test "whatever else a reply holds, each name has the first value that it was given" (
  fields: List<(Name, Sample)>,
  beside: List<Sample>,
) {
  var expected = Map<Text, Text>()
  for (name, sample) in reverse fields {
    if sample.value is some(value) { expected[name.read] = value }
  }

  members = fields.map(((name, sample)) => "\"{name.written}\":{sample.written}").join(",")
  others = beside.map(sample => "\"x\":{sample.written},").join("")
  expect read("\{{others}\"id\":7,\"fields\":\{{members}}}") == :answered(expected)
}

test "a NaN in place of the fields is unusable, as a null is" {
  expect read("\{\"id\":7,\"fields\":{each("null", "NaN", "-Infinity")}}") == :bad_answer
}

test "a line that leaves its id or its fields in doubt isn't a reply" {
  line = each(
    `{"id":7,"id":7,"fields":{}}`,
    `{"id":6,"id":7,"fields":{}}`,
    `{"id":7,"fields":{},"\u0069d":null}`,
    `{"id":7,"fields":{"size":1},"fields":{"size":1}}`,
    `{"id":7,"fields":null,"fields":{"size":1}}`,
    `{"id":"7","fields":{}}`,
    `{"id":7.0,"fields":{}}`,
    `{"id":NaN,"fields":{}}`,
  )

  expect read(line) is none
}

test "a line that isn't JSON in any other way isn't a reply" {
  rest =
    each("1,", "1/* a */", "nan", "-NaN", "+Infinity", "NaNa", "1NaN", `"a`, `"\NaN"`, "1,NaN:1")
  expect read(`{"id":7,"fields":{"x":` + each("1", "NaN") + `,"y":` + rest + "}}") is none

  latin_1 = concat([`{"id":7,"fields":{"size":1,"x":NaN,"name":"M`, [u8(0xfc)], `ller"}}`])
  expect read_reply(latin_1, 7) is none
}

test "a value that's nested deeply doesn't lose the others" {
  nested = "[".repeat(20_000) + each("1", "NaN") + "]".repeat(20_000)
  expect read("\{\"id\":7,\"fields\":\{\"x\":{nested},\"size\":1}}") == answer("size=1")
}
