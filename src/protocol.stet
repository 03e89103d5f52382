// What's said to a helper and back: one line of JSON each way.
//
//     {"id":7,"fields":{"domain":"acme.example"}}
//     {"id":7,"fields":{"size":250,"region":"EU"}}
//
// A helper that says when it's ready prints {"ready":true} before each question.
import json { Json }
import unicode
import ./leads { Question }
import ./ledger { Outcome }

data Request { id: Int, fields: Map<Text, Text> }

Request is Json

pub fn question_line(id: Int, question: Question) -> Text {
  claim asks(result, id, question)

  "{json.encode(Request { id, fields: Map.of_pairs(question.fields) })}\n"
}

// It's one line of JSON, with this id and each of the question's fields and values, and no others.
pub spec fn asks(line: [u8], id: Int, question: Question) -> Bool {
  line.last() == '\n' and any request: Request {
    json.spells(line[..line.size - 1], request)
      and request.id == id
      and (every pair in question.fields { request.fields.has(pair.0) })
      and every field, text in request.fields { question.fields.has((field, text)) }
  }
}

pub spec fn says_ready(line: [u8]) -> Bool {
  json.parse(line) returns said and said.at("ready").value() is :bool(true)
}

pub fn is_ready_line(line: [u8]) -> Bool {
  claim result == says_ready(line)

  said = json.parse(line) catch _ { return false }
  said.at("ready").as_bool() == true
}

// Returns none if the line isn't a reply to the question with this id. An answer has all of the
// line's values, since a later run may list fields that this one doesn't.
pub fn read_reply(line: [u8], id: Int) -> Outcome? {
  claim if result is not none {
    parse_reply(line) returns reply and reply.at("id").as_int() == id
  }

  // Each value is the first that the line has for that name, and no name with a value is left out.
  claim if result is some(:answered(found)) {
    parse_reply(line) returns reply
      and reply.at("fields").value() is :object(members)
      and are_values_of(found, members.list())
  }

  reply = parse_reply(line) catch _ { return none }
  if reply.at("id").as_int() != id or repeats(reply, "id") or repeats(reply, "fields") {
    return none
  }

  :object(members) = reply.at("fields").value() else return :bad_answer
  :answered(values_of(members.list()))
}

// Without `keep_deeper_raw`, one value that's nested over 100 deep would get the whole paid reply
// ignored. Nested values are never used, so they needn't be read.
const reply_options = json.Options { allow_duplicates: true, keep_deeper_raw: true }

// A reply is JSON, except that it may repeat a name, or have a NaN or an Infinity.
fn parse_reply(line: [u8]) -> json.Doc {
  claim if json.parse_with(line, reply_options) returns whole {
    succeeds and identical(result, whole)
  }

  json.parse_with(line, reply_options) catch _ {
    json.parse_with(non_finite_as_null(line), reply_options)
  }
}

const non_finite_words: List<Text> = ["NaN", "Infinity", "-Infinity"]

// `json.make_strict` would let comments and stray commas through as well.
fn non_finite_as_null(line: [u8]) -> List<u8> {
  var strict = List<u8>(), at = 0, is_quoted = false, is_escaped = false
  while line.get(at) is some(byte) {
    if not is_quoted
        and non_finite_words.first_where(word => line[at..].starts_with(word)) is some(word) {
      strict.extend("null")
      at += word.size
      continue
    }

    if byte == '"' and not is_escaped { is_quoted = not is_quoted }
    is_escaped = byte == '\\' and not is_escaped
    strict.push(byte)
    at += 1
  }

  strict
}

fn repeats(reply: json.Doc, name: Str) -> Bool {
  reply.root().value() is :object(members)
    and members.list().count(member => member.name == name) > 1
}

spec fn are_values_of(found: Map<Text, Text>, members: [json.Member]) -> Bool {
  (every field, text in found {
    any at, member in members {
      member.name == field
        and member.value.value() is :text(given) | :number(given)
        and text == unicode.trim(given)
        and every earlier in members[..at] { earlier.name != field or not has_value(earlier) }
    }
  }) and every member in members { not has_value(member) or found.has(member.name) }
}

spec fn has_value(member: json.Member) -> Bool {
  member.value.value() is :text(given) | :number(given) and not unicode.trim(given).is_empty()
}

fn values_of(members: [json.Member]) -> Map<Text, Text> {
  claim are_values_of(result, members)

  var fields = Map<Text, Text>()
  for member in members {
    if fields.has(member.name) { continue }
    text = text_of(member.value) else continue
    if not unicode.trim(text).is_empty() { fields[member.name] = unicode.trim(text) }
  }

  fields
}

// A number keeps the digits that it was written with. Anything else but a string is no value.
fn text_of(node: json.Node) -> Text? {
  if node.value() is :text(text) | :number(text) { Text(text) } else { none }
}
