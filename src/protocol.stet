// What's said to a helper and back: one line of JSON each way.
//
//     {"id":7,"fields":{"domain":"acme.example"}}
//     {"id":7,"fields":{"size":250,"region":"EU"}}
import json { Json }
import unicode
import ./config { Helper }
import ./leads { Question }
import ./ledger { Outcome }

data Request { id: Int, fields: Map<Text, Text> }

Request is Json

pub fn question_line(id: Int, question: Question) -> Text {
  claim asks(result, id, question)

  "{json.encode(Request { id, fields: Map.of_pairs(question.fields) })}\n"
}

// It's one line of JSON, with this id and each of the question's fields and values, and no others.
pub spec fn asks(line: [u8], id: Int, question: Question) -> Bool {
  line.last() == '\n' and any request: Request {
    json.spells(line[..line.size - 1], request)
      and request.id == id
      and (every pair in question.fields { request.fields.has(pair.0) })
      and every field, text in request.fields { question.fields.has((field, text)) }
  }
}

// Returns none if the line isn't a reply to the question with this id.
pub fn read_reply(line: [u8], id: Int, helper: Helper) -> Outcome? {
  claim if result is not none {
    json.parse(line) returns reply and reply.at("id").as_int() == id
  }

  // Each value is what the line has for that field.
  claim if result is some(:answered(found)) {
    json.parse(line) returns reply and every field, text in found {
      reply.at("fields").at(field).value() is :text(given) | :number(given)
        and text == unicode.trim(given)
    }
  }

  reply = json.parse(line) catch _ { return none }
  if reply.at("id").as_int() != id { return none }
  if reply.at("fields").as_object() is none { return :bad_answer }

  var fields = Map<Text, Text>()
  for field in helper.supplies {
    text = text_of(reply.at("fields").at(field)) else continue
    if not unicode.trim(text).is_empty() { fields[field] = unicode.trim(text) }
  }

  :answered(fields)
}

// A number keeps the digits that it was written with. Anything else but a string is no value.
fn text_of(node: json.Node) -> Text? {
  if node.value() is :text(text) | :number(text) { Text(text) } else { none }
}
