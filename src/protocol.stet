// What's said to a helper and back: one line of JSON each way.
//
//     {"id":7,"fields":{"domain":"acme.example"}}
//     {"id":7,"fields":{"size":250,"region":"EU"}}
import json
import unicode
import ./config { Helper }
import ./leads { Question }
import ./ledger { Outcome }

pub fn question_line(id: Int, question: Question) -> Text {
  var fields = json.object()
  for (field, text) in question.fields { fields = fields.put(field, text) }
  "{json.object().put("id", id).object("fields", fields).finish()}\n"
}

// Returns none if the line isn't a reply to the question with this id.
pub fn read_reply(line: [u8], id: Int, helper: Helper) -> Outcome? {
  reply = json.parse(line) catch _ { return none }
  if reply.at("id").as_int() != id { return none }
  if reply.at("fields").as_object() is none { return :bad_answer }

  var fields = Map<Text, Text>()
  for field in helper.supplies {
    text = text_of(reply.at("fields").at(field)) else continue
    if not unicode.trim(text).is_empty() { fields[field] = unicode.trim(text) }
  }

  :answered(fields)
}

// A number keeps the digits that it was written with. Anything else but a string is no value.
fn text_of(node: json.Node) -> Text? {
  if node.value() is :text(text) | :number(text) { Text(text) } else { none }
}
