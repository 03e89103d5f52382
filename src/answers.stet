// Matches the names in a helper's answer to fields, as headings are matched.
import unicode
import ./config

// If several names match one field, one that's written exactly as the field stands, and otherwise
// the first.
pub fn by_field(given: Map<Text, Text>) -> Map<Text, Text> {
  claim is_matched_form_of(result, given)

  var fields = Map<Text, Text>()
  for name, text in given {
    field = config.field_name(name)
    if name == field or not fields.has(field) { fields[field] = text }
  }

  fields
}

// No name's field is left out, and each value was given under a name that matches its field.
pub spec fn is_matched_form_of(fields: Map<Text, Text>, given: Map<Text, Text>) -> Bool {
  (every name, text in given {
    any field, kept in fields { matches(name, field) and (name != field or kept == text) }
  })
    and every field, kept in fields {
      any name, text in given { matches(name, field) and kept == text }
    }
}

spec fn matches(name: Str, field: Str) -> Bool { unicode.lowered(unicode.trim(name)) == field }
