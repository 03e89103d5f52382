// The plain form of a domain, which is the same however people write a company's website.

// Only the field with this name has a plain form.
pub const field = "domain"

const plain_chars = ascii_set("abcdefghijklmnopqrstuvwxyz0123456789.-")

// `written` has no space around it. Returns none if what's left has any other character than the
// plain ones, as a page's address does, or if nothing is left, since a blank is never a value.
pub fn plain_form(written: Str) -> Text? {
  claim (result is not none) == has_plain_form(written)
  claim if result is some(plain) { plain == stripped(written) }

  lowered = written.lower_ascii()
  var rest = lowered.strip_prefix("http://") else lowered.trim_prefix("https://")
  while rest.strip_prefix("www.") is some(shorter) {
    invariant without_www(rest) == without_www(without_scheme(lowered))

    rest = shorter
  }

  plain = rest.trim_suffix("/")
  if plain.is_empty() or not plain.bytes.all(byte => plain_chars.has(byte)) { return none }
  Text(plain)
}

pub spec fn has_plain_form(written: [u8]) -> Bool {
  opaque
  is_plain(stripped(written))
}

spec fn is_plain(text: [u8]) -> Bool {
  not text.is_empty() and every byte in text { byte is 'a'..='z' | '0'..='9' | '.' | '-' }
}

// What's left in lower case, without one scheme, every leading "www." and one slash at the end.
pub spec fn stripped(written: [u8]) -> [u8] {
  opaque
  rest = without_www(without_scheme(written.map(byte => byte.lower_ascii())))
  if rest.last() == '/' { rest[..rest.size - 1] } else { rest }
}

spec fn without_scheme(text: [u8]) -> [u8] {
  if text.starts_with("http://") { return text[7..] }
  if text.starts_with("https://") { text[8..] } else { text }
}

spec fn without_www(text: [u8]) -> [u8] {
  claim not result.starts_with("www.")

  if text.starts_with("www.") { without_www(text[4..]) } else { text }
}

// So a question that's sent now is never mistaken for another spelling of a different one.
pub proof fn plain_form_stays(written: [u8]) {
  spec plain = stripped(written)
  claim if has_plain_form(written) {
    not plain.is_empty() and has_plain_form(plain) and stripped(plain) == plain
  }
}
