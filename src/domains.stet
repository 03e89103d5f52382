// The plain form of a domain, which is the same however people write a company's website.

// Only the field with this name has a plain form.
pub const field = "domain"

const plain_chars = ascii_set("abcdefghijklmnopqrstuvwxyz0123456789.-")

// `written` has no space around it. Returns none if what's left has any other character than the
// plain ones, as a page's address does, or if nothing is left, since a blank is never a value.
pub fn plain_form(written: Str) -> Text? {
  lowered = written.lower_ascii()
  var rest = lowered.strip_prefix("http://") else lowered.trim_prefix("https://")
  while rest.strip_prefix("www.") is some(shorter) { rest = shorter }
  plain = rest.trim_suffix("/")
  if plain.is_empty() or not plain.bytes.all(byte => plain_chars.has(byte)) { return none }
  Text(plain)
}
