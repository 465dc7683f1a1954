// Reads the `content` of a <meta http-equiv="refresh">, such as "5; url=new/", by the HTML
// Standard's "shared declarative refresh steps".

const spaces = ascii_set(" \t\n\u{c}\r")
const in_delay = ascii_set("0123456789.")

// The address as it's written, or none if there isn't one or a browser would ignore the refresh.
pub fn address_in(content: Str) -> Str? {
  start = content.skip(0, spaces)
  delay_end = content.skip(start, in_delay)
  next = content.skip(delay_end, spaces)
  after_separator = if content.get(next) is some(';' | ',') { next + 1 } else { next }
  if delay_end == start or after_separator == delay_end { return none }

  rest = content[after_separator..].trim_start_chars(spaces)
  address = unquoted(after_label(rest) else rest)
  if address.trim_chars(spaces).is_empty() { none } else { address }
}

// What follows "url=", if the text starts with that.
fn after_label(text: Str) -> Str? {
  (label, rest) = text.cut('=')
  if not label.trim_end_chars(spaces).equals_no_case_ascii("url") { return none }
  (try rest).trim_start_chars(spaces)
}

// A quote needn't be closed, and whatever follows it is ignored.
fn unquoted(text: Str) -> Str {
  if text.strip_prefix("'") is some(opened) { return opened.cut('\'').0 }
  if text.strip_prefix("\"") is some(opened) { return opened.cut('"').0 }
  text
}
