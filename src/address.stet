// Turns an href or a Location header into the address that a browser would go to.
import url as rfc3986

const max_href_size = 8192

const scheme_bytes = ascii_set_where(c => c is 'a'..='z' | 'A'..='Z' | '0'..='9' | '+' | '-' | '.')

// `url` is what gets requested. It has no fragment, user or default port, and its scheme and host
// are in lower case. `section` is the fragment, as it was written.
pub data Address { url: Text, section: Text? = none }

pub type Target =
  | web(Address)
  | not_web      // such as mailto: or javascript:
  | malformed    // A browser couldn't follow it either.
  | unsupported  // A browser might follow it, but it's too long, or its host isn't ASCII.

// `base` is the URL that a relative href starts from, if there's a usable one.
pub fn resolve(base: Str?, href: Str) -> Target {
  cleaned = without_layout(href)
  (written, section) = cleaned.cut('#')
  scheme = scheme_of(written)
  if scheme is some(name) and name != "http" and name != "https" { return :not_web }
  if href.size > max_href_size { return :unsupported }

  reference = with_mended_slashes(written, scheme, base)
  if not host_part(reference).is_ascii() { return :unsupported }
  start = if scheme_of(reference) is none { base else return :unsupported } else { reference[..] }
  absolute = rfc3986.resolve(start, reference) else return :malformed
  url = normalized(absolute) else return :malformed

  // Relative links can make a URL longer at every click.
  if url.size > max_href_size { return :unsupported }
  :web(Address { url, section: section.map(text => copy text) })
}

// The name that a URL from `resolve` counts under, for the limit on each host's requests.
pub fn host_of(url: Str) -> Text {
  rfc3986.parse(url)?.normalized_host() else panic("a resolved URL has a host")
}

// Browsers ignore spaces around an href, and tabs and line breaks anywhere in it.
fn without_layout(href: Str) -> Text {
  href.trim().replace("\t", "").replace("\n", "").replace("\r", "")
}

fn scheme_of(reference: Str) -> Text? {
  end = reference.skip(0, scheme_bytes)
  if reference.get(end) != ':' or not reference[0].is_letter() { return none }
  reference[..end].lower_ascii()
}

// Browsers read a backslash in a path as a slash, and forgive the wrong number of slashes before a
// host. They also take "http:a" for a relative link, on a page with the same scheme.
fn with_mended_slashes(reference: Str, scheme: Text?, base: Str?) -> Text {
  query_start = reference.find_or_end('?')
  mended = reference[..query_start].replace(`\`, "/") + reference[query_start..]
  rest = if scheme is some(name) { mended[name.size + 1..] } else { mended[..] }
  is_relative = scheme is none or (base is some(url) and scheme_of(url) == scheme)
  if is_relative and not rest.starts_with("//") {
    // "./" keeps a colon in the first segment from being read as the end of a scheme.
    return if first_segment(rest).has(':') { "./{rest}" } else { rest }
  }

  authority = "//{rest[rest.skip(0, "/")..]}"
  if scheme is some(name) { "{name}:{authority}" } else { authority }
}

fn host_part(reference: Str) -> Str {
  (before, after) = reference.cut_text("//")
  rest = after else return ""
  if before is not "" | "http:" | "https:" { return "" }
  first_segment(rest)
}

fn first_segment(text: Str) -> Str { text[..min(text.find_or_end('/'), text.find_or_end('?'))] }

// Percent escapes stay as they are, as in a browser. Some servers redirect from one spelling to
// another, which would look like a loop if the two were merged.
fn normalized(absolute: Str) -> Text? {
  parts = try rfc3986.parse(absolute)
  scheme = try parts.normalized_scheme()
  if parts.normalized_host() is none { return none }

  var url = "{scheme}://{(try parts.raw_host).lower_ascii()}"
  default_port = if scheme == "https" { 443 } else { 80 }
  if parts.port is some(port) and port != default_port { url.add(":{port}") }
  url.add(if parts.path.is_empty() { "/" } else { parts.path })
  if parts.query is some(query) { url.add("?{query}") }
  url
}
