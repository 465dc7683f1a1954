// Turns an href or a Location header into the address that a browser would go to, by the
// WHATWG URL Standard. A stricter parser would call links broken that visitors can follow.
import url as rfc3986
import ./authority

const max_href_size = 8192

const scheme_bytes = ascii_set_where(c => c is 'a'..='z' | 'A'..='Z' | '0'..='9' | '+' | '-' | '.')
const ignored_at_ends = ascii_set_where(c => c <= ' ')

// Percent escapes stay as they are, as in a browser. Some servers redirect from one spelling to
// another, which would look like a loop if the two were merged.
const kept_in_path =
  ascii_set_where(c => ' ' < c < 0x7f and c is not '"' | '<' | '>' | '`' | '{' | '}')

const kept_in_query = ascii_set_where(c => ' ' < c < 0x7f and c is not '"' | '<' | '>' | '\'')

// `url` is what gets requested. It has no fragment, user or default port, and its scheme and host
// are in lower case. `section` is the fragment, as it was written.
pub data Address { url: Text, section: Text? = none }

pub type Target =
  | web(Address)
  | not_web      // such as mailto: or javascript:, which name no page
  | local_file   // file: or a drive letter, which only the page's author can reach
  | malformed    // A browser couldn't follow it either.
  | unsupported  // It has some other scheme, is too long, or has a host that isn't ASCII.

// `base` is the URL that a relative href starts from, if there's a usable one. It has to be one
// that this function gave.
pub fn resolve(base: Str?, href: Str) -> Target {
  cleaned = without_layout(href)
  (written, section) = cleaned.cut('#')
  scheme = scheme_of(written)
  if scheme is some(name) and name != "http" and name != "https" { return off_the_web(name) }
  if href.size > max_href_size { return :unsupported }

  // Browsers read a backslash before the query as a slash. They also take "http:a" for a relative
  // link, on a page with the same scheme.
  (place, query) = written[if scheme is some(name) { name.size + 1 } else { 0 }..].cut('?')
  mended = place.replace(`\`, "/")
  base_scheme = if base is some(start) { scheme_of(start) } else { none }
  may_be_relative = scheme is none or base is none or scheme == base_scheme
  url = if may_be_relative and not mended.starts_with("//") {
    relative_url(base else return :unsupported, mended, query)
  } else {
    absolute_url(scheme else base_scheme else return :unsupported, mended, query) catch fault {
      return if fault is :malformed { :malformed } else { :unsupported }
    }
  }

  // Relative links can make a URL longer at every click.
  if url.size > max_href_size { return :unsupported }
  :web(Address { url, section: section.map(text => copy text) })
}

fn off_the_web(scheme: Str) -> Target {
  match scheme {
    "mailto" | "tel" | "sms" | "javascript" | "data" => :not_web
    else => if scheme == "file" or scheme.size == 1 { :local_file } else { :unsupported }
  }
}

// The name that a URL from `resolve` counts under, for the limit on each host's requests.
pub fn host_of(url: Str) -> Text {
  place = without_scheme(origin_of(url))
  (name, _) = if place.ends_with("]") { (place, none) } else { place.cut_last(':') }
  if name == "." { name } else { name.trim_suffix(".") }
}

// Removes one leading "https://" or "http://", in lower case as `resolve` writes it.
pub fn without_scheme(text: Str) -> Str {
  text.strip_prefix("https://") else text.trim_prefix("http://")
}

// Browsers ignore spaces and controls around an href, and tabs and line breaks anywhere in it.
fn without_layout(href: Str) -> Text {
  href.trim_chars(ignored_at_ends).replace("\t", "").replace("\n", "").replace("\r", "")
}

fn scheme_of(reference: Str) -> Text? {
  end = reference.skip(0, scheme_bytes)
  if reference.get(end) != ':' or not reference[0].is_letter() { return none }
  reference[..end].lower_ascii()
}

// All of a resolved URL that comes before its path.
fn origin_of(url: Str) -> Str {
  host_start = url.skip(url.find_or_end('/'), "/")
  url[..host_start + url[host_start..].find_or_end('/')]
}

// Browsers forgive the wrong number of slashes before a host.
fn absolute_url(scheme: Str, place: Str, query: Str?) -> Text fails authority.Fault {
  (written, path) = place.trim_start_chars("/").cut('/')
  host = authority.normalized(written, if scheme == "https" { 443 } else { 80 })
  joined("{scheme}://{host}", "/{path else ""}", query)
}

fn relative_url(base: Str, path: Str, query: Str?) -> Text {
  origin = origin_of(base)
  (base_path, base_query) = base[origin.size..].cut('?')
  if path.is_empty() { return joined(origin, base_path, query else base_query) }
  if path.starts_with("/") { return joined(origin, path, query) }

  (folder, _) = base_path.cut_last('/')
  joined(origin, "{folder}/{path}", query)
}

fn joined(origin: Str, path: Str, query: Str?) -> Text {
  var url = origin + rfc3986.remove_dot_segments(path).percent_encode(kept_in_path)
  if query is some(given) { url.add("?{given.percent_encode(kept_in_query)}") }
  url
}
