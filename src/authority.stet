// Reads the part of an address between "//" and the path, as the WHATWG URL Standard has browsers
// do.
import addr { Addr }

const forbidden_in_name = ascii_set_where(c => c <= ' ' or c == 0x7f or `#%/:<>?@[\]^|`.has(c))

pub type Fault =
  | malformed
  | not_ascii  // A browser would convert the name, which takes tables that aren't here.

// Returns the host and port in their usual spelling, without any user or default port.
pub fn normalized(written: Str, default_port: Int) -> Text fails Fault {
  (before_user_end, after_user) = written.cut_last('@')
  place = after_user else before_user_end
  host_end = if place.starts_with("[") { place.find_or_end(']') } else { 0 }
  (rest_of_host, digits) = place[host_end..].cut(':')

  var port = default_port
  if digits is some(given) and not given.is_empty() {
    port = given.bytes.parse_digits_max(10, 65_535) else fail :malformed
  }

  host = normalized_host(place[..host_end + rest_of_host.size])
  if port == default_port { host } else { "{host}:{port}" }
}

fn normalized_host(written: Str) -> Text fails Fault {
  if written.strip_prefix("[") is some(opened) {
    return "[{ipv6(opened.strip_suffix("]") else fail :malformed) else fail :malformed}]"
  }

  decoded = written.percent_decode_lenient()
  if not decoded.is_ascii() { fail :not_ascii }
  if decoded.is_empty() or decoded.find_in(forbidden_in_name) is not none { fail :malformed }

  name = decoded.utf8_lossy().lower_ascii()
  labels = name.trim_suffix(".")
  if not ends_in_number(labels) { return name }
  "{Addr.v4(ipv4(labels) else fail :malformed)}"
}

// Browsers write every group in hex, even in an address that holds an IPv4 one.
fn ipv6(written: Str) -> Text? {
  ip = try addr.parse(written)
  if ip is :v4(_) { return none }
  :v4(inner) = ip.unmapped() else return "{ip}"
  "::ffff:{(inner >> 16).hex(1)}:{(inner & 0xffff).hex(1)}"
}

// Such a host has to be an IPv4 address.
fn ends_in_number(labels: Str) -> Bool {
  (only, after_dot) = labels.cut_last('.')
  last = after_dot else only
  if last.strip_prefix("0x") is some(hex) { return hex.bytes.all(c => c.to_digit(16) is not none) }
  not last.is_empty() and last.bytes.all(c => c.is_digit())
}

// The last number fills the bytes that are left, so 127.1 is 127.0.0.1.
fn ipv4(labels: Str) -> u32? {
  parts = labels.split('.').list()
  if parts.size > 4 { return none }

  var ip = 0
  for at, part in parts {
    bits_left = 32 - 8 * at
    width = if at == parts.size - 1 { bits_left } else { 8 }
    number = try ipv4_number(part)
    if number >= 1 << width { return none }
    ip += number << (bits_left - width)
  }

  u32(ip)
}

fn ipv4_number(part: Str) -> Int? {
  if part == "0x" { return 0 }
  if part.strip_prefix("0x") is some(hex) { return hex.bytes.parse_digits(16) }
  part.bytes.parse_digits(if part.starts_with("0") { 8 } else { 10 })
}
