// A part's `match`, which picks out URLs. In it, `*` stands for any run of characters, and every
// other character for itself.
import ./address { without_scheme }

const max_size = 500

// A URL that's requested has no other bytes.
const allowed = ascii_set_where(c => ' ' < c < 0x7f and c != '#')

pub fn is_valid(pattern: Str) -> Bool {
  place = without_scheme(pattern)
  1 <= place.size <= max_size
    and not place.starts_with("/")
    and place.bytes.all(c => allowed.has(c))
}

// Whether the pattern fits the whole URL. It takes time in proportion to the sum of their sizes.
pub fn matches(pattern: Str, url: Str) -> Bool {
  place = without_scheme(url)
  (start, after_start) = without_scheme(pattern).cut('*')
  starred = after_start else return place == start
  (middle, end) = match starred.cut_last('*') {
    (before, some(after)) => (before, after)
    (only, none) => ("", only)
  }

  after_prefix = place.strip_prefix(start) else return false
  var rest = after_prefix.strip_suffix(end) else return false

  // A piece's first place leaves the most room for the others, so no later one has to be tried.
  for piece in middle.split('*') { rest = rest.cut_text(piece).1 else return false }

  true
}
