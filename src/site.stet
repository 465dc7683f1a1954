// Which pages belong to a department, and so have their own links checked. Departments often share
// a host, so a site is a folder and everything below it, over either http or https.
import ./address { without_scheme }

const page_extensions: List<Text> = [
  "htm", "html", "shtml", "xhtml", "php", "asp", "aspx", "jsp", "cfm", "cgi",
]

const unreserved =
  ascii_set_where(c => c is 'a'..='z' | 'A'..='Z' | '0'..='9' | '-' | '.' | '_' | '~')

// Each folder is a host and a path that ends in a slash.
pub type Site { folders: List<Text> }

pub fn Site.new(url: Str) -> Site { Site { folders: [folder_of(url)] } }

pub fn Site.add_folder_of(edit self, url: Str) { @folders.push_unique(folder_of(url)) }

// The folder that the page at `url` heads. That's /art/ for /art, /art/ and /art/index.html.
fn folder_of(url: Str) -> Text {
  place = host_and_path(url)
  (parent, name) = place.cut_last('/')
  (_, extension) = (name else "").cut_last('.')
  is_in_parent = name == "" or page_extensions.has((extension else "").lower_ascii())
  "{if is_in_parent { parent } else { place }}/"
}

pub fn Site.has(self, url: Str) -> Bool {
  place = "{host_and_path(url)}/"
  @folders.any(folder => place.starts_with(folder))
}

fn host_and_path(url: Str) -> Text {
  (before_query, _) = url.cut('?')
  with_usual_escapes(without_scheme(before_query))
}

// Gives a path one spelling. Only unreserved characters are unescaped, so %2F is still no slash.
fn with_usual_escapes(path: Str) -> Text {
  (start, rest) = path.cut('%')
  var usual = copy start
  for piece in (rest else return usual).split('%') {
    hex = piece.first_bytes(2)
    if hex.size == 2 and hex.parse_digits(16) is some(code) {
      usual.add(if unreserved.has(u8(code)) { "{Char(u8(code))}" } else { "%{hex.upper_ascii()}" })
      usual.add(piece[2..])
    } else {
      usual.add("%{piece}")
    }
  }

  usual
}
