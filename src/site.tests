fn is_on_site(home: Str, url: Str) -> Bool { Site(home).has(url) }

test is_on_site {
  "https://uni.edu/art/", "https://uni.edu/art/staff/ann.html"       => true
  "https://uni.edu/art/", "https://uni.edu/art?page=2"               => true
  "https://uni.edu/art/", "http://uni.edu/art/news"                  => true
  "https://uni.edu/art/", "https://uni.edu/arts/"                    => false
  "https://uni.edu/art/", "https://uni.edu/?from=/art/"              => false
  "https://uni.edu/art/", "https://uni.edu:8443/art/"                => false
  "https://uni.edu/art", "https://uni.edu/art/news"                  => true
  "https://uni.edu/art", "https://uni.edu/law"                       => false
  "https://uni.edu/art/Index.HTML?a=b/c", "https://uni.edu/art/news" => true
  "https://uni.edu/~a.lee", "https://uni.edu/law"                    => false
  "https://art.edu/", "https://art.edu/news"                         => true
  "https://art.edu/", "https://art.edu.example.com/"                 => false
}

// A character of a path, and whether it means the same escaped or not.
table Sign  | plain: Str | is_unreserved: Bool {
  lower     | "k"        | true
  upper     | "K"        | true
  digit     | "7"        | true
  hyphen    | "-"        | true
  dot       | "."        | true
  low_line  | "_"        | true
  tilde     | "~"        | true
  slash     | "/"        | false
  plus      | "+"        | false
  semicolon | ";"        | false
}

type Spelling = plain | upper_escape | lower_escape

fn spelled(text: Str, spelling: Spelling) -> Text {
  if spelling is :plain { return text }
  escapes = text.bytes.map(byte => "%{Int(byte).hex(2)}").join("")
  if spelling is :upper_escape { escapes.upper_ascii() } else { escapes.lower_ascii() }
}

test "two spellings are one folder just if they mean the same characters" {
  (a, b) = (each(Sign.all), each(Sign.all))
  (in_home, in_page) = (each(Spelling.all), each(Spelling.all))
  home = "https://uni.edu/x{spelled(a.plain, in_home)}y/"
  page = "https://uni.edu/x{spelled(b.plain, in_page)}y/staff"
  is_same = a == b and (a.is_unreserved or (in_home is :plain) == (in_page is :plain))
  expect is_on_site(home, page) == is_same

  // So it is for where a home redirects to.
  var moved = Site("https://art.edu/")
  moved.add_folder_of(home)
  expect moved.has(page) == is_same
}

test "a home heads the same folder however its name is spelled" {
  name = spelled(each("index.html", "Home.PHP"), each(Spelling.all))
  expect is_on_site("https://uni.edu/art/{name}", "https://uni.edu/art/staff")
}

test is_on_site {
  "https://uni.edu/%257E/", "https://uni.edu/%7E/a"   => false
  "https://uni.edu/%257e/", "https://uni.edu/%257E/a" => false
  "https://uni.edu/5%/", "https://uni.edu/%35%/a%"    => true
  "https://uni.edu/%zz/", "https://uni.edu/%ZZ/a"     => false
  "https://uni.edu/%a/", "https://uni.edu/%A/a%4"     => false
  "https://uni.edu/a%3Fb/", "https://uni.edu/a%3fb/c" => true
  "https://uni.edu/art/", "https://uni.edu/art%3Fb"   => false
}
