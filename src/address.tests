fn from_staff_page(href: Str) -> Text {
  match resolve("https://uni.edu/art/staff/list.html?page=2", href) {
    :web(Address { url, section: some(section) }) => "{url} at {section}"
    :web(address) => address.url
    :not_web => "not web"
    :local_file => "local file"
    :malformed => "malformed"
    :unsupported => "unsupported"
  }
}

test from_staff_page {
  "ann.html"                     => "https://uni.edu/art/staff/ann.html"
  "./"                           => "https://uni.edu/art/staff/"
  "../news/"                     => "https://uni.edu/art/news/"
  "../../../../x"                => "https://uni.edu/x"
  "/law/?a=1&b=2"                => "https://uni.edu/law/?a=1&b=2"
  "?page=3"                      => "https://uni.edu/art/staff/list.html?page=3"
  ""                             => "https://uni.edu/art/staff/list.html?page=2"
  "#Ann Lee"                     => "https://uni.edu/art/staff/list.html?page=2 at Ann Lee"
  "/a#b#c"                       => "https://uni.edu/a at b#c"
  "//lib.uni.edu"                => "https://lib.uni.edu/"
  "HTTP://Uni.EDU:80/A/./b/../C" => "http://uni.edu/A/C"
  "https://ann:pw@uni.edu:443"   => "https://uni.edu/"
  "https://uni.edu:80/"          => "https://uni.edu:80/"
  "http://[::1]:8080/"           => "http://[::1]:8080/"
  " \n/a\tb\r\n "                => "https://uni.edu/ab"
  "My Café.pdf"                  => "https://uni.edu/art/staff/My%20Caf%C3%A9.pdf"
  "/%7eann"                      => "https://uni.edu/%7eann"
  "/go?to=//é"                   => "https://uni.edu/go?to=//%C3%A9"
  `..\news\a.html`               => "https://uni.edu/art/news/a.html"
  "http:/old.edu/a"              => "http://old.edu/a"
  "///old.edu/a"                 => "https://old.edu/a"
  "https:ann.html"               => "https://uni.edu/art/staff/ann.html"
  "https:ftp://a"                => "https://uni.edu/art/staff/ftp://a"
  "2027:plan.html"               => "https://uni.edu/art/staff/2027:plan.html"
  "www.uni.edu"                  => "https://uni.edu/art/staff/www.uni.edu"
  "mailto:Ann Lee <ann@uni.edu>" => "not web"
  " JavaScript:void(0)"          => "not web"
  "http://"                      => "malformed"
  "http://uni edu/"              => "malformed"
  "http://uni.edu:99999/"        => "malformed"
  "https://münchen.de/"          => "unsupported"
}

test from_staff_page {
  "TEL:+1 555 0100"          => "not web"
  "sms:5550100"              => "not web"
  "data:,hello"              => "not web"
  "File:cv.pdf"              => "local file"
  "file://server/cv.pdf#top" => "local file"
  `C:\cv.pdf`                => "local file"
  " d:/cv.pdf"               => "local file"
  "htp://uni.edu/"           => "unsupported"
  "files://uni.edu/"         => "unsupported"
  "www.uni.edu:80/"          => "unsupported"
}

// A strict parser refuses these, or asks for a different URL than a browser does.
test from_staff_page {
  "/50%-off"                    => "https://uni.edu/50%-off"
  "\u{2}../a\u{c}b\u{7f}\u{1f}" => "https://uni.edu/art/a%0Cb%7F"
  `/a b|{c}?it's|{d}\`          => `https://uni.edu/a%20b|%7Bc%7D?it%27s|{d}\`
  "//ann lee@é@uni.edu:000443"  => "https://uni.edu/"
  "//%55ni%2eedu"               => "https://uni.edu/"
  "//www.uni.edu,"              => "https://www.uni.edu,/"
  "//uni..edu"                  => "https://uni..edu/"
  "//127.1"                     => "https://127.0.0.1/"
  "//0x7F.010.0.1."             => "https://127.8.0.1/"
  "//[0:0::00A]"                => "https://[::a]/"
  "//[::ffff:1.2.3.4]"          => "https://[::ffff:102:304]/"
  "//m%C3%BCnchen.de"           => "unsupported"
}

test "a host that no browser accepts is malformed" {
  host = each("1.2.3.256", "1.2.3.4.5", "web.1", "08", "[1.2.3.4]", "[::1", "a%2fb", "ann@", "a:b")
  expect from_staff_page("//{host}") == "malformed"
}

test "a link to the page itself keeps even an empty query" {
  expect resolve("https://uni.edu/a?", "") == :web(Address { url: "https://uni.edu/a?" })
}

test "an address that's too long is unsupported, and not malformed" {
  expect from_staff_page("a".repeat(max_href_size - 1)) == "unsupported"
  expect from_staff_page("#" + "a".repeat(max_href_size)) == "unsupported"
  expect from_staff_page("data:" + "a".repeat(max_href_size)) == "not web"
}

test "only an absolute address resolves without a base" {
  expect resolve(none, "http://uni.edu") == :web(Address { url: "http://uni.edu/" })
  expect resolve(none, each("/art/", "//uni.edu/", "", "https:ann.html")) == :unsupported
}

test host_of {
  "https://uni.edu/a"     => "uni.edu"
  "http://uni.edu.:8080/" => "uni.edu"
  "http://[::1]/a:b"      => "[::1]"
  "http://[::1]:81/"      => "[::1]"
}

table Piece | text: Str {
  scheme    | "http:"
  secure    | "https:"
  slash     | "/"
  slashes   | "//"
  backslash | `\`
  dot       | "."
  name      | "Uni"
  accent    | "é"
  colon     | ":"
  number    | "80"
  query     | "?"
  hash      | "#"
  at        | "@"
  percent   | "%"
  space     | " "
}

test "a resolved URL has a host, and resolves to itself" (pieces: List<Piece>) {
  :web(address) =
    resolve("https://uni.edu/a/b", pieces.map(piece => piece.text).join("")) else return
  expect not host_of(address.url).is_empty()
  expect resolve(none, address.url) == :web(Address { url: address.url })
}
