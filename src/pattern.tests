test matches {
  "uni.edu/art/cal?*", "https://uni.edu/art/cal?d=1"  => true
  "uni.edu/art/cal?*", "http://uni.edu/art/cal?"      => true
  "uni.edu/art/cal?*", "https://uni.edu/art/calm"     => false
  "uni.edu/art/cal?*", "https://www.uni.edu/art/cal?" => false
  "uni.edu/art/cal", "https://uni.edu/art/cal?d=1"    => false
  "http://uni.edu/art/", "https://uni.edu/art/"       => true
  "https://uni.edu/art/", "http://uni.edu/art/"       => true
  "https://http://uni.edu/", "http://uni.edu/"        => false
  "*://uni.edu/*", "https://uni.edu/art/"             => false
  "*=https://a.org/", "http://b.org/?=https://a.org/" => true
  "uni.edu/Art/*", "https://uni.edu/art/"             => false
  "uni.edu/[a].%41", "https://uni.edu/[a].%41"        => true
  `uni.edu/?\*`, `https://uni.edu/?\a`                => true
  "*d=9", "https://uni.edu/cal?d=9"                   => true
  "*d=9", "https://uni.edu/cal?d=90"                  => false
  "uni.edu/*/", "https://uni.edu/"                    => false
  "*", "https://uni.edu/"                             => true
}

test is_valid {
  "*"                   => true
  "https://uni.edu/!~?" => true
  "http://"             => false
  "https:///art"        => false
  "//uni.edu/*"         => false
  "uni.edu/a b"         => false
  "uni.edu/\t"          => false
  "uni.edu/\u{7f}"      => false
}

test "a pattern may have 500 bytes beside its scheme" {
  scheme = each("", "http://", "https://")
  expect is_valid(scheme + "a".repeat(500)) and not is_valid(scheme + "a".repeat(501))
}

// Tries every run that each star could stand for.
fn fits_plainly(pattern: [u8], text: [u8]) -> Bool {
  first = pattern.first() else return text.is_empty()
  if first != '*' {
    return text.first() == first and fits_plainly(pattern[1..], text[1..])
  }

  fits_plainly(pattern[1..], text) or (not text.is_empty() and fits_plainly(pattern, text[1..]))
}

fn words_of(letters: [Str], max_size: Int) -> List<Text> {
  if max_size == 0 { return [""] }
  words_of(letters, max_size - 1).flat_map(word => letters.map(letter => word + letter)) + [""]
}

test "every short pattern fits just what a plain search says that it does" {
  places = words_of(["a", "b"], 6)
  for pattern in words_of(["a", "b", "*"], 6) {
    for place in places {
      expect matches(pattern, "https://{place}") == fits_plainly(pattern, place)
    }
  }
}
