fn hrefs_in(source: Str) -> Text { parse("https://uni.edu/art/", source).hrefs.join(" ") }

test hrefs_in {
  `<a href="a">A</a> <A HREF=b> <area href='c'>`                   => "a b c"
  `<a href="b"><a href="a"><a href="b">`                           => "b a"
  `<a href="?a=1&amp;b=2&copy=3">`                                 => "?a=1&b=2&copy=3"
  `<a href="a" href="b"><a data-href="c"><link href="d">`          => "a"
  `<!-- <a href="a"> --> &lt;a href="b"&gt;`                       => ""
  `<script>write('<a href="a">')</script><a href="b">`             => "b"
  `<textarea><a href="a"></textarea>`                              => ""
  `<template><template></template><a href=a></template><a href=b>` => "b"
  `</template><a href="a"><a href="b`                              => "a"
  `<svg><template/></svg><a href=a>`                               => "a"
}

fn base_in(source: Str) -> Text? { parse("https://uni.edu/art/", source).base }

test base_in {
  ""                               => "https://uni.edu/art/"
  `<base target="_top"><base href="../law/"><base href="/">` => "https://uni.edu/law/"
  `<base href="http://">`          => "https://uni.edu/art/"
  `<base href="file:///C:/site/">` => none
  `<svg><base href="/"></svg>`     => "https://uni.edu/art/"
}

fn is_section(fragment: Str) -> Bool {
  source = `<h2 id="Fees"><a name="old"><p id="café 1"><p id="a%20b"><input name="query">`
  parse("https://uni.edu/", source + `<p id="5% é"><!-- <p id="gone"> -->`).has_section(fragment)
}

test is_section {
  "Fees"             => true
  "fees"             => false
  "old"              => true
  "caf%C3%A9%201"    => true
  "café 1"           => true
  "a%20b"            => true
  "a b"              => true
  "5%%20%C3%A9"      => true
  "%74op"            => true
  "query"            => false
  "gone"             => false
  ""                 => true
  "Top"              => true
  ":~:text=tuition"  => true
  "Fees:~:text=cost" => true
  "%"                => false
}

test "an empty SVG element changes nothing on the page, whatever it's called" {
  names = "template base script style title textarea iframe noscript plaintext svg foreignObject"
  name = each(names.words().list())
  picture = "<svg>{each("<{name} href='/x/'/>", "<{name} href='/x/'></{name}>")}</svg>"
  parts: List<Text> = ["<a href=a>", "<template>", "<a href=b>", "</template>", "<a href=c id=d>"]
  at = each(0..=parts.size)
  source = parts[..at].join("") + picture + parts[at..].join("")
  expect parse("https://uni.edu/art/", source) == parse("https://uni.edu/art/", parts.join(""))
}
