fn hrefs_in(source: Str) -> Text {
  page = parse("https://uni.edu/art/", source)
  page.hrefs[..page.link_count].join(" ")
}

test hrefs_in {
  `<a href="a">A</a> <A HREF=b> <area href='c'>`                     => "a b c"
  `<a href="b"><a href="a"><a href="b">`                             => "b a"
  `<a href="?a=1&amp;b=2&copy=3">`                                   => "?a=1&b=2&copy=3"
  `<a href="a" href="b"><a data-href="c"><link href="d">`            => "a"
  `<!-- <a href="a"> --> &lt;a href="b"&gt;`                         => ""
  `<script>write('<a href="a">')</script><a href="b">`               => "b"
  `<textarea><a href="a"></textarea>`                                => ""
  `<template><template></template><a href=a></template><a href=b>`   => "b"
  `</template><a href="a"><a href="b`                                => "a"
  `<svg><desc><style><a href=a></style></desc><mi><style><a href=b>` => "b"
  `<math><mi><style><a href=a></style></mi><desc><style><a href=b>`  => "b"
  `<svg><![CDATA[><a href=a>]]><a href=b><![CDATA[><a href=c>`       => "b"
  `<svg><template/></svg><a href=a>`                                 => "a"
}

test hrefs_in {
  `<frameset><frame src=a><FRAME SRC="b"><frame><frame src=""><frame href=c>` => "a b"
  `<iframe src=a></iframe><img src=b><svg><frame src=c /><a xlink:href=d>`    => ""
  `<meta content="0;url=a?b&amp;c" HTTP-EQUIV=REFRESH><a href="a?b&c">`       => "a?b&c"
  `<meta name=refresh content="0;a"><meta http-equiv=expires content="0;b">`  => ""
  `<meta http-equiv=refresh><meta http-equiv=refresh content=30>`             => ""
  `<template><meta http-equiv=refresh content="0;a"><frame src=b></template>` => ""
}

fn assets_in(source: Str) -> Text {
  page = parse("https://uni.edu/art/", source)
  page.hrefs[page.link_count..].join(" ")
}

test assets_in {
  `<img src=a><SCRIPT SRC="b"></script><link href=c rel=stylesheet>`            => "a b c"
  `<img src=b><img src=a><script src=b></script><img src="?c&amp;d">`           => "b a ?c&d"
  `<img src=a><a href=a><a href=b><img src=b><img src=c>`                       => "c"
  `<LINK REL="Alternate StyleSheet" HREF=a><link rel="stylesheet&#9;x" href=b>` => "a b"
  `<link rel=stylesheets href=a><link rel="x,stylesheet" href=b><link href=c>`  => ""
  `<link rel=icon href=a><link rel=preload as=style href=b>`                    => ""
  `<img href=a><link rel=stylesheet src=b><script href=c></script>`             => ""
  `<img><img src><img src=" "><link rel=stylesheet href="&#10;">`               => ""
  `<img srcset="a 2x"><video src=b poster=c><source src=d><iframe src=e>`       => ""
  `<style>@import "a";</style><p style="background: url(b)">`                   => ""
  `<template><img src=a><script src=b></script></template><img src=c>`          => "c"
  `<!-- <img src=a> --><script src=b>write("<img src=c>")</script>`             => "b"
  `<noscript><img src=a></noscript><picture><img src=b></picture>`              => "a b"
  `<svg><script src=a /><link rel=stylesheet href=b /><img src=c>`              => "c"
  `<svg><foreignObject><script src=a></script>`                                 => "a"
  `<img src="data:,x"><img src=" data:,y"><img src=data.png><img src=dataé>`    => "data: data.png dataé"
}

test "assets change nothing about a page's links, whatever addresses they share" {
  links: List<Text> = [
    "<meta http-equiv=refresh content='0;a'>",
    "<a href=b>",
    "<base href=/law/>",
    "<a href=c>",
  ]
  href = each("a", "b", "c", "d")
  asset =
    each("<img src={href}>", "<script src={href}></script>", "<link rel=stylesheet href={href}>")
  at = each(0..=links.size)
  page = parse("https://uni.edu/art/", links[..at].join("") + asset + links[at..].join(""))
  plain = parse("https://uni.edu/art/", links.join(""))
  is_early = href == "d" and at <= 2
  var expected = Page { ..plain, hrefs: plain.hrefs + if href == "d" { ["d"] } else { [] } }
  if is_early { expected.early.hrefs.add("d") }
  expect page == expected
  expect page.resolve("d") is :web(to)
    and to.url == if is_early { "https://uni.edu/art/d" } else { "https://uni.edu/law/d" }
}

fn base_in(source: Str) -> Text? { parse("https://uni.edu/art/", source).base }

test base_in {
  ""                               => "https://uni.edu/art/"
  `<base target="_top"><base href="../law/"><base href="/">` => "https://uni.edu/law/"
  `<base href="http://">`          => "https://uni.edu/art/"
  `<base href="file:///C:/site/">` => none
  `<svg><base href="/"></svg>`     => "https://uni.edu/art/"
}

test "a refresh only starts from a base that comes before it" {
  meta = "<meta http-equiv=refresh content='0;{each("a", "url=a")}'>"
  page =
    parse("https://uni.edu/art/", "{meta}<frame src=b><base href=/law/>{meta.replace("a'", "c'")}")
  urls =
    page.hrefs.filter_map(href => if page.resolve(href) is :web(to) { copy to.url } else { none })
  expect urls == ["https://uni.edu/art/a", "https://uni.edu/law/b", "https://uni.edu/law/c"]
}

fn is_section(fragment: Str) -> Bool {
  source = `<h2 id="Fees"><a name="old"><p id="café 1"><p id="a%20b"><input name="query">`
  parse("https://uni.edu/", source + `<p id="5% é"><!-- <p id="gone"> -->`).has_section(fragment)
}

test is_section {
  "Fees"             => true
  "fees"             => false
  "old"              => true
  "caf%C3%A9%201"    => true
  "café 1"           => true
  "a%20b"            => true
  "a b"              => true
  "5%%20%C3%A9"      => true
  "%74op"            => true
  "query"            => false
  "gone"             => false
  ""                 => true
  "Top"              => true
  ":~:text=tuition"  => true
  "Fees:~:text=cost" => true
  "%"                => false
}

test "an empty SVG element changes nothing on the page, whatever it's called" {
  names = "template base script style title textarea iframe noscript plaintext svg foreignObject"
  name = each(names.words().list())
  picture = "<svg>{each("<{name} href='/x/'/>", "<{name} href='/x/'></{name}>")}</svg>"
  parts: List<Text> = ["<a href=a>", "<template>", "<a href=b>", "</template>", "<a href=c id=d>"]
  at = each(0..=parts.size)
  source = parts[..at].join("") + picture + parts[at..].join("")
  expect parse("https://uni.edu/art/", source) == parse("https://uni.edu/art/", parts.join(""))
}

// What's before and after a picture, where a browser ends the picture with what's after it.
const surroundings: List<(Text, Text)> = [
  ("<div>", "</div>"),
  ("<span>", "</span>"),
  ("<my-icon>", "</MY-ICON>"),
  ("<a href=z>", "</a>"),
  ("<button><i>", "</button>"),
  ("<b><div>", "</b>"),
  ("<h1>", "</h2>"),
  ("<ul><li>", "</li>"),
  ("<ul><li>x<li>", "</ul>"),
  ("<div><div></div><p>x<br>", "</div>"),
  ("<table><tr><td>", "</td>"),
  ("<table><tr><td><div>", "</table>"),
  ("<template><table><tr><td>", "</template>"),
  ("<svg><foreignObject><div>", "</div></foreignObject><title/></svg>"),
]

test "a picture that's left open ends with the element around it, as if it had been closed" {
  (before, after) = each(surroundings)
  root = each("svg", "math")
  (opened, closed) =
    each(("", ""), ("<g><path d=M0>", "</path></g>"), ("<template>", "</template>"))
  rest = each(
    ["script", "style", "title", "textarea"].map(name => "<{name}><a href=no></{name}>")
      + ["<base href=/law/>", "<![CDATA[><a href=b>]]>", "<template/><a href=no></template>"]
  )

  // The picture's own template would take this end tag.
  if opened == "<template>" and after == "</template>" { return }
  start = "{before}<{root}>{opened}"
  end = "{after}{rest}<a href=a id=c>"
  page = parse("https://uni.edu/art/", start + end)
  expect page == parse("https://uni.edu/art/", "{start}{closed}</{root}>{end}")
  expect page.hrefs.has("a") and not page.hrefs.has("no")
}

// Outside a picture, this title would take in the rest of the page.
test "a picture goes on past an end tag that a browser doesn't end it with" {
  start = each(
    "<svg></div>",
    "<div></div><svg></div>",
    "<img><svg></img>",
    "<body><form><svg></form></body>",
    "<a><svg><a></a>",
    "<svg><svg></svg>",
    "<span><div><svg></span>",
    "<li><ul><svg></li>",
    "<div><table><tr><td><svg></div>",
    "<div><svg><foreignObject><div></div></div></foreignObject>",
    "<div><svg><![CDATA[></div>]]>",
  )
  expect hrefs_in("{start}<title/></svg><a href=a>") == "a"
}

type Role = link | refresh | asset | base | nothing

// Each has its address in place of the @.
table Piece     | role: Role | html: Str {
  anchor        | :link      | "<a href=@>"
  frame         | :link      | "<frame src=@>"
  meta_refresh  | :refresh   | "<meta http-equiv=refresh content='0;@'>"
  img           | :asset     | "<img src=@>"
  image         | :asset     | "<IMAGE src=@>"
  image_in_html | :asset     | "<svg><foreignObject><image src=@></foreignObject></svg>"
  svg_image     | :nothing   | "<svg><image src=@ /></svg>"
  math_image    | :nothing   | "<math><image src=@ /></math>"
  script        | :asset     | "<script src=@></script>"
  stylesheet    | :asset     | "<link rel=stylesheet href=@>"
  base          | :base      | "<base href=/@/>"
  bare_base     | :nothing   | "<base target=@>"
  svg_base      | :nothing   | "<svg><base href=/@/ /></svg>"
  unused_base   | :nothing   | "<template><base href=/@/></template>"
}

type Name = a | b | c

test "each address is found once, and starts from where a browser starts it" (
  pieces: List<(Piece, Name)>,
) {
  // A browser loads an asset, or follows a refresh, as soon as it has read it.
  var base: Text? = none, links = Map<Text, Text?>(), assets = Map<Text, Text>()
  for (piece, written) in pieces {
    name = written.name
    match piece.role {
      :link => _ = links.get_or_insert(name, none)
      :refresh => if base is none {
        links[name] = "art"
      } else {
        _ = links.get_or_insert(name, none)
      }
      :asset => _ = assets.get_or_insert(name, base else "art")
      :base => if base is none { base = name }
      :nothing => {}
    }
  }

  expected = links.map((name, folder) => "{folder else base else "art"}/{name}")
    + assets.filter((name, _) => not links.has(name)).map((name, folder) => "{folder}/{name}")
  source = pieces.map(((piece, written)) => piece.html.replace("@", written.name)).join("")
  page = parse("https://uni.edu/art/", source)
  expect page.link_count == links.size
  expect page.hrefs.map(href => page.resolve(href))
    == expected.map(path => address.resolve(none, "https://uni.edu/{path}"))
}
