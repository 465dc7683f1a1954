// Finds the links, the assets and the named sections in a page of HTML.
import html { Tag }
import ./address
import ./nesting { Nesting }
import ./refresh

const kept_in_fragment = ascii_set_where(c => ' ' < c < 0x7f and c is not '"' | '<' | '>' | '`')

// The hrefs are kept as they were written. That's how a report names them, and a resolved link can
// be hundreds of times larger. Every audit of a page shares one Page, so it always has the assets.
pub data Page {
  base: Text?,        // where relative links start from, unless the page's <base> is unusable
  hrefs: List<Text>,  // the links and then the assets, each in the page's order, without repeats
  link_count: Size,   // An address that's both is among the links.
  sections: Set<Text>,
  early: Early,
} where link_count <= hrefs.size

// A browser follows a refresh or loads an asset as soon as it reads it, so those that come before
// the <base> start from the page's own URL. On a page that has none, assets needn't be listed.
pub data Early { url: Text, hrefs: Set<Text> }

pub fn parse(url: Str, source: Str) -> Page {
  var hrefs = Set<Text>(), sections = Set<Text>(), base_href: Text? = none
  var early = Early { url, hrefs: Set() }, assets = Set<Text>(), assets_before_base = 0
  each_element(source, (tag, is_foreign) => {
    if tag.get("id") is some(id) { sections.add(id) }
    if tag.name == "a" and tag.get("name") is some(name) { sections.add(name) }
    if link_of(tag, is_foreign) is some(href) {
      hrefs.add(href)
      if tag.name == "meta" and base_href is none { early.hrefs.add(href) }
    }

    if not is_foreign and asset_of(tag) is some(href) { assets.add(href) }
    if tag.name == "base" and not is_foreign and base_href is none {
      base_href = tag.get("href")
      if base_href is not none { assets_before_base = assets.size }
    }
  })

  for at in 0..assets_before_base {
    if not hrefs.has(assets.key_at(at)) { early.hrefs.add(assets.key_at(at)) }
  }

  assets.remove_all(hrefs)
  link_count = hrefs.size
  base = base_of(url, base_href else "")
  Page { base, hrefs: hrefs.into_list() + assets.into_list(), link_count, sections, early }
}

// Where one of the page's links or assets leads.
pub fn Page.resolve(self, href: Text) -> address.Target {
  if @early.hrefs.has(href) {
    address.resolve(@early.url, href)
  } else {
    address.resolve(@base, href)
  }
}

// The address that an element takes a visitor to, as it's written.
fn link_of(tag: Tag, is_foreign: Bool) -> Str? {
  match tag.name {
    "a" | "area" => tag.get("href")
    "frame" if not is_foreign and tag.get("src") is some(src) and not src.is_blank() => src
    "meta" if tag.get("http-equiv") is some(header) and header.equals_no_case_ascii("refresh") =>
      refresh.address_in(try tag.get("content"))
    else => none
  }
}

// The address of the picture, script or stylesheet that an HTML element loads, as it's written.
fn asset_of(tag: Tag) -> Str? {
  href = try match tag.name {
    "img" | "image" | "script" => tag.get("src")
    "link" if tag.get("rel") is some(rel) and names_stylesheet(rel) => tag.get("href")
    else => none
  }

  if href.is_blank() { return none }

  // A data: address holds a whole file and is never reported, so only its scheme is worth keeping.
  scheme = href.trim_start().first_bytes(5)
  if scheme.equals_no_case_ascii("data:") { scheme } else { href }
}

fn names_stylesheet(rel: Str) -> Bool {
  rel.words().any(word => word.equals_no_case_ascii("stylesheet"))
}

// Calls `visit` with each element's start tag, and whether the element is SVG's or MathML's. The
// tokenizer can't tell where those end, so it starts afresh after each, and only ever reads HTML.
fn each_element(source: Str, visit: fn(Tag, Bool)) {
  var nesting = Nesting(), rest = source, tokens = html.tokenizer(source)
  loop {
    if nesting.is_in_foreign() and rest[tokens.position..].starts_with("<![CDATA[") {
      rest = rest[tokens.position..].cut_text("]]>").1 else return
      tokens = html.tokenizer(rest)
      continue
    }

    match tokens.next() else return {
      :start(tag) => {
        // What's in a template isn't part of the page until a script puts it there.
        is_on_page = not nesting.is_in_template()
        is_foreign = nesting.start(tag)
        if is_on_page { visit(tag, is_foreign) }
        if is_foreign {
          rest = rest[tokens.position..]
          tokens = html.tokenizer(rest)
        }
      }
      :end(name) => nesting.end(name)
      :text(_) | :comment(_) => {}
    }
  }
}

fn base_of(url: Str, base_href: Str) -> Text? {
  match address.resolve(url, base_href) {
    :web(base) => base.url
    :malformed => url
    :not_web | :local_file | :unsupported => none
  }
}

// Whether a browser finds a place on the page for this fragment. It looks for the name with its
// odd characters escaped, and then with its escapes decoded.
pub fn Page.has_section(self, fragment: Str) -> Bool {
  // What follows ":~:" tells the browser which text to highlight, and isn't part of the name.
  (name, _) = fragment.cut_text(":~:")
  if name.is_empty() or @sections.has(name.percent_encode(kept_in_fragment)) { return true }
  decoded = name.percent_decode_lenient().utf8_lossy()
  @sections.has(decoded) or decoded.equals_no_case_ascii("top")
}
