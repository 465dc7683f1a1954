// Finds the links, the assets and the named sections in a page of HTML.
import html { Tag }
import ./address
import ./nesting { Nesting }
import ./refresh

const kept_in_fragment = ascii_set_where(c => ' ' < c < 0x7f and c is not '"' | '<' | '>' | '`')

// The hrefs are kept as they were written. That's how a report names them, and a resolved link can
// be hundreds of times larger. Every audit of a page shares one Page, so it always has the assets.
pub data Page {
  base: Text?,        // where relative links start from, unless the page's <base> is unusable
  hrefs: List<Text>,  // the links and then the assets, each in the page's order, without repeats
  link_count: Size,   // An address that's both is among the links.
  sections: Set<Text>,
  early: Early,
} where link_count <= hrefs.size

// A browser follows a refresh or loads an asset as soon as it reads it, so those that come before
// the <base> start from the page's own URL. On a page that has none, they needn't be listed.
pub data Early { url: Text, hrefs: Set<Text> }

// What an element's address is for. The address is as it's written.
type Use = link(Str) | refresh(Str) | asset(Str) | base(Str)

// A page's first <base>, and the refreshes and assets that came before it.
data Base { href: Text = "", refreshes: Set<Text> = Set(), assets: Set<Text> = Set() }

pub fn parse(url: Str, source: Str) -> Page {
  var links = Set<Text>(), refreshes = Set<Text>(), assets = Set<Text>(), sections = Set<Text>()
  var first_base: Base? = none
  each_element(source, (tag, is_foreign) => {
    if tag.get("id") is some(id) { sections.add(id) }
    if tag.name == "a" and tag.get("name") is some(name) { sections.add(name) }
    match use_of(tag, is_foreign) else return {
      :link(href) => links.add(href)
      :refresh(href) => {
        links.add(href)
        refreshes.add(href)
      }
      :asset(href) => assets.add(href)
      :base(href) => if first_base is none { first_base = Base { href, refreshes, assets } }
    }
  })

  // An asset that's also a link is only checked as the link.
  var base = first_base else Base {}
  assets.remove_all(links)
  base.assets.remove_all(links)
  link_count = links.size
  Page {
    base: base_of(url, base.href),
    hrefs: links.into_list() + assets.into_list(),
    link_count,
    sections,
    early: Early { url, hrefs: base.assets.union(base.refreshes) },
  }
}

// Where one of the page's links or assets leads.
pub fn Page.resolve(self, href: Text) -> address.Target {
  if @early.hrefs.has(href) {
    address.resolve(@early.url, href)
  } else {
    address.resolve(@base, href)
  }
}

fn use_of(tag: Tag, is_foreign: Bool) -> Use? {
  match tag.name {
    "a" | "area" => :link(try tag.get("href"))
    "meta" if tag.get("http-equiv") is some(header) and header.equals_no_case_ascii("refresh") =>
      :refresh(try refresh.address_in(try tag.get("content")))
    _ if is_foreign => none
    "frame" if tag.get("src") is some(src) and not src.is_blank() => :link(src)
    "img" | "image" | "script" => asset_at(try tag.get("src"))
    "link" if tag.get("rel") is some(rel) and names_stylesheet(rel) => asset_at(try tag.get("href"))
    "base" => :base(try tag.get("href"))
    else => none
  }
}

fn asset_at(href: Str) -> Use? {
  if href.is_blank() { return none }

  // A data: address holds a whole file and is never reported, so only its scheme is worth keeping.
  scheme = href.trim_start().first_bytes(5)
  :asset(if scheme.equals_no_case_ascii("data:") { scheme } else { href })
}

fn names_stylesheet(rel: Str) -> Bool {
  rel.words().any(word => word.equals_no_case_ascii("stylesheet"))
}

// Calls `visit` with each element's start tag, and whether the element is SVG's or MathML's. The
// tokenizer can't tell where those end, so it starts afresh after each, and only ever reads HTML.
fn each_element(source: Str, visit: fn(Tag, Bool)) {
  var nesting = Nesting(), rest = source, tokens = html.tokenizer(source)
  loop {
    if nesting.is_in_foreign() and rest[tokens.position..].starts_with("<![CDATA[") {
      rest = rest[tokens.position..].cut_text("]]>").1 else return
      tokens = html.tokenizer(rest)
      continue
    }

    match tokens.next() else return {
      :start(tag) => {
        // What's in a template isn't part of the page until a script puts it there.
        is_on_page = not nesting.is_in_template()
        is_foreign = nesting.start(tag)
        if is_on_page { visit(tag, is_foreign) }
        if is_foreign {
          rest = rest[tokens.position..]
          tokens = html.tokenizer(rest)
        }
      }
      :end(name) => nesting.end(name)
      :text(_) | :comment(_) => {}
    }
  }
}

fn base_of(url: Str, base_href: Str) -> Text? {
  match address.resolve(url, base_href) {
    :web(base) => base.url
    :malformed => url
    :not_web | :local_file | :unsupported => none
  }
}

// Whether a browser finds a place on the page for this fragment. It looks for the name with its
// odd characters escaped, and then with its escapes decoded.
pub fn Page.has_section(self, fragment: Str) -> Bool {
  // What follows ":~:" tells the browser which text to highlight, and isn't part of the name.
  (name, _) = fragment.cut_text(":~:")
  if name.is_empty() or @sections.has(name.percent_encode(kept_in_fragment)) { return true }
  decoded = name.percent_decode_lenient().utf8_lossy()
  @sections.has(decoded) or decoded.equals_no_case_ascii("top")
}
