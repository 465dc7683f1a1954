// Which elements are open at a point in a page, so far as that decides whether a tag is HTML's or
// is foreign, as SVG's and MathML's are. It follows the HTML Standard's rules for end tags, but
// adds and closes no element whose tags were left out.
import html { Tag }

type Language = html | svg | math

// A few foreign elements hold HTML, such as SVG's <foreignObject>.
data Element { name: Text, language: Language, holds_html: Bool }

// The lists of depths keep an end tag's cost the same however many elements are open.
pub type Nesting {
  open: List<Element> = [],
  depths: Map<Text, List<Size>> = Map(),       // of the open elements with each name
  walls: List<List<Size>> = [[], [], [], []],  // of those that stop an end tag of each reach
}

pub fn Nesting.new() -> Nesting { Nesting {} }

pub fn Nesting.is_inside(self, name: Str) -> Bool { @depth_of(name) is not none }

// Whether the innermost open element is foreign.
pub fn Nesting.is_in_foreign(self) -> Bool { @open.last()?.language is some(:svg | :math) }

// Takes in a start tag, and returns whether its element is foreign.
pub fn Nesting.start(edit self, tag: Tag) -> Bool {
  if html.is_breakout_tag(tag) { @leave_foreign_content() }

  language: Language = match tag.name {
    _ if @open.last() is some(parent) and not parent.holds_html => parent.language
    "svg" => :svg
    "math" => :math
    else => :html
  }

  if stays_open(tag, language) {
    @push(Element { name: family_of(tag.name), language, holds_html: holds_html(tag, language) })
  }

  language is not :html
}

pub fn Nesting.end(edit self, name: Str) {
  if name is "p" | "br" { @leave_foreign_content() }

  depth = @depth_of(name) else return
  if @open[depth].language is not :html or name == "template" { return @close_from(depth) }
  if @walls[reach_of(name)].last() is some(wall) and wall > depth { return }

  // A block outlives the <b> or <a> around it, but what's open in the block doesn't.
  if is_formatting(name) and @walls[0].last() is some(block) and block > depth {
    return @close_from(block + 1)
  }

  @close_from(depth)
}

fn Nesting.depth_of(self, name: Str) -> Size? { (try @depths.get(family_of(name))).last() }

fn Nesting.leave_foreign_content(edit self) {
  while @open.last()?.holds_html == false { @close_from(@open.size - 1) }
}

fn Nesting.push(edit self, take element: Element) {
  strength = match element.language {
    :html => strength_of(element.name)
    :svg | :math => if element.holds_html { strength_of("object") } else { 0 }
  }

  for reach in 0..strength { @walls[reach].push(@open.size) }
  @depths.get_or_insert(element.name, []).push(@open.size)
  @open.push(element)
}

fn Nesting.close_from(edit self, depth: Size) {
  for element in @open[depth..] { _ = @depths[element.name].pop() }
  @open.truncate(depth)
  for edit wall in @walls {
    while wall.last() is some(last) and last >= depth { _ = wall.pop() }
  }
}

// A closing slash ends a foreign element, and means nothing in HTML. The four elements that are
// named here don't count, since their end tags close nothing that's inside them.
fn stays_open(tag: Tag, language: Language) -> Bool {
  if language is not :html { return not tag.is_self_closing }
  not html.is_void(tag.name) and tag.name is not "html" | "head" | "body" | "form"
}

fn holds_html(tag: Tag, language: Language) -> Bool {
  match language {
    :html => true
    :svg => tag.name is "foreignobject" | "desc" | "title"
    :math if tag.name == "annotation-xml" =>
      (tag.get("encoding") else "").lower_ascii() is "text/html" | "application/xhtml+xml"
    :math => tag.name is "mi" | "mo" | "mn" | "ms" | "mtext"
  }
}

// Any heading's end tag ends any other.
fn family_of(name: Str) -> Str {
  if name is "h2" | "h3" | "h4" | "h5" | "h6" { "h1" } else { name }
}

// A browser ignores an end tag if it would close an element that's stronger than the tag's reach.
fn strength_of(name: Str) -> Size {
  match family_of(name) {
    "table" | "template" => 4
    "td" | "th" | "caption" | "object" | "applet" | "marquee" => 3
    "ul" | "ol" => 2
    "address" | "article" | "aside" | "blockquote" | "button" | "center" | "dd" | "details"
      | "dialog" | "dir" | "div" | "dl" | "dt" | "fieldset" | "figcaption" | "figure" | "footer"
      | "h1" | "header" | "hgroup" | "li" | "listing" | "main" | "menu" | "nav" | "p" | "pre"
      | "search" | "section" | "summary" => 1
    else => 0
  }
}

fn reach_of(name: Str) -> Size {
  match name {
    "table" | "tbody" | "thead" | "tfoot" | "tr" | "td" | "th" | "caption" => 3
    "li" => 1
    else => if strength_of(name) > 0 or is_formatting(name) { 2 } else { 0 }
  }
}

fn is_formatting(name: Str) -> Bool {
  name is "a" | "b" | "big" | "code" | "em" | "font" | "i" | "nobr" | "s" | "small" | "strike"
    | "strong" | "tt" | "u"
}
