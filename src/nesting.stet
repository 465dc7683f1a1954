// Which elements are open at a point in a page, so far as that decides whether a tag is HTML's or
// is foreign, as SVG's and MathML's are. It follows the HTML Standard's rules for end tags, but
// adds and closes no element whose tags were left out.
import html { Tag }

type Language = html | svg | math

data Element {
  name: Size,       // its position in `Nesting.innermost`
  namesake: Size?,  // the depth of the next element out that has this name
  language: Language,
  holds_html: Bool,  // A few foreign elements do, such as SVG's <foreignObject>.
}

// The depths keep an end tag's cost the same however many elements are open.
pub type Nesting {
  open: List<Element> = [],
  innermost: Map<Text, Size?> = Map.of_pairs([("template", none)]),  // each name's deepest element
  walls: List<List<Size>> = [[], [], [], []],  // the elements that stop an end tag of each reach
}

pub fn Nesting.new() -> Nesting { Nesting {} }

// Every tag asks this, so "template" is the first name, and needs no search.
pub fn Nesting.is_in_template(self) -> Bool { @innermost.value_at(0) is not none }

// Whether the innermost open element is foreign.
pub fn Nesting.is_in_foreign(self) -> Bool { @open.last()?.language is some(:svg | :math) }

// Takes in a start tag, and returns whether its element is foreign.
pub fn Nesting.start(edit self, tag: Tag) -> Bool {
  if @is_in_foreign() and html.is_breakout_tag(tag) { @leave_foreign_content() }

  language: Language = match tag.name {
    _ if @open.last() is some(parent) and not parent.holds_html => parent.language
    "svg" => :svg
    "math" => :math
    else => :html
  }

  if stays_open(tag, language) { @push(tag, language) }
  language is not :html
}

pub fn Nesting.end(edit self, name: Str) {
  if name is "p" | "br" { @leave_foreign_content() }

  family = family_of(name)
  if @open.last() is some(last) and @innermost.key_at(last.name) == family {
    return @close_from(@open.size - 1)
  }

  some(some(depth)) = @innermost.get(family) else return
  if @open[depth].language is not :html or name == "template" { return @close_from(depth) }
  if @walls[reach_of(name)].last() is some(wall) and wall > depth { return }

  // A block outlives the <b> or <a> around it, but what's open in the block doesn't.
  if is_formatting(name) and @walls[0].last() is some(block) and block > depth {
    return @close_from(block + 1)
  }

  @close_from(depth)
}

fn Nesting.leave_foreign_content(edit self) {
  while @open.last()?.holds_html == false { @close_from(@open.size - 1) }
}

fn Nesting.push(edit self, tag: Tag, language: Language) {
  has_html = holds_html(tag, language)
  strength = match language {
    :html => strength_of(tag.name)
    :svg | :math => if has_html { strength_of("object") } else { 0 }
  }

  for reach in 0..strength { @walls[reach].push(@open.size) }
  name = @innermost.position_or_insert(family_of(tag.name), none)
  namesake = replace(edit @innermost.value_at(name), @open.size)
  @open.push(Element { name, namesake, language, holds_html: has_html })
}

fn Nesting.close_from(edit self, depth: Size) {
  for element in reverse @open[depth..] { @innermost.value_at(element.name) = element.namesake }
  @open.truncate(depth)
  for edit wall in @walls {
    while wall.last() is some(last) and last >= depth { _ = wall.pop() }
  }
}

// A closing slash ends a foreign element, and means nothing in HTML. The four elements that are
// named here don't count, since their end tags close nothing that's inside them.
fn stays_open(tag: Tag, language: Language) -> Bool {
  if language is not :html { return not tag.is_self_closing }
  not html.is_void(tag.name) and tag.name is not "html" | "head" | "body" | "form"
}

fn holds_html(tag: Tag, language: Language) -> Bool {
  match language {
    :html => true
    :svg => tag.name is "foreignobject" | "desc" | "title"
    :math if tag.name == "annotation-xml" =>
      (tag.get("encoding") else "").lower_ascii() is "text/html" | "application/xhtml+xml"
    :math => tag.name is "mi" | "mo" | "mn" | "ms" | "mtext"
  }
}

// Any heading's end tag ends any other.
fn family_of(name: Str) -> Str {
  if name is "h2" | "h3" | "h4" | "h5" | "h6" { "h1" } else { name }
}

// A browser ignores an end tag if it would close an element that's stronger than the tag's reach.
fn strength_of(name: Str) -> Size {
  match family_of(name) {
    "table" | "template" => 4
    "td" | "th" | "caption" | "object" | "applet" | "marquee" => 3
    "ul" | "ol" => 2
    "address" | "article" | "aside" | "blockquote" | "button" | "center" | "dd" | "details"
      | "dialog" | "dir" | "div" | "dl" | "dt" | "fieldset" | "figcaption" | "figure" | "footer"
      | "h1" | "header" | "hgroup" | "li" | "listing" | "main" | "menu" | "nav" | "p" | "pre"
      | "search" | "section" | "summary" => 1
    else => 0
  }
}

fn reach_of(name: Str) -> Size {
  match name {
    "table" | "tbody" | "thead" | "tfoot" | "tr" | "td" | "th" | "caption" => 3
    "li" => 1
    else => if strength_of(name) > 0 or is_formatting(name) { 2 } else { 0 }
  }
}

fn is_formatting(name: Str) -> Bool {
  name is "a" | "b" | "big" | "code" | "em" | "font" | "i" | "nobr" | "s" | "small" | "strike"
    | "strong" | "tt" | "u"
}
