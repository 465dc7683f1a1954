// The lines that a scene's callers send, and shorthand for the ones that they get. These are
// written out as JSON, so that they check the names in protocol.stet.
import json

// `home` is a path on https://uni.edu, and without one it's https://NAME.edu/. `parts` is what goes
// between that list's brackets, and `more` is any other fields.
pub fn audit(name: Str, home: Str? = none, parts: Str? = none, more: Str = "") -> Text {
  url = if home is some(path) { "https://uni.edu{path}" } else { "https://{name}.edu/" }
  var line = `{"type":"audit",` + "\"audit\":\"{name}\",\"home\":\"{url}\""
  if parts is some(list) { line.add(",\"parts\":[{list}]") }
  if not more.is_empty() { line.add(",{more}") }
  line + "}"
}

pub fn cancel(name: Str) -> Text {
  json.object().put("type", "cancel").put("audit", name).finish()
}

// Answers a request. What's none is left out.
pub fn response(request: Int, status: Int, location: Str? = none, html: Str? = none) -> Text {
  var message = json.object().put("type", "page").put("request", request).put("status", status)
  if location is some(target) { message = message.put("location", target) }
  if html is some(source) { message = message.put("html", source) }
  message.finish()
}

pub fn page(request: Int, html: Str) -> Text { response(request, 200, html: html) }

// A page with a link to each of these words.
pub fn links(request: Int, hrefs: Str) -> Text {
  page(request, hrefs.words().map(href => "<a href='{href}'>").join(""))
}

pub fn failed(request: Int, reason: Str) -> Text {
  json.object().put("type", "failed").put("request", request).put("reason", reason).finish()
}

pub fn numbered(count: Int, piece: fn(Int) -> Text) -> Text {
  List.filled_by(count, piece).join("")
}

// Shortens each line to its main values, such as "fetch 1 art.edu/" or "done art complete".
pub fn gist(lines: [Text]) -> List<Text> {
  lines.map(line => {
    message = json.parse(line)
    var words = List<Text>()
    for name in ["type", "request", "url", "audit", "href", "outcome", "reason"] {
      if message.at(name).as_text() is some(text) { words.push(text.replace("https://", "")) }
      if message.at(name).as_int() is some(number) { words.push("{number}") }
    }

    words.join(" ")
  })
}

// An audit's last line, from its outcome on. Each part is its `match` field, `pages` and `skipped`.
pub fn ended(
  outcome: Str,
  pages: Int,
  site_pages: Int,
  broken: Int,
  unchecked: Int,
  parts: [(Str, Int, Int)] = [],
) -> Text {
  counts = parts.map(part => "\{{part.0},\"pages\":{part.1},\"skipped\":{part.2}}").join(",")
  "\"{outcome}\",\"pages\":{pages},\"site_pages\":{site_pages},\"broken\":{broken},"
    + "\"unchecked\":{unchecked}"
    + if parts.is_empty() { "}" } else { ",\"parts\":[{counts}]}" }
}
