// What the scripts that run the built server have in common.
import exec
import json { Json }
import net
import settings
import streams

pub fn with_server<E>(memory: Setting, timeout: Setting = "30s", scenario: fn(net.Port) fails E) {
  program = Env.get("PROGRAM") else panic("PROGRAM isn't set")
  port = settings.port("PORT") else panic("PORT isn't set")
  command =
    exec.any_program(program, ["--listen", "127.0.0.1:{port}", "--timeout", copy Str(timeout)])
  start = exec.Start {
    output: :pipe,
    error: :inherit,
    settings: [exec.EnvVar { name: "STET_MEMORY", value: memory }],
  }

  :started(server) = exec.start(command, start) else panic("the server didn't start")
  if Exec.stream(server, :output)?.next() is none { panic("the server didn't start") }

  scenario(port)
  check(exec.stop(server, :term, 10s) is :exited(0), "the server to stop cleanly")
}

// A field that's none is left out, so that the server uses its default.
pub data Call {
  audit: Text,
  home: Text,
  site: Text? = none,
  assets: Bool = false,
  max_pages: Int? = none,
  max_clicks: Int? = none,
  max_seconds: Int? = none,
  parts: List<Part> = [],
}

pub data Part { pattern: Text, max_pages: Int? = none, links: Bool? = none }
pub Part is Json { pattern as "match" }

type Message = audit(Call)
Message is Json { tag = :member("type") }

pub fn call_line(take call: Call) -> Text { json.encode<Message>(:audit(call)) }

// Without HTML, it's a 404.
pub fn page_line(request: Int, html: Text?) -> Text {
  start = json.object().put("type", "page").put("request", request)
  if html is some(source) { return start.put("status", 200).put("html", source).finish() }
  start.put("status", 404).finish()
}

pub data Fetch { request: Int, url: Text }

fn fetch_in(message: json.Doc) -> Fetch {
  Fetch { request: message.at("request").int(), url: message.at("url").text() }
}

// What a caller was told. `last` is the line that ended an audit or the connection.
pub data Heard {
  urls: List<Text> = [],
  broken: Int = 0,
  unchecked: Int = 0,
  expired: Int = 0,
  last: Text = "",
  name_refused_at: MonotonicTime? = none,
  ended_at: MonotonicTime? = none,
}

// A field of the last line, or "" if it has none.
pub fn Heard.field(self, name: Str) -> Text { json.parse(@last).at(name).as_text() else "" }

pub fn Heard.check_last_has(self, text: Str) { check(@last.contains(text), "{text} in {@last}") }

pub fn Heard.check_outcome(self, outcome: Str) { @check_last_has("\"outcome\":\"{outcome}\"") }

// An audit's outcome and counts, as its last line has them.
pub fn ended(outcome: Str, pages: Int, site_pages: Int, broken: Int, unchecked: Int) -> Text {
  "\"outcome\":\"{outcome}\",\"pages\":{pages},\"site_pages\":{site_pages},\"broken\":{broken},"
    + "\"unchecked\":{unchecked}"
}

pub unique type Caller { socket: net.Conn, lines: streams.LineReader }

pub fn Caller.new(port: net.Port) -> Caller {
  Caller {
    socket: net.connect("127.0.0.1", port),
    lines: streams.LineReader.new_fail_fast(1 << 20),
  }
}

// The lines go in one write, so that the server gets them together.
pub fn Caller.send(self, lines: [Text]) { @socket.add(lines.join("\n") + "\n") }

pub fn Caller.call(self, call: Call) { @send([call_line(call)]) }

pub fn Caller.answer(self, fetch: Fetch, html: Text?) { @send([page_line(fetch.request, html)]) }

// Reads one message, which has to be a request.
pub fn Caller.next_fetch(edit self) -> Fetch {
  message = @next()
  check(message.at("type").text() == "fetch", "a request, and not {@lines.line().utf8_lossy()}")
  fetch_in(message)
}

// Reads until an audit or the connection ends. Each request is answered with the HTML that `web`
// gives for it, or else with a 404, unless it's for the URL `ignored`.
pub fn Caller.play(edit self, ignored: Str? = none, web: fn(Fetch) -> Text?) -> Heard {
  var heard = Heard {}
  while heard.last.is_empty() {
    message = @next()
    match message.at("type").text() {
      "fetch" => {
        fetch = fetch_in(message)
        if fetch.url != ignored { @answer(fetch, web(fetch)) }
        heard.urls.push(fetch.url)
      }
      "broken" => heard.broken += 1
      "unchecked" => heard.unchecked += 1
      "expired" => heard.expired += 1
      "refused" if message.at("reason").text() == "name_in_use" =>
        heard.name_refused_at = Clock.monotonic()
      else => heard.last = @lines.line().utf8_lossy()
    }
  }

  heard.ended_at = Clock.monotonic()
  heard
}

fn Caller.next(edit self) -> json.Doc {
  check(@socket.next_line(edit @lines), "the connection to stay open")
  json.parse(@lines.line())
}

pub fn links_to(hrefs: [Text]) -> Text { hrefs.map(href => "<a href='{href}'>").join("") }

pub fn numbered(count: Int, piece: fn(Int) -> Text) -> Text {
  List.filled_by(count, piece).join("")
}

pub fn check(holds: Bool, what: Str) {
  if not holds { panic("expected {what}") }
}
