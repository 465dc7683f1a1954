// What the scripts that run the built server have in common.
import exec
import json
import net
import settings
import streams

pub fn with_server<E>(memory: Setting, timeout: Setting = "30s", scenario: fn(net.Port) fails E) {
  program = Env.get("PROGRAM") else panic("PROGRAM isn't set")
  port = settings.port("PORT") else panic("PORT isn't set")
  command =
    exec.any_program(program, ["--listen", "127.0.0.1:{port}", "--timeout", copy Str(timeout)])
  start = exec.Start {
    output: :pipe,
    error: :inherit,
    settings: [exec.EnvVar { name: "STET_MEMORY", value: memory }],
  }

  :started(server) = exec.start(command, start) else panic("the server didn't start")
  if Exec.stream(server, :output)?.next() is none { panic("the server didn't start") }

  scenario(port)
  check(exec.stop(server, :term, 10s) is :exited(0), "the server to stop cleanly")
}

pub unique type Caller { pub socket: net.Conn, pub lines: streams.LineReader }

pub fn Caller.new(port: net.Port) -> Caller {
  Caller {
    socket: net.connect("127.0.0.1", port),
    lines: streams.LineReader.new_fail_fast(1 << 20),
  }
}

pub fn Caller.next(edit self) -> json.Doc {
  check(@socket.next_line(edit @lines), "the connection to stay open")
  json.parse(@lines.line())
}

pub fn Caller.answer(self, fetch: json.Doc, html: Text?) {
  @socket.add(page_line(fetch.at("request").int(), html) + "\n")
}

pub fn call_line(name: Str, home: Str, assets: Bool = false) -> Text {
  start = json.object().put("type", "audit").put("audit", name).put("home", home)
  start.put("assets", assets).finish() + "\n"
}

pub fn page_line(request: Int, html: Text?) -> Text {
  start = json.object().put("type", "page").put("request", request)
  if html is some(source) { return start.put("status", 200).put("html", source).finish() }
  start.put("status", 404).finish()
}

pub fn links_to(hrefs: [Text]) -> Text { hrefs.map(href => "<a href='{href}'>").join("") }

pub fn numbered(count: Int, piece: fn(Int) -> Text) -> Text {
  List.filled_by(count, piece).join("")
}

pub fn check(holds: Bool, what: Str) {
  if not holds { panic("expected {what}") }
}
