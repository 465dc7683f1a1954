// The ways that a scene plays a caller: a line at a time with `send`, a whole audit with `Told`, or
// as a `Caller` that can stop reading.
import json
import net
import tasks
import server/scenarios { write_bytes }
import ./messages { gist, links, response }

// Sends a line on the named connection, and returns the lines that arrive within a second.
pub fn send(caller: Str, line: Str) -> List<Text> { lines_in(write_bytes(caller, "{line}\n", 1s)) }

pub fn receive(caller: Str) -> List<Text> { lines_in(write_bytes(caller, "", 1s)) }

pub fn lines_in(reply: scenarios.Reply) -> List<Text> {
  reply.bytes().utf8_lossy().lines().map(line => copy line)
}

// What a caller has been told, with https://uni.edu left out.
pub data Told {
  open: List<(Int, Text)> = [],
  requested: List<Text> = [],
  reports: List<Text> = [],       // each as "AUDIT: PATH has HREF"
  faults: List<Text> = [],        // the same reports, each as "TYPE REASON STATUS: TRAIL"
  done: Map<Text, Text> = Map(),  // each audit's last line, from its outcome on
}

// Runs one audit to its end. `site` gives the answer to a request for a place, or none for a 404.
pub fn told_of(call: Str, site: fn(Int, Str) -> Text?) -> Told {
  var told = Told {}
  told.after(call)
  while not told.open.is_empty() { told.answer(0, site) }
  told
}

// Answers the open request at this position.
pub fn Told.answer(edit self, position: Int, site: fn(Int, Str) -> Text?) {
  (request, place) = @open.remove(position)
  @after(site(request, place) else response(request, 404))
}

pub fn Told.after(edit self, line: Str) {
  for reply in send("office", line) {
    message = json.parse(reply.replace("https://uni.edu", ""))
    match message.at("type").text() {
      "fetch" => {
        @open.push((message.at("request").int(), message.at("url").text()))
        @requested.push(message.at("url").text())
      }
      "broken" | "unchecked" => {
        path = message.at("path").decode<List<Text>>().join(" ")
        @reports.push("{message.at("audit").text()}: {path} has {message.at("href").text()}")
        @faults.push(fault_in(message))
      }
      "done" => @done[message.at("audit").text()] = reply.cut_text(`"outcome":`).1 else ""
      else => panic("unexpected: {reply}")
    }
  }
}

fn fault_in(report: json.Doc) -> Text {
  code = if report.at("status").as_int() is some(number) { " {number}" } else { "" }
  trail = report.at("trail").decode<List<Text>>().join(" ")
  "{report.at("type").text()} {report.at("reason").text()}{code}: {trail}"
}

// A caller that only reads when it's told to. `send` can't play one that pauses, since it goes on
// reading for as long as anything comes.
pub unique type Caller {
  socket: net.Conn,
  unfinished: List<u8> = [],
  pub readonly lines: List<Text> = [],
  pub readonly longest_wait: Duration = 0s,  // for a request, or for the end
}

pub fn Caller.new() -> Caller { Caller { socket: net.connect("127.0.0.1", scenarios.port) } }

pub fn Caller.say(self, line: Str) { @socket.add("{line}\n") }

pub fn Caller.next_line(edit self) -> Text {
  loop {
    if @unfinished.find('\n') is some(size) {
      line = @unfinished[..size].utf8_lossy()
      @unfinished.remove_range(0, size + 1)
      @lines.push(line)
      return line
    }

    expect tasks.limit_waits(20s, () => Net.read(@socket, edit @unfinished, 4096)) is :ok(_)
  }
}

// Reads up to a `done` or an `error`, and answers each request with a page that has no links.
pub fn Caller.play(edit self) -> List<Text> {
  var since = Clock.monotonic()
  loop {
    message = json.parse(@next_line())
    @longest_wait = max(@longest_wait, Clock.monotonic() - since)
    match message.at("type").text() {
      "fetch" => {
        @say(links(message.at("request").int(), ""))
        since = Clock.monotonic()
      }
      "done" | "error" => return gist(@lines)
      else => {}
    }
  }
}
