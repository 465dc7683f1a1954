// Runs the built server, for what becomes of requests when it's busy or a caller isn't reading.
import json
import net
import streams
import tasks
import ./harness { call_line, check, numbered, page_line, with_server }

unique type Caller { socket: net.Conn, lines: streams.LineReader }

fn Caller.new(port: net.Port) -> Caller {
  Caller {
    socket: net.connect("127.0.0.1", port),
    lines: streams.LineReader.new_fail_fast(1 << 20),
  }
}

fn Caller.next(edit self) -> json.Doc {
  check(@socket.next_line(edit @lines), "the connection to stay open")
  json.parse(@lines.line())
}

fn Caller.answer(self, fetch: json.Doc, html: Text?) {
  @socket.add(page_line(fetch.at("request").int(), html) + "\n")
}

const art = "https://uni.edu/art/"
const art_pages = 1000

// Gives 200 audits 300,000 links each to check, on this connection or on ones of their own, which
// it returns.
fn make_busy(port: net.Port, edit caller: Caller, on_others: Bool) -> List<Caller> {
  others = List.filled_by(if on_others { 200 } else { 0 }, _ => Caller(port))
  caller.socket.add(call_line("art", art))
  caller.answer(caller.next(), numbered(art_pages, i => "<a href={i}>"))
  for page in 0..art_pages {
    fetch = caller.next()
    if page == art_pages - 1 {
      for i in 0..200 {
        socket = if on_others { others[i].socket } else { caller.socket }
        socket.add(call_line("art{i}", art))
      }

      _ = tasks.sleep(200ms)  // They only share the pages if they start before the first one ends.
    }

    caller.answer(fetch, numbered(300, i => "<a href={(page + i + 1) % art_pages}>"))
  }

  _ = tasks.sleep(1s)
  others
}

// Each home page is answered at once with this much HTML, but for the first.
fn only_an_unanswered_request_expires(port: net.Port, size: Int, is_busy_for_others: Bool) {
  var caller = Caller(port), expired = 0, ended = 0
  others = make_busy(port, edit caller, is_busy_for_others)
  caller.socket.add(numbered(32, i => call_line("o{i}", "https://o{i}.edu/")))
  while ended < 32 {
    message = caller.next()
    match message.at("type").text() {
      "fetch" => if message.at("url").text() != "https://o0.edu/" {
        caller.answer(message, "x".repeat(size))
      }
      "expired" => expired += 1
      else => if message.at("audit").text().strip_prefix("o") is some(number) {
        ended += 1
        ending = "{message.at("outcome").text()} {message.at("reason").as_text() else ""}".trim()
        expected = if number == "0" { "no_home timeout" } else { "complete" }
        check(ending == expected, "o{number} to end as {expected}, and not {ending}")
        check(message.at("pages").int() == 1, "o{number} to need one page")
      }
    }
  }

  check(expired == 1, "one request to expire, and not {expired}")
  _ = take others
}

fn main() {
  for (size, is_busy_for_others) in [(100_000, false), (1_000_000, false), (1_000_000, true)] {
    with_server(
      "8G",
      timeout: "2s",
      port => only_an_unanswered_request_expires(port, size, is_busy_for_others),
    )
  }
}
