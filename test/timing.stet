// Runs the built server, for what becomes of requests when it's busy or a caller isn't reading.
import net
import tasks
import ./harness { Caller, call_line, check, numbered, page_line, with_server }

const art = "https://uni.edu/art/"
const art_pages = 1000

// Gives 200 audits 300,000 links each to check, on this connection or on ones of their own, which
// it returns.
fn make_busy(port: net.Port, edit caller: Caller, on_others: Bool) -> List<Caller> {
  others = List.filled_by(if on_others { 200 } else { 0 }, _ => Caller(port))
  caller.socket.add(call_line("art", art))
  caller.answer(caller.next(), numbered(art_pages, i => "<a href={i}>"))
  for page in 0..art_pages {
    fetch = caller.next()
    if page == art_pages - 1 {
      for i in 0..200 {
        socket = if on_others { others[i].socket } else { caller.socket }
        socket.add(call_line("art{i}", art))
      }

      _ = tasks.sleep(200ms)  // They only share the pages if they start before the first one ends.
    }

    caller.answer(fetch, numbered(300, i => "<a href={(page + i + 1) % art_pages}>"))
  }

  _ = tasks.sleep(1s)
  others
}

// Each home page is answered at once with this much HTML, but for the first.
fn only_an_unanswered_request_expires(port: net.Port, size: Int, is_busy_for_others: Bool) {
  var caller = Caller(port), expired = 0, ended = 0
  others = make_busy(port, edit caller, is_busy_for_others)
  caller.socket.add(numbered(32, i => call_line("o{i}", "https://o{i}.edu/")))
  while ended < 32 {
    message = caller.next()
    match message.at("type").text() {
      "fetch" => if message.at("url").text() != "https://o0.edu/" {
        caller.answer(message, "x".repeat(size))
      }
      "expired" => expired += 1
      else => if message.at("audit").text().strip_prefix("o") is some(number) {
        ended += 1
        ending = "{message.at("outcome").text()} {message.at("reason").as_text() else ""}".trim()
        expected = if number == "0" { "no_home timeout" } else { "complete" }
        check(ending == expected, "o{number} to end as {expected}, and not {ending}")
        check(message.at("pages").int() == 1, "o{number} to need one page")
      }
    }
  }

  check(expired == 1, "one request to expire, and not {expired}")
  _ = take others
}

// What a caller was told up to the end of its audit. `counts` is that line from its outcome on.
data Heard { urls: List<Text> = [], expired: Int = 0, counts: Text = "" }

fn play(edit caller: Caller) -> Heard {
  var heard = Heard {}
  while heard.counts.is_empty() {
    message = caller.next()
    match message.at("type").text() {
      "fetch" => {
        heard.urls.push(message.at("url").text())
        caller.answer(message, "<p>")
      }
      "expired" => heard.expired += 1
      "done" => heard.counts = caller.lines.line().utf8_lossy().cut_text(`"outcome":`).1 else "none"
      else => {}
    }
  }

  heard
}

fn Heard.check_complete(self, pages: Int, site_pages: Int, broken: Int, expired: Int) {
  expected = "\"complete\",\"pages\":{pages},\"site_pages\":{site_pages},\"broken\":{broken},"
    + "\"unchecked\":{expired}}"
  check(@counts == expected, "{expected}, and not {@counts}")
  check(@expired == expired, "{expired} requests to expire, and not {@expired}")
}

fn law_call(max_seconds: Int) -> Text {
  `{"type":"audit","audit":"law","home":"https://uni.edu/law/","max_seconds":` + "{max_seconds}}\n"
}

// Its home page has this many links to uni.edu, and far more reports than a socket holds.
fn start_wordy_audit(port: net.Port, links: Int) -> Caller {
  var caller = Caller(port)
  caller.socket.add(call_line("art", "https://art.edu/"))
  html = numbered(links, i => "<a href=//uni.edu/x{i}>") + numbered(100_000, i => "<a href=#s{i}>")
  caller.answer(caller.next(), html)
  caller
}

fn a_paused_caller_takes_no_place_at_a_host(port: net.Port) {
  var law = Caller(port)
  law.socket.add(law_call(20))
  law.answer(law.next(), numbered(50, i => "<a href=p{i}>") + "<a href=/x0>")
  held = List.filled_by(4, _ => law.next())
  var paused = start_wordy_audit(port, 10)
  _ = tasks.sleep(1500ms)

  for fetch in held { law.answer(fetch, "<p>") }
  heard = play(edit law)
  heard.check_complete(pages: 52, site_pages: 51, broken: 0, expired: 0)
  check(heard.urls.has("https://uni.edu/x0"), "the shared page to go to the caller that reads")

  later = play(edit paused)
  later.check_complete(pages: 11, site_pages: 1, broken: 100_000, expired: 0)
  check(later.urls == List.filled_by(9, i => "https://uni.edu/x{i + 1}"), "the others, in order")
}

fn a_paused_callers_requests_expire(port: net.Port) {
  start = Clock.monotonic()
  var paused = start_wordy_audit(port, 4), fetches = 0
  while fetches < 4 {
    if paused.next().at("type").text() == "fetch" { fetches += 1 }
  }

  _ = tasks.sleep(1s)
  var law = Caller(port)
  law.socket.add(law_call(8))
  fetch = law.next()
  check(fetch.at("type").text() == "fetch", "a request, and not {law.lines.line().utf8_lossy()}")
  check(Clock.monotonic() - start >= 2s, "the host to be full until the first requests expired")
  law.answer(fetch, "<p>")
  play(edit law).check_complete(pages: 1, site_pages: 1, broken: 0, expired: 0)
  play(edit paused).check_complete(pages: 5, site_pages: 1, broken: 100_000, expired: 4)
}

fn main() {
  with_server("2G", timeout: "5s", a_paused_caller_takes_no_place_at_a_host)
  with_server("2G", timeout: "2s", a_paused_callers_requests_expire)
  for (size, is_busy_for_others) in [(100_000, false), (1_000_000, false), (1_000_000, true)] {
    with_server(
      "8G",
      timeout: "2s",
      port => only_an_unanswered_request_expires(port, size, is_busy_for_others),
    )
  }
}
