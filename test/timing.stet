// Runs the built server, for what becomes of requests when it's busy or a caller isn't reading.
import net
import tasks
import ./harness { Call, Caller, Heard, call_line, check, ended, numbered, with_server }

const art_home = "https://uni.edu/art/"
const law_home = "https://uni.edu/law/"
const art_pages = 1000

// Gives 200 audits 300,000 links each to check, on this connection or on ones of their own, which
// it returns.
fn make_busy(port: net.Port, edit caller: Caller, on_others: Bool) -> List<Caller> {
  others = List.filled_by(if on_others { 200 } else { 0 }, _ => Caller(port))
  caller.call(Call { audit: "art", home: art_home })
  caller.answer(caller.next_fetch(), numbered(art_pages, i => "<a href={i}>"))
  for page in 0..art_pages {
    fetch = caller.next_fetch()
    if page == art_pages - 1 {
      for i in 0..200 {
        call = Call { audit: "art{i}", home: art_home }
        if on_others { others[i].call(call) } else { caller.call(call) }
      }

      _ = tasks.sleep(200ms)  // They only share the pages if they start before the first one ends.
    }

    caller.answer(fetch, numbered(300, i => "<a href={(page + i + 1) % art_pages}>"))
  }

  _ = tasks.sleep(1s)
  others
}

// Each home page is answered at once with this much HTML, but for the first.
fn only_an_unanswered_request_expires(port: net.Port, size: Int, is_busy_for_others: Bool) {
  var caller = Caller(port), expired = 0, finished = 0
  others = make_busy(port, edit caller, is_busy_for_others)
  caller.send(List.filled_by(32, i => call_line(Call { audit: "o{i}", home: "https://o{i}.edu/" })))
  while finished < 32 {
    heard = caller.play(ignored: "https://o0.edu/", _ => "x".repeat(size))
    check(heard.broken + heard.unchecked == 0, "no reports")
    expired += heard.expired
    name = heard.field("audit")
    if not name.starts_with("o") { continue }

    finished += 1
    ending = "{heard.field("outcome")} {heard.field("reason")}".trim()
    expected = if name == "o0" { "no_home timeout" } else { "complete" }
    check(ending == expected, "{name} to end as {expected}, and not {ending}")
    heard.check_last_has(`"pages":1,`)
  }

  check(expired == 1, "one request to expire, and not {expired}")
  _ = take others
}

// Each request that expired leaves one link unchecked.
fn check_complete(heard: Heard, pages: Int, site_pages: Int, broken: Int, expired: Int) {
  heard.check_last_has(ended("complete", pages, site_pages, broken, unchecked: expired) + "}")
  check(heard.expired == expired, "{expired} requests to expire, and not {heard.expired}")
}

// Its home page has this many links to uni.edu, and far more reports than a socket holds.
fn start_wordy_audit(port: net.Port, links: Int) -> Caller {
  var caller = Caller(port)
  caller.call(Call { audit: "art", home: "https://art.edu/" })
  html = numbered(links, i => "<a href=//uni.edu/x{i}>") + numbered(100_000, i => "<a href=#s{i}>")
  caller.answer(caller.next_fetch(), html)
  caller
}

fn a_paused_caller_takes_no_place_at_a_host(port: net.Port) {
  var law = Caller(port)
  law.call(Call { audit: "law", home: law_home, max_seconds: 20 })
  law.answer(law.next_fetch(), numbered(50, i => "<a href=p{i}>") + "<a href=/x0>")
  held = List.filled_by(4, _ => law.next_fetch())
  var paused = start_wordy_audit(port, 10)
  _ = tasks.sleep(1500ms)

  for fetch in held { law.answer(fetch, "<p>") }
  heard = law.play(_ => "<p>")
  check_complete(heard, pages: 52, site_pages: 51, broken: 0, expired: 0)
  check(heard.urls.has("https://uni.edu/x0"), "the shared page to go to the caller that reads")

  later = paused.play(_ => "<p>")
  check_complete(later, pages: 11, site_pages: 1, broken: 100_000, expired: 0)
  check(later.urls == List.filled_by(9, i => "https://uni.edu/x{i + 1}"), "the others, in order")
}

fn a_paused_callers_requests_expire(port: net.Port) {
  start = Clock.monotonic()
  var paused = start_wordy_audit(port, 4)
  for _ in 0..4 { _ = paused.next_fetch() }

  _ = tasks.sleep(1s)
  var law = Caller(port)
  law.call(Call { audit: "law", home: law_home, max_seconds: 8 })
  fetch = law.next_fetch()
  check(Clock.monotonic() - start >= 2s, "the host to be full until the first requests expired")
  law.answer(fetch, "<p>")
  check_complete(law.play(_ => "<p>"), pages: 1, site_pages: 1, broken: 0, expired: 0)
  check_complete(paused.play(_ => "<p>"), pages: 5, site_pages: 1, broken: 100_000, expired: 4)
}

fn main() {
  with_server("2G", timeout: "5s", a_paused_caller_takes_no_place_at_a_host)
  with_server("2G", timeout: "2s", a_paused_callers_requests_expire)
  for (size, is_busy_for_others) in [(100_000, false), (1_000_000, false), (1_000_000, true)] {
    with_server(
      "8G",
      timeout: "2s",
      port => only_an_unanswered_request_expires(port, size, is_busy_for_others),
    )
  }
}
