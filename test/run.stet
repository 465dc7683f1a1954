// Runs the built server, for what a simulation can't show: real sockets, speed and memory.
import json { Json }
import net
import streams
import tasks
import ./harness { Caller, call_line, check, links_to, numbered, page_line, with_server }

const departments = 40
const pages_each = 250
const max_line_size = 8 << 20

// What a caller was told. `last` is the line that ended its audit or its connection.
data Heard {
  urls: List<Text> = [],
  broken: Int = 0,
  unchecked: Int = 0,
  last: Text = "",
  started_at: MonotonicTime? = none,
  ended_at: MonotonicTime? = none,
}

data Part { pattern: Text, max_pages: Int = 0 }
Part is Json { pattern as "match" }

// The call is sent twice, so that the second one's refusal shows when the audit has started.
fn call(port: net.Port, host: Str, parts: [Part] = [], assets: Bool = false) -> net.Conn {
  socket = net.connect("127.0.0.1", port)
  line = json.object()
    .put("type", "audit")
    .put("audit", "a")
    .put("home", "https://{host}/0")
    .put("site", "https://{host}/")
    .put("max_pages", 100_000)
    .put("parts", parts)
    .put("assets", assets)
    .finish()
  socket.add("{line}\n{line}\n")
  socket
}

// Answers each request with the HTML that `web` gives for its URL, or else with a 404.
fn play_caller(socket: net.Conn, web: fn(Str) -> Text?) -> Heard {
  var heard = Heard {}, lines = streams.LineReader.new_fail_fast(1 << 20)
  while heard.last.is_empty() and socket.next_line(edit lines) {
    message = json.parse(lines.line())
    match message.at("type").text() {
      "fetch" => {
        url = message.at("url").text()
        socket.add(page_line(message.at("request").int(), web(url)) + "\n")
        heard.urls.push(url)
      }
      "broken" => heard.broken += 1
      "unchecked" => heard.unchecked += 1
      "refused" if message.at("reason").text() == "name_in_use" =>
        heard.started_at = Clock.monotonic()
      else => heard.last = lines.line().utf8_lossy()
    }
  }

  heard.ended_at = Clock.monotonic()
  heard
}

// Pages are numbered from the home page's 0, and each links to the five below it in a tree.
fn number_in(url: Str) -> Int? { (try url.cut_last('/').1).to_int() }

fn children_of(page: Int) -> List<Int> { List.filled_by(5, i => 5 * page + i + 1) }

// Every page also links to its twin in each department, and to one page that's gone.
fn university(url: Str) -> Text? {
  page = try number_in(url)
  children = children_of(page).filter(child => child < pages_each).map(child => "{child}")
  twins = List.filled_by(departments, i => "//dept{i}.edu/{page}")
  links_to(children + twins + ["//uni.edu/gone"])
}

fn endless_site(url: Str) -> Text? {
  links_to(children_of(try number_in(url)).map(child => "{child}"))
}

fn departments_share_their_pages(port: net.Port) {
  sockets = List.filled_by(departments, i => call(port, "dept{i}.edu"))
  var results = List.filled(departments, Heard {})
  tasks.each(edit results, (i, heard) => heard = play_caller(sockets[i], university))

  starts = results.map(heard => heard.started_at else panic("an audit didn't start"))
  ends = results.filter_map(heard => heard.ended_at)
  check(starts.all(start => ends.all(end => start < end)), "the audits to run side by side")

  urls = results.flat_map(heard => heard.urls)
  check(urls.size == departments * pages_each + 1, "as many requests as there are URLs")
  check(Set.of(urls).size == urls.size, "no URL to be requested twice")
  for heard in results {
    check(heard.last.contains(`"outcome":"complete"`), "a complete audit, and not {heard.last}")
    check(heard.broken == pages_each and heard.unchecked == 0, "a broken link on each page")
  }
}

fn an_endless_site_spends_the_largest_budget(port: net.Port) {
  heard = play_caller(call(port, "endless.edu"), endless_site)
  check(heard.last.contains(`"outcome":"out_of_pages"`), "a spent budget, and not {heard.last}")
  check(heard.urls.size == 100_000, "exactly the budget's requests")
  check(heard.broken == 0 and heard.unchecked == 400_001, "the other links to be unchecked")
}

fn an_endless_site_spends_the_largest_ration(port: net.Port) {
  parts = [Part { pattern: "endless.edu/*", max_pages: 99_999 }]
  heard = play_caller(call(port, "endless.edu", parts), endless_site)
  check(heard.last.contains(`"outcome":"complete"`), "a complete audit, and not {heard.last}")
  check(heard.urls.size == 100_000, "exactly the home page and the ration to be requested")
  check(heard.unchecked == 0 and heard.last.contains(`"skipped":400001`), "the rest to be skipped")
}

fn a_pattern_of_many_stars_is_quick(port: net.Port) {
  name = "a".repeat(8000)
  start = Clock.monotonic()
  socket = call(port, "stars.edu", [Part { pattern: "*a".repeat(200) + "*b" }])
  heard = play_caller(socket, url => if url.ends_with("/0") { links_to([name]) } else { none })
  check(heard.urls.last() == "https://stars.edu/{name}", "the long name to be requested")
  check(Clock.monotonic() - start < 1s, "that to take under a second")
}

// The first audit has fewer links than a turn has steps, and each is tried on 100 costly patterns.
fn costly_patterns_hold_up_no_other_audit(port: net.Port) {
  parts = List.filled(99, Part { pattern: "*a".repeat(248) + "*b*" }) + [Part { pattern: "*" }]
  html = "<base href='/{"a".repeat(8000)}/'>" + numbered(900, i => "<a href={i}>")
  socket = call(port, "costly.edu", parts)
  socket.add(call_line("other", "https://other.edu/"))

  var fetches = 0, ended = List<Text>(), lines = streams.LineReader.new_fail_fast(1 << 20)
  while ended.size < 2 and socket.next_line(edit lines) {
    message = json.parse(lines.line())
    match message.at("type").text() {
      "fetch" => {
        fetches += 1
        if fetches == 2 { socket.add("{page_line(1, html)}\n{page_line(2, "")}\n") }
      }
      "done" => ended.push(message.at("audit").text())
      else => {}
    }
  }

  check(ended == ["other", "a"], "the other audit to end first, and not {ended}")
}

fn a_line_can_be_as_long_as_the_limit(port: net.Port) {
  links = links_to(List.filled_by(100_000, i => "#{i}"))
  html = links.pad_end(max_line_size - page_line(1, "").size)
  largest = play_caller(call(port, "large.edu"), _ => html)
  check(largest.broken == 100_000, "each of the largest page's links to be checked")

  too_large = play_caller(call(port, "larger.edu"), _ => html + " ")
  check(too_large.last.contains(`"reason":"too_long"`), "a refusal, and not {too_large.last}")
}

fn the_longest_line_can_be_all_assets(port: net.Port) {
  html = numbered(500_000, i => "<img src={i}>").pad_end(max_line_size - page_line(1, "").size)
  plain = play_caller(call(port, "plain.edu"), _ => html)
  check(plain.urls.size == 1 and plain.last.contains(`"complete"`), "no asset to be requested")

  // The first picture is the page itself.
  socket = call(port, "gallery.edu", assets: true)
  heard = play_caller(socket, url => if url.ends_with("/0") { html } else { none })
  check(heard.urls.size == 100_000, "exactly the budget's requests")
  check(heard.broken == 99_999 and heard.unchecked == 400_000, "a report for each other picture")
}

// Together the pictures are larger than the server's memory.
fn inline_pictures_take_no_room(port: net.Port) {
  picture = "<img src='data:image/png;base64,{"A".repeat(1 << 20)}'>"
  heard = play_caller(call(port, "inline.edu"), url => {
    children = children_of(try number_in(url)).filter(child => child < 250)
    picture + links_to(children.map(child => "{child}"))
  })

  check(heard.last.contains(`"outcome":"complete"`), "a complete audit, and not {heard.last}")
}

// Each end tag has an element to close, far below, but a browser ignores it.
fn deep_nesting_takes_no_longer_than_other_html(port: net.Port) {
  html = "<span><div>" + "<i>".repeat(1_000_000) + "</span>".repeat(700_000) + links_to(["#a"])
  heard = play_caller(call(port, "deep.edu"), _ => html)
  check(heard.broken == 1, "the link after a million open elements to be checked")
}

fn a_full_server_stops_an_audit_and_recovers(port: net.Port) {
  filler = links_to(List.filled_by(200, i => "mailto:{i}".pad_end(100, 'x')))
  heard = play_caller(call(port, "endless.edu"), url => filler + try endless_site(url))
  check(heard.last.contains(`"outcome":"out_of_memory"`), "a stopped audit, and not {heard.last}")

  _ = tasks.sleep(200ms)  // The server's count of its memory lags a little.
  after = play_caller(call(port, "endless.edu"), _ => "")
  check(after.last.contains(`"outcome":"complete"`), "a complete audit, and not {after.last}")
}

// Runs audits of uni.edu, where `page` gives the HTML for each request's number. An audit of
// other.edu runs beside them, and is answered once they've ended. Returns each one's outcome.
fn outcomes_beside_another(
  port: net.Port,
  audits: Int,
  assets: Bool,
  page: fn(Int) -> Text,
) -> List<Text> {
  socket = net.connect("127.0.0.1", port)
  socket.add(call_line("other", "https://other.edu/"))
  for i in 0..audits { socket.add(call_line("{i}", "https://uni.edu/art/", assets)) }

  var outcomes = List<Text>(), lines = streams.LineReader.new_fail_fast(1 << 20)
  while outcomes.size <= audits and socket.next_line(edit lines) {
    message = json.parse(lines.line())
    match message.at("type").text() {
      "fetch" => {
        request = message.at("request").int()
        if request > 1 { socket.add(page_line(request, page(request)) + "\n") }
      }
      "done" => {
        outcomes.push(message.at("outcome").text())
        if outcomes.size == audits { socket.add(page_line(1, "<p>Other") + "\n") }
      }
      else => {}
    }
  }

  check(outcomes.size > audits, "the connection to stay open until each audit had ended")
  outcomes
}

// The ways that under 8 MiB of HTML can fill memory: as it's read, once it's kept, and as each of
// several audits queues its links or takes up the ones that a slow page has held.
table Bulk     | audits: Int | memory: Setting {
  links        | 1           | "200M"
  shared_links | 30          | "200M"
  assets       | 30          | "200M"
  late_links   | 30          | "200M"
  held_links   | 6           | "200M"
  sections     | 1           | "200M"
  attributes   | 1           | "100M"
  nesting      | 1           | "60M"
  names        | 1           | "100M"
}

// Each page has links that no other has, so there's always another.
fn bulky_page(bulk: Bulk, request: Int) -> Text {
  bulk_html = match bulk {
    :links | :shared_links => numbered(399_999, i => "<a href={request}-{i}>")
    :assets => numbered(399_999, i => "<img src={request}-{i}>")
    // The large page comes as an asset, and is only entered when the fifth request's page links to
    // it.
    :late_links => match request {
      2 => return "<img src=large><a href=first>"
      3 => return "<a href=second>"
      5 => return "<a href=large>"
      else => numbered(399_999, i => "<a href={request}-{i}>")
    }
    :held_links => numbered(100_000, i => "<a href=//other.edu#{i}>")
    :sections => numbered(550_000, i => "<br id={i}>")
    :attributes => "<p" + numbered(1_150_000, i => " {i}") + ">"
    :nesting => "<i>".repeat(2_700_000)
    :names => numbered(900_000, i => "<a{i}>")
  }

  bulk_html + "<a href={request}>"
}

fn large_pages_end_only_their_own_audits(port: net.Port, bulk: Bulk) {
  outcomes = outcomes_beside_another(
    port,
    bulk.audits,
    bulk is :assets | :late_links,
    request => bulky_page(bulk, request),
  )
  check(
    outcomes == List<Text>.filled(bulk.audits, "out_of_memory") + ["complete"],
    "{bulk.name} to stop just their own audits, and not {outcomes}",
  )
}

// The reasons for an audit not to check the links on a page that it's given. `fields` go in its
// call.
table Unentered | outcome: Str    | fields: Str {
  other_site    | "complete"      | ""
  left_out      | "complete"      | `,"site":"https://uni.edu/","parts":[{"match":"*/law/*","links":false}]`
  too_deep      | "out_of_clicks" | `,"site":"https://uni.edu/","max_clicks":1`
  only_an_asset | "complete"      | `,"site":"https://uni.edu/","assets":true`
}

fn department_call(name: Str, fields: Str) -> Text {
  "\{\"type\":\"audit\",\"audit\":\"{name}\",\"home\":\"https://uni.edu/{name}/\"{fields}}\n"
}

// Two audits lead to the same 3,000 pages, whose 1,200,000 links neither checks. The first is kept
// running by a request that's answered last.
fn unchecked_links_take_no_room(port: net.Port, why: Unentered) {
  start = if why is :only_an_asset { "img src" } else { "a href" }
  home = numbered(3000, i => "<{start}=/law/{i}>") + "<{start}=gone>"
  shared_page = numbered(400, i => "<a href=/n/{i}>")
  counts = "\"{why.outcome}\",\"pages\":3002,\"site_pages\":1,\"broken\":1,\"unchecked\":0"

  var art = Caller(port)
  art.socket.add(department_call("art", why.fields))
  art.answer(art.next(), home)
  for _ in 0..3000 { art.answer(art.next(), shared_page) }
  held = art.next()

  music = net.connect("127.0.0.1", port)
  music.add(department_call("music", why.fields))
  heard = play_caller(music, url => if url.ends_with("/") { home } else { none })
  check(heard.last.contains(counts), "{counts} for {why.name}, and not {heard.last}")
  check(heard.urls == ["https://uni.edu/music/", "https://uni.edu/music/gone"], "two requests")

  art.answer(held, none)
  last = play_caller(take art.socket, _ => none).last
  check(last.contains(counts), "{counts} of the first audit for {why.name}, and not {last}")
}

fn main() {
  with_server("2G", port => {
    departments_share_their_pages(port)
    an_endless_site_spends_the_largest_budget(port)
    an_endless_site_spends_the_largest_ration(port)
    a_pattern_of_many_stars_is_quick(port)
    costly_patterns_hold_up_no_other_audit(port)
    a_line_can_be_as_long_as_the_limit(port)
    the_longest_line_can_be_all_assets(port)
    deep_nesting_takes_no_longer_than_other_html(port)
  })

  with_server("200M", a_full_server_stops_an_audit_and_recovers)
  with_server("200M", inline_pictures_take_no_room)
  for why in Unentered.all {
    with_server("200M", port => unchecked_links_take_no_room(port, why))
  }

  for bulk in Bulk.all {
    with_server(bulk.memory, port => large_pages_end_only_their_own_audits(port, bulk))
  }
}
