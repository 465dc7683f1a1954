// Runs the built server, for what a simulation can't show: real sockets, speed and memory.
import net
import tasks
import ./harness {
  Call, Caller, Fetch, Heard, Part, check, ended, links_to, numbered, page_line, with_server,
}

const departments = 40
const pages_each = 250
const max_line_size = 8 << 20

// Calls an audit of a whole host, with the largest budget.
fn start_audit(port: net.Port, host: Str, parts: [Part] = [], assets: Bool = false) -> Caller {
  (caller, site) = (Caller(port), "https://{host}/")
  caller.call(Call { audit: "a", home: "{site}0", site, max_pages: 100_000, parts, assets })
  caller
}

// Pages are numbered from the home page's 0, and each links to the five below it in a tree.
fn number_in(fetch: Fetch) -> Int? { (try fetch.url.cut_last('/').1).to_int() }

fn children_of(page: Int) -> List<Int> { List.filled_by(5, i => 5 * page + i + 1) }

// Every page also links to its twin in each department, and to one page that's gone.
fn university(fetch: Fetch) -> Text? {
  page = try number_in(fetch)
  children = children_of(page).filter(child => child < pages_each).map(child => "{child}")
  twins = List.filled_by(departments, i => "//dept{i}.edu/{page}")
  links_to(children + twins + ["//uni.edu/gone"])
}

fn endless_site(fetch: Fetch) -> Text? {
  links_to(children_of(try number_in(fetch)).map(child => "{child}"))
}

data Player { caller: Caller, heard: Heard = Heard {} }

fn departments_share_their_pages(port: net.Port) {
  var players = List.filled_by(departments, i => {
    caller = start_audit(port, "dept{i}.edu")

    // This is refused for its name, which shows when the audit has started.
    caller.call(Call { audit: "a", home: "https://uni.edu/" })
    Player { caller }
  })

  tasks.each(edit players, (_, player) => player.heard = player.caller.play(university))
  results = players.map(player => copy player.heard)
  starts = results.map(heard => heard.name_refused_at else panic("an audit didn't start"))
  ends = results.filter_map(heard => heard.ended_at)
  check(starts.all(start => ends.all(end => start < end)), "the audits to run side by side")

  urls = results.flat_map(heard => heard.urls)
  check(urls.size == departments * pages_each + 1, "as many requests as there are URLs")
  check(Set.of(urls).size == urls.size, "no URL to be requested twice")
  for heard in results {
    heard.check_outcome("complete")
    check(heard.broken == pages_each and heard.unchecked == 0, "a broken link on each page")
  }
}

fn an_endless_site_spends_the_largest_budget(port: net.Port) {
  heard = start_audit(port, "endless.edu").play(endless_site)
  heard.check_outcome("out_of_pages")
  check(heard.urls.size == 100_000, "exactly the budget's requests")
  check(heard.broken == 0 and heard.unchecked == 400_001, "the other links to be unchecked")
}

fn an_endless_site_spends_the_largest_ration(port: net.Port) {
  parts = [Part { pattern: "endless.edu/*", max_pages: 99_999 }]
  heard = start_audit(port, "endless.edu", parts).play(endless_site)
  heard.check_outcome("complete")
  check(heard.urls.size == 100_000, "exactly the home page and the ration to be requested")
  check(heard.unchecked == 0 and heard.last.contains(`"skipped":400001`), "the rest to be skipped")
}

fn a_pattern_of_many_stars_is_quick(port: net.Port) {
  name = "a".repeat(8000)
  start = Clock.monotonic()
  part = Part { pattern: "*a".repeat(200) + "*b", max_pages: 0 }
  var caller = start_audit(port, "stars.edu", [part])
  heard = caller.play(fetch => if fetch.url.ends_with("/0") { links_to([name]) } else { none })
  check(heard.urls.last() == "https://stars.edu/{name}", "the long name to be requested")
  check(Clock.monotonic() - start < 1s, "that to take under a second")
}

// The first audit has fewer links than a turn has steps, and each is tried on 100 costly patterns.
fn costly_patterns_hold_up_no_other_audit(port: net.Port) {
  patterns = List.filled(99, "*a".repeat(248) + "*b*") + ["*"]
  parts = patterns.map(pattern => Part { pattern, max_pages: 0 })
  html = "<base href='/{"a".repeat(8000)}/'>" + numbered(900, i => "<a href={i}>")
  var caller = start_audit(port, "costly.edu", parts)
  caller.call(Call { audit: "other", home: "https://other.edu/" })
  homes = List.filled_by(2, _ => caller.next_fetch())
  caller.send([page_line(homes[0].request, html), page_line(homes[1].request, "")])

  names = List.filled_by(2, _ => caller.play(_ => none).field("audit"))
  check(names == ["other", "a"], "the other audit to end first, and not {names}")
}

fn a_line_can_be_as_long_as_the_limit(port: net.Port) {
  links = links_to(List.filled_by(100_000, i => "#{i}"))
  html = links.pad_end(max_line_size - page_line(1, "").size)
  largest = start_audit(port, "large.edu").play(_ => html)
  check(largest.broken == 100_000, "each of the largest page's links to be checked")

  too_large = start_audit(port, "larger.edu").play(_ => html + " ")
  too_large.check_last_has(`"reason":"too_long"`)
}

fn the_longest_line_can_be_all_assets(port: net.Port) {
  html = numbered(500_000, i => "<img src={i}>").pad_end(max_line_size - page_line(1, "").size)
  plain = start_audit(port, "plain.edu").play(_ => html)
  check(plain.urls.size == 1 and plain.last.contains(`"complete"`), "no asset to be requested")

  // The first picture is the page itself.
  var caller = start_audit(port, "gallery.edu", assets: true)
  heard = caller.play(fetch => if fetch.url.ends_with("/0") { html } else { none })
  check(heard.urls.size == 100_000, "exactly the budget's requests")
  check(heard.broken == 99_999 and heard.unchecked == 400_000, "a report for each other picture")
}

// Together the pictures are larger than the server's memory.
fn inline_pictures_take_no_room(port: net.Port) {
  picture = "<img src='data:image/png;base64,{"A".repeat(1 << 20)}'>"
  heard = start_audit(port, "inline.edu").play(fetch => {
    children = children_of(try number_in(fetch)).filter(child => child < 250)
    picture + links_to(children.map(child => "{child}"))
  })

  heard.check_outcome("complete")
}

// Each end tag has an element to close, far below, but a browser ignores it.
fn deep_nesting_takes_no_longer_than_other_html(port: net.Port) {
  html = "<span><div>" + "<i>".repeat(1_000_000) + "</span>".repeat(700_000) + links_to(["#a"])
  heard = start_audit(port, "deep.edu").play(_ => html)
  check(heard.broken == 1, "the link after a million open elements to be checked")
}

fn a_full_server_stops_an_audit_and_recovers(port: net.Port) {
  filler = links_to(List.filled_by(200, i => "mailto:{i}".pad_end(100, 'x')))
  heard = start_audit(port, "endless.edu").play(fetch => filler + try endless_site(fetch))
  heard.check_outcome("out_of_memory")

  _ = tasks.sleep(200ms)  // The server's count of its memory lags a little.
  after = start_audit(port, "endless.edu").play(_ => "")
  after.check_outcome("complete")
}

// Runs audits of uni.edu, where `page` gives the HTML for each request's number. An audit of
// other.edu runs beside them, and is answered once they've ended. Returns each one's outcome.
fn outcomes_beside_another(
  port: net.Port,
  audits: Int,
  assets: Bool,
  page: fn(Int) -> Text,
) -> List<Text> {
  var caller = Caller(port)
  caller.call(Call { audit: "other", home: "https://other.edu/" })
  held = caller.next_fetch()
  for i in 0..audits {
    caller.call(Call { audit: "{i}", home: "https://uni.edu/art/", assets })
  }

  List.filled_by(audits + 1, count => {
    if count == audits { caller.answer(held, "<p>Other") }
    caller.play(fetch => page(fetch.request)).field("outcome")
  })
}

// The ways that under 8 MiB of HTML can fill memory: as it's read, once it's kept, and as each of
// several audits queues its links or takes up the ones that a slow page has held.
table Bulk     | audits: Int | memory: Setting {
  links        | 1           | "200M"
  shared_links | 30          | "200M"
  assets       | 30          | "200M"
  late_links   | 30          | "200M"
  held_links   | 6           | "200M"
  sections     | 1           | "200M"
  attributes   | 1           | "100M"
  nesting      | 1           | "60M"
  names        | 1           | "100M"
}

// Each page has links that no other has, so there's always another.
fn bulky_page(bulk: Bulk, request: Int) -> Text {
  bulk_html = match bulk {
    :links | :shared_links => numbered(399_999, i => "<a href={request}-{i}>")
    :assets => numbered(399_999, i => "<img src={request}-{i}>")
    // The large page comes as an asset, and is only entered when the fifth request's page links to
    // it.
    :late_links => match request {
      2 => return "<img src=large><a href=first>"
      3 => return "<a href=second>"
      5 => return "<a href=large>"
      else => numbered(399_999, i => "<a href={request}-{i}>")
    }
    :held_links => numbered(100_000, i => "<a href=//other.edu#{i}>")
    :sections => numbered(550_000, i => "<br id={i}>")
    :attributes => "<p" + numbered(1_150_000, i => " {i}") + ">"
    :nesting => "<i>".repeat(2_700_000)
    :names => numbered(900_000, i => "<a{i}>")
  }

  bulk_html + "<a href={request}>"
}

fn large_pages_end_only_their_own_audits(port: net.Port, bulk: Bulk) {
  outcomes = outcomes_beside_another(
    port,
    bulk.audits,
    bulk is :assets | :late_links,
    request => bulky_page(bulk, request),
  )
  check(
    outcomes == List<Text>.filled(bulk.audits, "out_of_memory") + ["complete"],
    "{bulk.name} to stop just their own audits, and not {outcomes}",
  )
}

// The reasons for an audit not to check the links on a page that it's given.
table Unentered | outcome: Str {
  other_site    | "complete"
  left_out      | "complete"
  too_deep      | "out_of_clicks"
  only_an_asset | "complete"
}

fn Unentered.call(self, name: Str) -> Call {
  plain = Call { audit: name, home: "https://uni.edu/{name}/" }
  site = "https://uni.edu/"
  match self {
    :other_site => plain
    :left_out => Call { ..plain, site, parts: [Part { pattern: "*/law/*", links: false }] }
    :too_deep => Call { ..plain, site, max_clicks: 1 }
    :only_an_asset => Call { ..plain, site, assets: true }
  }
}

// Two audits lead to the same 3,000 pages, whose 1,200,000 links neither checks. The first is kept
// running by a request that's answered last.
fn unchecked_links_take_no_room(port: net.Port, why: Unentered) {
  start = if why is :only_an_asset { "img src" } else { "a href" }
  home = numbered(3000, i => "<{start}=/law/{i}>") + "<{start}=gone>"
  shared_page = numbered(400, i => "<a href=/n/{i}>")
  counts = ended(why.outcome, pages: 3002, site_pages: 1, broken: 1, unchecked: 0)

  var art = Caller(port)
  art.call(why.call("art"))
  art.answer(art.next_fetch(), home)
  for _ in 0..3000 { art.answer(art.next_fetch(), shared_page) }
  held = art.next_fetch()

  var music = Caller(port)
  music.call(why.call("music"))
  heard = music.play(fetch => if fetch.url.ends_with("/") { home } else { none })
  check(heard.last.contains(counts), "{counts} for {why.name}, and not {heard.last}")
  check(heard.urls == ["https://uni.edu/music/", "https://uni.edu/music/gone"], "two requests")

  art.answer(held, none)
  last = art.play(_ => none).last
  check(last.contains(counts), "{counts} of the first audit for {why.name}, and not {last}")
}

fn main() {
  with_server("2G", port => {
    departments_share_their_pages(port)
    an_endless_site_spends_the_largest_budget(port)
    an_endless_site_spends_the_largest_ration(port)
    a_pattern_of_many_stars_is_quick(port)
    costly_patterns_hold_up_no_other_audit(port)
    a_line_can_be_as_long_as_the_limit(port)
    the_longest_line_can_be_all_assets(port)
    deep_nesting_takes_no_longer_than_other_html(port)
  })

  with_server("200M", a_full_server_stops_an_audit_and_recovers)
  with_server("200M", inline_pictures_take_no_room)
  for why in Unentered.all {
    with_server("200M", port => unchecked_links_take_no_room(port, why))
  }

  for bulk in Bulk.all {
    with_server(bulk.memory, port => large_pages_end_only_their_own_audits(port, bulk))
  }
}
