// Several callers audit a random web at once, and act in a random order. What they're told is
// compared with the model in small_web.tests.
import json
import random
import runtime
import ./exchange { Limits }
import ./protocol { Cancel, NoResponse, Response }
import ./small_web { Scope, Web, home_of, place_at, url_of }

const limits = Limits { per_host: 2, per_caller: 3 }
const caller_count = 3
const audit_count = 5

// An audit's name is its position in `World.audits`.
data Audited {
  caller: Int,
  scope: Scope,
  call: Call,
  reports: Set<Text> = Set(),
  is_over: Bool = false,
}

data Fetching { caller: Int, request: Int, place: Int }

type World {
  web: Web,
  sessions: List<Session>,
  audits: List<Audited> = [],
  fetching: List<Fetching> = [],
  requested: Set<Int> = Set(),
}

fn World.start_audit(edit self, edit rng: random.Rng) {
  (caller, site) = (rng.below(caller_count), rng.below(small_web.site_count))
  scope = Scope { site, is_site_given: rng.chance(0.3) }
  call = Call {
    audit: "{@audits.size}",
    home: url_of(home_of(site)),
    site: if scope.is_site_given { url_of(home_of(site)) } else { none },
    max_pages: if rng.chance(0.3) { rng.between(1, 8) } else { small_web.place_count },
    max_clicks: if rng.chance(0.3) { rng.between(1, 3) } else { 20 },
  }

  @sessions[caller].handle(:audit(call))
  @audits.push(Audited { caller, scope, call })
}

fn World.answer(edit self, position: Int) {
  Fetching { caller, request, place } = @fetching.swap_remove(position)
  @sessions[caller].handle(match @web.places[place] {
    :html(links, has_section) =>
      :page(Response { request, status: 200, html: small_web.html_of(place, links, has_section) })
    :moved(to) => :page(Response { request, status: 302, location: url_of(to) })
    :gone => :page(Response { request, status: 404 })
    :slow => :failed(NoResponse { request, reason: :timeout })
  })
}

// When an audit is abandoned, an outstanding request may be lost or left with nobody to need it.
// That's the only excuse for requesting a page again.
fn World.excuse_outstanding(edit self) {
  for each in @fetching { @requested.swap_remove(each.place) }
}

// The caller disconnects, and a new one takes its place.
fn World.replace_caller(edit self, caller: Int) {
  @sessions[caller] = Session(30s)
  @excuse_outstanding()
  @fetching.retain(each => each.caller != caller)
  for edit audited in @audits {
    if audited.caller == caller { audited.is_over = true }
  }
}

fn World.advance(edit self, caller: Int) {
  _ = @sessions[caller].advance()
  for line in @sessions[caller].take_output().lines() {
    match json.decode<FromServer>(line) {
      :fetch(fetch) =>
        @check_fetch(Fetching { caller, request: fetch.request, place: place_at(fetch.url) })
      :broken(report) => @check_report("broken", report)
      :unchecked(report) => @check_report("unchecked", report)
      :done(done) => @check_done(done)
      :expired(_) | :refused(_) | :error(_) => panic("unexpected: {line}")
    }
  }
}

fn World.check_fetch(edit self, fetch: Fetching) {
  expect @requested.add(fetch.place) and @fetching.all(each => each.place != fetch.place)
  @fetching.push(fetch)
  host = small_web.host_of(fetch.place)
  expect @fetching.count(each => small_web.host_of(each.place) == host) <= limits.per_host
  expect @fetching.count(each => each.caller == fetch.caller) <= limits.per_caller
}

fn World.check_report(edit self, kind: Str, report: protocol.Report) {
  edit audited = @audits[report.audit.to_int() else panic("no such audit")]
  expect not audited.is_over
  path = report.path.map(url => place_at(url))
  expect path.first() == @web.home_page(audited.scope.site) and report.path.last() == report.page
  expect path.size <= audited.call.max_clicks
  for at in 1..path.size { expect @web.can_click(path[at - 1], path[at]) }

  line = "{kind} {report.page} {report.href} {report.reason.name}"
  expect audited.reports.add(line)
  if report.reason is :out_of_pages {
    expect kind == "unchecked" and audited.call.max_pages < small_web.place_count
  } else {
    expect @web.reports(audited.scope, audited.call.max_clicks).has(line)
  }
}

fn World.check_done(edit self, done: Done) {
  edit audited = @audits[done.audit.to_int() else panic("no such audit")]
  expect not replace(edit audited.is_over, true)
  expect done.pages <= audited.call.max_pages
  expect done.broken == audited.reports.count(line => line.starts_with("broken"))
  expect done.broken + done.unchecked == audited.reports.size
  expect (done.outcome is :no_home | :canceled) or @web.home_page(audited.scope.site) is not none
  match done.outcome {
    :complete => expect audited.reports == @web.reports(audited.scope, small_web.place_count)
    :out_of_clicks => {
      expect audited.reports == @web.reports(audited.scope, audited.call.max_clicks)
      expect @web.clicks(audited.scope).any((_, clicks) => clicks == audited.call.max_clicks)
    }
    :out_of_pages => expect done.pages == audited.call.max_pages
    :canceled => {}
    :no_home if done.reason == :out_of_pages => expect done.pages == audited.call.max_pages
    :no_home =>
      expect done.reason is some(reason) and @web.home_fault(audited.scope.site) == reason.name
    :out_of_time | :out_of_memory => panic("unexpected: {done.outcome}")
  }
}

fn play(seed: u64, has_quitters: Bool) {
  var rng = random.new(seed)
  var world = World {
    web: small_web.generate(edit rng),
    sessions: List.filled_by(caller_count, _ => Session(30s)),
  }

  for _ in 0..audit_count { world.start_audit(edit rng) }
  for _ in 0..2000 {
    if world.audits.all(audited => audited.is_over) { break }
    match rng.below(60) {
      0 if has_quitters => world.replace_caller(rng.below(caller_count))
      1 if has_quitters => {
        audited = copy world.audits[rng.below(audit_count)]
        world.sessions[audited.caller].handle(:cancel(Cancel { audit: audited.call.audit }))
        world.excuse_outstanding()
        world.advance(audited.caller)
      }
      2..=25 if not world.fetching.is_empty() => world.answer(rng.below(world.fetching.size))
      else => world.advance(rng.below(caller_count))
    }
  }

  expect world.audits.all(audited => audited.is_over)
}

test "audits that run together agree with the model, and leave nothing behind" (
  seed: u64,
  has_quitters: Bool,
) with Shared = exchange.new(limits) {
  play(seed, has_quitters)
  expect shared_state.read(Shared, state => exchange.is_empty(state))
}

// Starts an audit, and answers its home page with a link to each of this many hosts.
fn session_with_links(count: Int) -> Session {
  var session = Session(30s)
  session.handle(:audit(Call { audit: "art", home: "https://art.edu/" }))
  _ = session.advance()
  html = List.filled_by(count, i => "<a href='//host{i}.org'>").join("")
  session.handle(:page(Response { request: 1, status: 200, html }))
  while session.advance() {}
  _ = session.take_output()
  session
}

test "a caller with more than a batch of requests leaves nothing behind"
    with Shared = exchange.new(limits) {
  session = session_with_links(1200)
  _ = take session
  expect shared_state.read(Shared, state => exchange.is_empty(state))
}

test "an audit that needs or gets a page while memory is short says so"
    with Shared = exchange.new(limits) {
  var session = session_with_links(1)
  runtime.simulate_memory_shortage(true)
  session.handle(
    :page(
      each(
        Response { request: 2, status: 301, location: "/moved" },
        Response { request: 2, status: 200, html: "" },
      )
    )
  )
  while session.advance() {}
  [report, done] =
    session.take_output().lines().map(line => json.decode<FromServer>(line)) else panic("two lines")
  expect report is :unchecked(protocol.Report { reason: :out_of_memory, .. })
  expect done is :done(Done { outcome: :out_of_memory, .. })
}

test "a caller can run only so many audits at once" with Shared = exchange.new(limits) {
  var session = Session(30s)
  for i in 0..=256 {
    session.handle(:audit(Call { audit: "{i}", home: "https://art.edu/" }))
  }

  expect session.take_output()
    == `{"type":"refused","audit":"256","reason":"too_many_audits"}` + "\n"
}
