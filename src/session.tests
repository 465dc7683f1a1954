// Several callers audit a random web as it changes, and act in a random order. What they're asked
// and told is compared with the models in sharing.tests and small_web.tests.
import json
import random
import runtime
import ./exchange { Limits }
import ./parts { Part }
import ./protocol { Cancel, Done, FromServer, NoResponse, Report, Response }
import ./sharing { Sharing }
import ./small_web { Scope, Web, home_of, place_at, url_of }

const request_timeout = 30s
const caller_count = 3
const audit_count = 6

// Reads all that the session has to send.
fn Session.take_output(edit self) -> Text {
  var output = List<u8>()
  @send_output(bytes => {
    output.extend(bytes)
    bytes.size
  })

  output.utf8_lossy()
}

// A round of the connection has found the server up to date with its input.
fn Session.expire_by_now(edit self) {
  @note_round(Intake {}, Clock.monotonic())
  @expire_requests()
}

// An audit's name is its position in `World.audits`.
data Audited {
  caller: Int,
  scope: Scope,
  call: Call,
  deadline: MonotonicTime,
  reports: Set<Text> = Set(),
}

data Fetching { caller: Int, request: Int, place: Int, deadline: MonotonicTime }

type World {
  limits: Limits,
  web: Web,
  sessions: List<Session>,
  audits: List<Audited> = [],
  fetching: List<Fetching> = [],
  expired: List<Fetching> = [],
  requested: Set<Int> = Set(),  // since the last audit started
  sharing: Sharing = Sharing(),
  sockets: List<Socket> = List.filled(caller_count, Socket {}),
}

// `room` is the bytes that still fit, if the caller has stopped reading. `checked` is how much of
// its session's unsent output has been compared with the models, and `cut` is a request that's
// there.
data Socket { room: Int? = none, checked: Int = 0, cut: Int? = none }

// Sends what fits, and returns all the new output that the caller is going to get.
fn World.collect_output(edit self, caller: Int) -> Text {
  edit session = @sessions[caller]
  edit socket = @sockets[caller]
  var output = List<u8>()
  session.send_output(bytes => {
    count = min(bytes.size, socket.room else bytes.size)
    socket.room = socket.room.map(room => room - count)
    output.extend(bytes[..count])
    if count == bytes.size and socket.cut.take() is some(request) {
      for edit each in @fetching {
        if each.caller == caller and each.request == request {
          each.deadline = Clock.monotonic() + request_timeout
        }
      }
    }

    count
  })

  output.extend(session.unsent())
  output[replace(edit socket.checked, session.unsent().size)..].utf8_lossy()
}

fn World.start_audit(edit self, edit rng: random.Rng) {
  (caller, site) = (rng.below(caller_count), rng.below(small_web.site_count))
  var scope = Scope { site, is_site_given: rng.chance(0.3), has_assets: rng.chance(0.5) }
  for _ in 0..if rng.chance(0.5) { rng.between(1, 3) } else { 0 } {
    scope.parts.push(small_web.generate_part(edit rng, site))
  }

  call = Call {
    audit: "{@audits.size}",
    home: url_of(home_of(site)),
    site: if scope.is_site_given { url_of(home_of(site)) } else { none },
    fresh: rng.chance(0.4),
    assets: scope.has_assets,
    max_pages: if rng.chance(0.3) { rng.between(1, 8) } else { small_web.place_count },
    max_clicks: if rng.chance(0.3) { rng.between(1, 3) } else { 20 },
    max_seconds: if rng.chance(0.3) { rng.between(1, 60) } else { 86_400 },
    parts: scope.parts.map(part => Part {
      pattern: small_web.pattern_of(part.region),
      max_pages: part.max_pages,
      links: part.links,
    }),
  }

  @sessions[caller].handle(:audit(call))
  deadline = Clock.monotonic() + Duration.from_seconds(call.max_seconds)
  @audits.push(Audited { caller, scope, call, deadline })
  @sharing.start(call.fresh)
  @requested.clear()
}

fn World.answer(edit self, position: Int) {
  Fetching { caller, request, place, .. } = @fetching.swap_remove(position)
  @sessions[caller].handle(match @web.places[place] {
    :html(links, has_section) =>
      :page(Response { request, status: 200, html: small_web.html_of(place, links, has_section) })
    :moved(to) => :page(Response { request, status: 302, location: url_of(to) })
    :gone => :page(Response { request, status: 404 })
    :slow => :failed(NoResponse { request, reason: :timeout })
    :unknown | :skipped => panic("a generated web has no such place")
  })

  @sharing.settle(place, @web.places[place])
}

// This must change nothing.
fn World.answer_late(edit self, position: Int) {
  Fetching { caller, request, .. } = @expired.swap_remove(position)
  @sessions[caller].handle(:page(Response { request, status: 404 }))
}

// When an audit is abandoned, an outstanding request may be lost or left with nobody to need it.
// Until another audit starts, that's the only reason for requesting a page again.
fn World.allow_repeats_of_outstanding(edit self) {
  for each in @fetching { @requested.swap_remove(each.place) }
}

// The caller disconnects, and a new one takes its place.
fn World.replace_caller(edit self, caller: Int) {
  @sessions[caller] = Session(request_timeout)
  @sockets[caller] = Socket {}
  @allow_repeats_of_outstanding()
  @expired.retain(each => each.caller != caller)
  for number, audited in @audits {
    if audited.caller == caller and @sharing.is_running(number) { @sharing.end(number) }
  }

  for each in @fetching.filter(each => each.caller == caller) { @sharing.lose(each.place) }
  @fetching.retain(each => each.caller != caller)
}

fn World.cancel(edit self, number: Int) {
  Audited { caller, call, .. } = copy @audits[number]
  @sessions[caller].handle(:cancel(Cancel { audit: call.audit }))
  @allow_repeats_of_outstanding()
  @check_output(caller, @collect_output(caller))
  expect not @sharing.is_running(number)
}

fn World.advance(edit self, caller: Int) {
  was_stalled = @sessions[caller].is_stalled()
  turns = @sessions[caller].runs.keys()
  @sessions[caller].expire_by_now()
  _ = @sessions[caller].advance()
  @check_output(caller, @collect_output(caller), turns)

  // Nothing of this caller's outlasts its time.
  now = Clock.monotonic()
  expect @fetching.all(each => each.caller != caller or now < each.deadline)
  if was_stalled { return }

  for number, audited in @audits {
    if audited.caller == caller and @sharing.is_running(number) { expect now < audited.deadline }
  }
}

// An audit's reports come from what it knew before its turn, and the requests from what the audits
// needed in their turns.
fn World.check_output(edit self, caller: Int, output: Str, turns: List<AuditId> = []) {
  messages = output.lines().map(line => json.decode<FromServer>(line))
  for message in messages {
    match message {
      :fetch(_) => {}
      :broken(report) => @check_report("broken", report)
      :unchecked(report) => @check_report("unchecked", report)
      :done(done) => @check_done(done)
      :expired(expired) => @check_expiry(caller, expired.request)
      :refused(_) | :error(_) => panic("unexpected: {output}")
    }
  }

  if messages.last() is some(:fetch(last)) and not @sessions[caller].unsent().is_empty() {
    @sockets[caller].cut = last.request
  }

  for id in turns {
    run = copy @sessions[caller].runs.get(id) else continue
    for url in audit.needed_urls(run.audit) { @sharing.need(number_of(run.name), place_at(url)) }
  }

  for message in messages {
    if message is :fetch(fetch) { @check_fetch(caller, fetch) }
    if message is :unchecked(report) { @check_blame(number_of(report.audit), report.reason.name) }
  }
}

fn number_of(name: Str) -> Int { name.to_int() else panic("no such audit") }

fn World.check_fetch(edit self, caller: Int, fetch: Fetch) {
  place = place_at(fetch.url)
  expect @requested.add(place) and @fetching.all(each => each.place != place)
  expect @sharing.waiting_for(place).any(number => @audits[number].caller == caller)
  @sharing.request(place)
  deadline = Clock.monotonic() + request_timeout
  @fetching.push(Fetching { caller, request: fetch.request, place, deadline })
  expect @load_at_host_of(place) <= @limits.per_host and @load_of(caller) <= @limits.per_caller
}

fn World.load_at_host_of(self, place: Int) -> Int {
  @fetching.count(each => small_web.host_of(each.place) == small_web.host_of(place))
}

fn World.load_of(self, caller: Int) -> Int { @fetching.count(each => each.caller == caller) }

// Once the server has caught up, only a limit that's been reached, or a caller that isn't reading,
// may keep a request from going out.
fn World.catch_up(edit self) {
  loop {
    for caller in 0..caller_count { @advance(caller) }
    if not @sessions.any(session => session.has_news() and not session.is_stalled()) { break }
  }

  for place in 0..small_web.place_count {
    if @fetching.any(each => each.place == place) { continue }
    for number in @sharing.waiting_for(place) {
      expect @load_at_host_of(place) == @limits.per_host
        or @load_of(@audits[number].caller) == @limits.per_caller
        or @sessions[@audits[number].caller].is_stalled()
    }
  }
}

fn World.check_expiry(edit self, caller: Int, request: Int) {
  position = @fetching.find_where(each => each.caller == caller and each.request == request)
  fetch = @fetching.swap_remove(position else panic("only an outstanding request expires"))
  expect Clock.monotonic() >= fetch.deadline
  @sharing.settle(fetch.place, :slow)
  @expired.push(fetch)
}

// The model has one word for whichever budget is spent.
fn in_model_words(word: Str) -> Str {
  if word is "out_of_pages" | "out_of_time" { "cut_off" } else { word }
}

fn World.check_blame(self, number: Int, word: Str) {
  Audited { call, deadline, .. } = @audits[number]
  if word == "out_of_pages" { expect @sharing.needs_of(number).size == call.max_pages }
  if word == "out_of_time" { expect Clock.monotonic() >= deadline }
}

fn World.web_seen_by(self, number: Int) -> Web {
  @sharing.web_seen_by(number).rationed(@audits[number].scope, @sharing.needs_of(number))
}

fn World.check_report(edit self, kind: Str, report: Report) {
  number = number_of(report.audit)
  expect @sharing.is_running(number)
  seen = @web_seen_by(number)
  Audited { scope, call, .. } = copy @audits[number]

  path = report.path.map(url => place_at(url))
  expect path.first() == seen.home_page(scope.site) and report.path.last() == report.page
  expect path.size <= call.max_clicks and path.size == seen.clicks(scope)[place_at(report.page)] + 1
  for at in 1..path.size { expect seen.can_click(path[at - 1], path[at]) }

  reason = in_model_words(report.reason.name)
  line = "{kind} {report.page} {report.href} {reason} {report.trail}"
  expect seen.reports(scope, call.max_clicks).has(line) and @audits[number].reports.add(line)
}

fn World.check_done(edit self, done: Done) {
  number = number_of(done.audit)
  expect @sharing.is_running(number)
  @sharing.end(number)
  if Clock.monotonic() >= @audits[number].deadline { @allow_repeats_of_outstanding() }
  seen = @web_seen_by(number)
  Audited { scope, call, reports, .. } = @audits[number]

  needs = @sharing.needs_of(number)
  expect done.pages == needs.size <= call.max_pages
  expect seen.wanted(scope, call.max_clicks).has_all(needs)
  expect done.broken == reports.count(line => line.starts_with("broken"))
  expect done.broken + done.unchecked == reports.size
  site_pages = seen.pages_to_check(scope, call.max_clicks).size
  expect done.site_pages <= site_pages
  @check_parts(done)
  if done.outcome is :canceled { return }

  expect done.site_pages == site_pages
  words = [done.outcome.name, done.reason?.name else ""]
  expect words.map(word => copy in_model_words(word)).join(" ").trim()
    == seen.outcome(scope, call.max_clicks)
  for word in words { @check_blame(number, word) }
  expect reports == seen.reports(scope, call.max_clicks)
}

fn World.check_parts(self, done: Done) {
  number = number_of(done.audit)
  Audited { scope, call, .. } = @audits[number]
  expect (done.parts is none) == call.parts.is_empty()
  counts = done.parts else return
  expect counts.map(part => part.pattern) == call.parts.map(part => part.pattern)

  seen = @web_seen_by(number)
  for at, part in counts {
    expect part.pages == seen.pages_in(scope, at, @sharing.needs_of(number))
    if scope.parts[at].max_pages is some(ration) { expect part.pages <= ration }
    skipped = seen.skipped_by(scope, call.max_clicks, at)
    expect part.skipped == skipped or (done.outcome is :canceled and part.skipped < skipped)
  }
}

fn World.is_over(self) -> Bool {
  @audits.size == audit_count and every number in 0..audit_count { not @sharing.is_running(number) }
}

// How many of every 60 turns start an audit. With none, they all start together.
table Pace | starts: Int {
  together | 0
  quick    | 6
  slow     | 1
}

type SmallLimit = Int where 1 <= it <= 3

fn play(
  seed: u64,
  limits: Limits,
  pace: Pace,
  has_quitters: Bool,
  has_delays: Bool,
  has_pauses: Bool,
) {
  var rng = random.new(seed)
  var world = World {
    limits,
    web: small_web.generate(edit rng),
    sessions: List.filled_by(caller_count, _ => Session(request_timeout)),
  }

  for _ in 0..if pace is :together { audit_count } else { 1 } { world.start_audit(edit rng) }
  for _ in 0..4000 {
    if world.is_over() { break }
    if world.audits.size < audit_count and rng.below(60) < pace.starts {
      world.start_audit(edit rng)
    }

    match rng.below(60) {
      0 if has_quitters => world.replace_caller(rng.below(caller_count))
      1 if has_quitters => world.cancel(rng.below(world.audits.size))
      2..=25 if not world.fetching.is_empty() => world.answer(rng.below(world.fetching.size))
      26..=29 => {
        place = rng.below(small_web.place_count)
        world.web.places[place] = small_web.generate_place(edit rng, place)
      }
      30..=33 if has_delays => _ = tasks.sleep(Duration.from_seconds(rng.between(1, 15)))
      34..=36 if not world.expired.is_empty() => world.answer_late(rng.below(world.expired.size))
      37..=40 => world.catch_up()
      41 | 42 if has_pauses => world.sockets[rng.below(caller_count)].room = rng.below(300)
      43 | 44 if has_pauses => world.sockets[rng.below(caller_count)].room = none
      else => world.advance(rng.below(caller_count))
    }
  }

  expect world.is_over()
}

test "audits that overlap in any way agree with the model, and leave nothing behind" (
  seed: u64,
  per_host: SmallLimit,
  per_caller: SmallLimit,
  pace: Pace,
  has_quitters: Bool,
  has_delays: Bool,
  has_pauses: Bool,
) with Shared = exchange.new(Limits { per_host, per_caller }) {
  play(seed, Limits { per_host, per_caller }, pace, has_quitters, has_delays, has_pauses)
  expect shared_state.read(Shared, state => exchange.is_empty(state))
}

const fixed_limits = Limits { per_host: 2, per_caller: 3 }

// Starts an audit, and answers its home page with a link to each of this many hosts.
fn session_with_links(count: Int) -> Session {
  var session = Session(30s)
  session.handle(:audit(Call { audit: "art", home: "https://art.edu/" }))
  _ = session.advance()
  html = List.filled_by(count, i => "<a href='//host{i}.org'>").join("")
  session.handle(:page(Response { request: 1, status: 200, html }))
  while session.advance() {}
  _ = session.take_output()
  session
}

test "a caller with more than a batch of requests leaves nothing behind"
    with Shared = exchange.new(fixed_limits) {
  session = session_with_links(1200)
  _ = take session
  expect shared_state.read(Shared, state => exchange.is_empty(state))
}

test "an audit that needs or gets a page while memory is short says so"
    with Shared = exchange.new(fixed_limits) {
  var session = session_with_links(1)
  runtime.simulate_memory_shortage(true)
  session.handle(
    :page(
      each(
        Response { request: 2, status: 301, location: "/moved" },
        Response { request: 2, status: 200, html: "" },
      )
    )
  )
  while session.advance() {}
  [report, done] =
    session.take_output().lines().map(line => json.decode<FromServer>(line)) else panic("two lines")
  expect report is :unchecked(Report { reason: :out_of_memory, .. })
  expect done is :done(Done { outcome: :out_of_memory, .. })
}

test "an audit that's short of memory only reports its open links if it has a thousand or fewer"
    with Shared = exchange.new(fixed_limits) {
  (count, reports) = each((1000, 1000), (1001, 0))
  var session = session_with_links(count)
  runtime.simulate_memory_shortage(true)
  session.handle(:page(Response { request: 2, status: 200, html: "" }))
  while session.advance() {}
  messages = session.take_output().lines().map(line => json.decode<FromServer>(line))
  expect messages.size == reports + 1
  expect messages.last() is some(:done(Done { outcome: :out_of_memory, .. }))
}

test "an audit that starts once memory has recovered isn't told that it's short"
    with Shared = exchange.new(fixed_limits) {
  var early = session_with_links(2), late = Session(30s)
  runtime.simulate_memory_shortage(true)
  early.handle(:page(Response { request: 2, status: 200, html: "" }))
  while early.advance() {}
  runtime.simulate_memory_shortage(false)

  late.handle(:audit(Call { audit: "law", home: "https://host0.org/" }))
  for _ in 0..2 { _ = late.advance() }
  expect late.take_output() == `{"type":"fetch","request":1,"url":"https://host0.org/"}` + "\n"
  expect early.take_output().contains(`"outcome":"out_of_memory"`)
}

test "an audit with no room for its home page doesn't blame that page"
    with Shared = exchange.new(fixed_limits) {
  var session = Session(30s)
  session.handle(:audit(Call { audit: "art", home: "https://art.edu/" }))
  _ = session.advance()
  _ = session.take_output()
  runtime.simulate_memory_shortage(true)
  session.handle(:page(Response { request: 1, status: 200, html: "" }))
  _ = session.advance()
  expect json.decode<FromServer>(session.take_output())
    is :done(Done { outcome: :out_of_memory, reason: none, .. })
}

test "a page that there's no room for stops the audits that would have used it, and no others"
    with Shared = exchange.new(fixed_limits) {
  var sessions = List.filled_by(3, _ => Session(30s))
  for at, edit session in sessions {
    session.handle(:audit(Call { audit: "art", home: "https://art.edu/", fresh: at == 2 }))
    _ = session.advance()
    _ = session.take_output()
  }

  sessions[0].settle(1, none)
  for edit session in sessions { _ = session.advance() }
  for edit session in sessions[..2] {
    expect json.decode<FromServer>(session.take_output())
      is :done(Done { outcome: :out_of_memory, reason: none, .. })
  }

  expect sessions[2].take_output() == `{"type":"fetch","request":1,"url":"https://art.edu/"}` + "\n"
  sessions.clear()
  expect shared_state.read(Shared, state => exchange.is_empty(state))
}

test "a caller can run only so many audits at once" with Shared = exchange.new(fixed_limits) {
  var session = Session(30s)
  for i in 0..=256 {
    session.handle(:audit(Call { audit: "{i}", home: "https://art.edu/" }))
  }

  expect session.take_output()
    == `{"type":"refused","audit":"256","reason":"too_many_audits"}` + "\n"
}

// Half a minute passes, in which the server doesn't read all that the caller has to send.
fn Session.fall_behind(edit self) {
  _ = tasks.sleep(30s)
  @note_round(Intake { bytes: protocol.max_line_size }, Clock.monotonic())
}

fn Session.has_expiry(edit self, request: Int) -> Bool {
  @expire_by_now()
  _ = @advance()
  @take_output().contains(protocol.encode(:expired(Expired { request })))
}

fn gone(request: Int) -> Text {
  json.encode<FromCaller>(:page(Response { request, status: 404 }))
}

test "a late request isn't excused once the caller has answered one that went out after its time"
    with Shared = exchange.new(fixed_limits) {
  var session = session_with_links(4)
  session.fall_behind()
  session.handle_line(gone(3))
  expect not session.has_expiry(2)

  session.handle_line(gone(5))
  expect session.has_expiry(2)
}

test "a late request isn't excused for ever by lines that answer nothing"
    with Shared = exchange.new(fixed_limits) {
  var session = session_with_links(1)
  session.fall_behind()
  longest = gone(99).pad_end(protocol.max_line_size)
  for _ in 0..4 { session.handle_line(longest) }
  expect not session.has_expiry(2)

  session.handle_line(gone(99))
  expect session.has_expiry(2)
}
