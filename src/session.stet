// One caller's audits and outstanding requests. The crawls belong to the caller's own task, and
// only advance as fast as it reads what they find.
import shared_state
import tasks
import ./address
import ./answer { Answer }
import ./audit { Audit, Budget, Cutoff, Ending, Finding }
import ./exchange { Exchange, Shared }
import ./inboxes { AuditId, CallerId }
import ./output { Output }
import ./parts { Parts }
import ./protocol { AuditName, Call, Done, Expired, Fetch, FromCaller, Refusal, Refused, Response }
import ./timers { Intake, Timers }
import ./upkeep

const max_audits = 256
const max_pages = 100_000
const max_clicks = 100
const max_seconds = 24 * 60 * 60

// What one audit may do before the others get a turn, and the output is sent.
const steps_per_turn = 1000
const output_per_turn = 16 << 10

// Matching a long URL against many patterns can take as long as hundreds of other steps. So an
// audit with parts has its turns timed too.
const time_per_turn = 2ms

// The most bytes that a link takes in an audit's queues, which is while one doubles in size.
const queued_link_size = 72

data Run {
  name: AuditName,
  audit: Audit,
  deadline: MonotonicTime,
  broken: Int = 0,
  unchecked: Int = 0,
}

// However the connection ends, even in a panic, its Session is dropped and that runs the cleanup.
pub unique type Session {
  pub readonly caller: CallerId,
  runs: Map<AuditId, Run> = Map(),
  requests: Map<Int, Text> = Map(),  // the URL of each one that's outstanding
  timers: Timers,
  output: Output = Output(),
} cleanup upkeep.remove_caller(caller)

pub fn Session.new(timeout: Duration) -> Session {
  caller = shared_state.change(Shared, (state, _) => state.add_caller())
  Session { caller, timers: Timers(timeout, Clock.monotonic()) }
}

pub fn Session.unsent(self) -> [u8] { @output.unsent() }

// While the socket takes no more, the audits wait, and the caller gets no new requests.
pub fn Session.is_stalled(self) -> Bool { @output.is_stalled() }

// Offers the output to `write`, which says how much of it the socket took.
pub fn Session.send_output<E>(edit self, write: fn([u8]) -> Size fails E) {
  if @is_stalled() {
    if not @output.flush(write) { return }
    @resume()
  }

  if not @unsent().is_empty() and not @output.flush(write) { @stall() }
}

// Gives back the requests that haven't begun to go out, so that they hold no places at their hosts.
fn Session.stall(edit self) {
  var urls = List<Text>()
  for request in @output.stall() {
    urls.push(@close_request(request) else panic("it has only just been made"))
  }

  shared_state.change(Shared, (state, tx) => state.stall(edit tx, @caller, urls))
}

fn Session.resume(edit self) {
  if @output.resume() is some(cut) and @requests.has(cut) { @timers.start(cut, Clock.monotonic()) }

  shared_state.change(Shared, (state, tx) => state.resume(edit tx, @caller))

  // These go ahead of more reports, or a caller that's only a little slow might never get any.
  @send_requests()
}

pub fn Session.handle_line(edit self, line: [u8]) {
  message = protocol.decode(line)
  @timers.note_line(line.size, protocol.request_answered_by(message))
  @handle(message)
}

fn Session.handle(edit self, message: FromCaller) {
  match message {
    :audit(call) => @start(call) catch reason {
      @output.say(:refused(Refused { audit: call.audit, reason }))
    }
    :cancel(cancel) => if @id_of(cancel.audit) is some(id) {
      @finish(id, Ending { outcome: :canceled })
    }
    :page(response) => if @requests.get(response.request) is some(url) {
      @read_response(url, response)
    }
    :failed(failure) => @settle(failure.request, answer.of_failure(failure.reason))
  }
}

fn Session.start(edit self, call: Call) fails Refusal {
  if @id_of(call.audit) is not none { fail :name_in_use }
  if @runs.size >= max_audits { fail :too_many_audits }
  if not 1 <= call.max_pages <= max_pages { fail :bad_budget }
  if not 1 <= call.max_clicks <= max_clicks { fail :bad_budget }
  if not 1 <= call.max_seconds <= max_seconds { fail :bad_budget }

  home = absolute_url(call.home) else fail :bad_home
  var site: Text? = none
  if call.site is some(given) { site = absolute_url(given) else fail :bad_site }
  parts = Parts.of(call.parts) else fail :bad_parts

  budget = Budget { pages: call.max_pages, clicks: call.max_clicks }
  id = shared_state.change(Shared, (state, _) => state.add_audit(@caller, call.fresh))
  deadline = Clock.monotonic() + Duration.from_seconds(call.max_seconds)
  crawl = Audit(home, site, budget, parts, checks_assets: call.assets)
  @runs[id] = Run { name: call.audit, audit: crawl, deadline }
}

fn Session.id_of(self, name: Str) -> AuditId? {
  @runs.keys().first_where(id => @runs[id].name == name)
}

fn absolute_url(text: Str) -> Text? {
  if address.resolve(none, text) is :web(found) { found.url } else { none }
}

// Reading a page can take many times its size, so that's done where running out of memory stops
// nothing else.
fn Session.read_response(edit self, url: Str, response: Response) {
  Response { request, status, location, html } = response
  loop {
    given = tasks.isolated(() => answer.of_response(url, status, location, html)) catch report {
      match report.reason {
        :memory if upkeep.drop_spares() => continue
        :memory => break
        :canceled | :shutdown => return  // The connection is about to close.
        :panic | :cpu => panic("a page couldn't be read")
      }
    }

    if given is not :page(_) or upkeep.make_room() { return @settle(request, given) }
    break
  }

  // The page has been freed by now. Near the memory limit, the exchange would refuse the change.
  @settle(request, none)
}

// An answer is ignored unless its request is outstanding on this connection. `given` is none if
// there's no room for it.
fn Session.settle(edit self, request: Int, given: Answer?) {
  proved require given is not some(real) or not answer.is_stand_in(real)
  claim before Exchange.settle(_, _, caller, url, _) {
    caller == old @caller and (old @requests).get(request) == url
  }

  claim before Exchange.discard(_, _, caller, url) {
    caller == old @caller and (old @requests).get(request) == url
  }

  url = @close_request(request) else return
  shared_state.change(Shared, (state, tx) => match given {
    some(real) => state.settle(edit tx, @caller, url, real)
    none => state.discard(edit tx, @caller, url)
  })
}

// Returns the request's URL, if it was outstanding.
fn Session.close_request(edit self, request: Int) -> Text? {
  @timers.stop(request)
  @requests.swap_remove(request)
}

// Whether the exchange has something for `advance` to collect.
pub fn Session.has_news(self) -> Bool {
  shared_state.read(Shared, state => state.has_deliveries(@caller) or state.has_requests(@caller))
}

// When a request or an audit next needs a round of the connection. It's none for an idle session.
pub fn Session.next_round_by(self, now: MonotonicTime) -> MonotonicTime? {
  for_requests = @timers.next_round_by(now)
  if @is_stalled() { return for_requests }
  [for_requests, @runs.map((_, run) => run.deadline).min()].filter_map(time => time).min()
}

// The connection has handled the caller's input up to `now`.
pub fn Session.note_round(edit self, intake: Intake, now: MonotonicTime) {
  @timers.note_round(intake, now)
}

pub fn Session.expire_requests(edit self) {
  for request in @timers.late_requests() {
    @output.say(:expired(Expired { request }))
    shared_state.change(Shared, (state, _) => state.give_way(@caller, @requests[request]))
    @settle(request, answer.of_failure(:timeout))
  }
}

// Gives each audit a turn, and returns whether any has more to do at once.
pub fn Session.advance(edit self) -> Bool {
  if @is_stalled() { return false }
  @collect_answers()

  var is_busy = false
  for id in @runs.keys() {
    if @take_turn(id) { is_busy = true }
    _ = tasks.yield_now()
  }

  @send_requests()
  is_busy
}

// An audit that has no room for a page is stopped, which frees the pages that only it was holding.
fn Session.collect_answers(edit self) {
  deliveries = shared_state.change(Shared, (state, _) => state.take_deliveries(@caller))
  has_room = deliveries.all(delivery => delivery.answer is not some(:page(_))) or upkeep.make_room()
  for delivery in take deliveries {
    if not @runs.has(delivery.audit) { continue }
    if delivery.answer is some(given) and (has_room or given is not :page(_)) {
      @learn(delivery.audit, delivery.url, given)
    } else {
      @stop(delivery.audit, :memory)
    }
  }
}

fn Session.learn(edit self, id: AuditId, url: Str, given: Answer) {
  if @take_on_links(id, @runs[id].audit.checks_held_by(url)) { @runs[id].audit.learn(url, given) }
}

// Returns whether there's room to queue an audit's backlog and this many more links. If there
// isn't, the audit ends at once, since even a stopped one queues its links in order to report them.
fn Session.take_on_links(edit self, id: AuditId, count: Int) -> Bool {
  backlog = @runs[id].audit.backlog() + count
  if backlog <= steps_per_turn or upkeep.make_room_to_queue(backlog * queued_link_size) {
    return true
  }

  @finish(id, Ending { outcome: :out_of_memory })
  false
}

// The caller is sent just the requests that the exchange gives it, each once. So what's proved of
// the exchange's requests holds of the ones that callers get.
fn Session.send_requests(edit self) {
  claim take_requests.calls.size == 1
  claim before Session.send_fetch(_, url) {
    last take_requests(caller) returned urls
      and caller == old @caller
      and urls.get(Session.send_fetch.calls.size) == url
  }

  claim last take_requests returned urls and Session.send_fetch.calls.size == urls.size

  for url in take_requests(@caller) { @send_fetch(url) }
}

fn take_requests(caller: CallerId) -> List<Text> {
  claim any Exchange.take_requests(_, _, taker) returned urls { taker == caller and urls == result }

  shared_state.change(Shared, (state, tx) => state.take_requests(edit tx, caller))
}

fn Session.send_fetch(edit self, url: Str) {
  spec number = (old @output).last_request + 1
  claim @output.last_request == number and @requests.get(number) == url
  claim @output.text == (old @output).text + protocol.encode(:fetch(Fetch { request: number, url }))

  request = @output.add_fetch(url)
  @requests[request] = url
  @timers.start(request, Clock.monotonic())
}

// Returns whether the audit was stopped with more to do.
fn Session.take_turn(edit self, id: AuditId) -> Bool {
  if Clock.monotonic() >= @runs[id].deadline { @stop(id, :time) }

  // Other audits may have taken its room since its last turn.
  if not @runs.has(id) or not @take_on_links(id, 0) { return false }

  output_limit = @output.text.size + output_per_turn
  has_parts = not @runs[id].audit.parts.list.is_empty()
  time_limit = if has_parts { Clock.monotonic() + time_per_turn } else { none }
  var needed = List<Text>(), is_busy = true
  for _ in 0..steps_per_turn {
    new_links = @runs[id].audit.checks_to_come()
    if new_links > 0 and not @take_on_links(id, new_links) { return false }

    match @runs[id].audit.step() {
      :need(url) => needed.push(url)
      :found(finding) => @report(id, finding)
      :working => {}
      :waiting => is_busy = false
      :ended(ending) => {
        @finish(id, ending)
        return false
      }
    }

    if not is_busy or @output.text.size >= output_limit { break }
    if time_limit is some(limit) and Clock.monotonic() >= limit { break }
  }

  if needed.is_empty() { return is_busy }
  if not upkeep.make_room() {
    @stop(id, :memory)
    return true
  }

  shared_state.change(Shared, (state, tx) => {
    for url in needed { state.need(edit tx, id, url) }
  })

  is_busy
}

// The audit leaves the exchange at once, so that nothing is requested for it while it winds up.
fn Session.stop(edit self, id: AuditId, cutoff: Cutoff) {
  if not @take_on_links(id, @runs[id].audit.checks_held()) { return }
  @runs[id].audit.stop(cutoff)
  upkeep.remove_audit(id)
}

fn Session.report(edit self, id: AuditId, take finding: Finding) {
  edit run = @runs[id]
  if finding.problem.reason.is_broken { run.broken += 1 } else { run.unchecked += 1 }
  @output.say(protocol.report(run.name, finding))
}

fn Session.finish(edit self, id: AuditId, ending: Ending) {
  run = @runs.swap_remove(id) else panic("only a running audit finishes")
  upkeep.remove_audit(id)
  @output.say(:done(Done {
    audit: run.name,
    outcome: ending.outcome,
    reason: ending.home_problem?.reason,
    status: ending.home_problem?.status,
    pages: run.audit.pages_needed(),
    site_pages: run.audit.site_pages(),
    broken: run.broken,
    unchecked: run.unchecked,
    parts: protocol.counts_of(run.audit.parts),
  }))
}
