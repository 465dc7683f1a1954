// One caller's audits and outstanding requests. The crawls belong to the caller's own task, and
// only advance as fast as it reads what they find.
import shared_state
import tasks
import ./answer { Answer }
import ./audit { Ending }
import ./audit_run { NoRoom, Run }
import ./exchange { Exchange, Shared }
import ./inboxes { AuditId, CallerId }
import ./output { Output }
import ./protocol { Call, Expired, Fetch, FromCaller, Refusal, Refused, Response }
import ./timers { Intake, Timers }
import ./upkeep

const max_audits = 256
const out_of_memory = Ending { outcome: :out_of_memory }

// However the connection ends, even in a panic, its Session is dropped and that runs the cleanup.
pub unique type Session {
  pub readonly caller: CallerId,
  runs: Map<AuditId, Run> = Map(),
  requests: Map<Int, Text> = Map(),  // the URL of each one that's outstanding
  timers: Timers,
  output: Output = Output(),
} cleanup upkeep.remove_caller(caller)

pub fn Session.new(timeout: Duration) -> Session {
  caller = shared_state.change(Shared, (state, _) => state.add_caller())
  Session { caller, timers: Timers(timeout, Clock.monotonic()) }
}

pub fn Session.unsent(self) -> [u8] { @output.unsent() }

// While the socket takes no more, the audits wait, and the caller gets no new requests.
pub fn Session.is_stalled(self) -> Bool { @output.is_stalled() }

// Offers the output to `write`, which says how much of it the socket took.
pub fn Session.send_output<E>(edit self, write: fn([u8]) -> Size fails E) {
  if @is_stalled() {
    if not @output.flush(write) { return }
    @resume()
  }

  if not @unsent().is_empty() and not @output.flush(write) { @stall() }
}

// Gives back the requests that haven't begun to go out, so that they hold no places at their hosts.
fn Session.stall(edit self) {
  var urls = List<Text>()
  for request in @output.stall() {
    urls.push(@close_request(request) else panic("it has only just been made"))
  }

  shared_state.change(Shared, (state, tx) => state.stall(edit tx, @caller, urls))
}

fn Session.resume(edit self) {
  if @output.resume() is some(cut) and @requests.has(cut) { @timers.start(cut, Clock.monotonic()) }
  shared_state.change(Shared, (state, tx) => state.resume(edit tx, @caller))

  // These go ahead of more reports, or a caller that's only a little slow might never get any.
  @send_requests()
}

pub fn Session.handle_line(edit self, line: [u8]) {
  message = protocol.decode(line)
  @timers.note_line(line.size, protocol.request_answered_by(message))
  @handle(message)
}

fn Session.handle(edit self, message: FromCaller) {
  match message {
    :audit(call) => @start(call) catch reason {
      @output.say(:refused(Refused { audit: call.audit, reason }))
    }
    :cancel(cancel) => if @id_of(cancel.audit) is some(id) {
      @finish(id, Ending { outcome: :canceled })
    }
    :page(response) => if @requests.get(response.request) is some(url) {
      @read_response(url, response)
    }
    :failed(failure) => @settle(failure.request, answer.of_failure(failure.reason))
  }
}

fn Session.start(edit self, call: Call) fails Refusal {
  if @id_of(call.audit) is not none { fail :name_in_use }
  if @runs.size >= max_audits { fail :too_many_audits }
  run = Run.start(@caller, call)
  @runs[run.id] = run
}

fn Session.id_of(self, name: Str) -> AuditId? {
  @runs.keys().first_where(id => @runs[id].name == name)
}

// Reading a page can take many times its size, so that's done where running out of memory stops
// nothing else.
fn Session.read_response(edit self, url: Str, response: Response) {
  Response { request, status, location, html } = response
  loop {
    given = tasks.isolated(() => answer.of_response(url, status, location, html)) catch report {
      match report.reason {
        :memory if upkeep.drop_spares() => continue
        :memory => break
        :canceled | :shutdown => return  // The connection is about to close.
        :panic | :cpu => panic("a page couldn't be read")
      }
    }

    if given is not :page(_) or upkeep.make_room() { return @settle(request, given) }
    break
  }

  // The page has been freed by now. Near the memory limit, the exchange would refuse the change.
  @settle(request, none)
}

// An answer is ignored unless its request is outstanding on this connection. `given` is none if
// there's no room for it.
fn Session.settle(edit self, request: Int, given: Answer?) {
  proved require given is not some(real) or not answer.is_stand_in(real)
  claim before Exchange.settle(_, _, caller, url, _) {
    caller == old @caller and (old @requests).get(request) == url
  }

  claim before Exchange.discard(_, _, caller, url) {
    caller == old @caller and (old @requests).get(request) == url
  }

  url = @close_request(request) else return
  shared_state.change(Shared, (state, tx) => match given {
    some(real) => state.settle(edit tx, @caller, url, real)
    none => state.discard(edit tx, @caller, url)
  })
}

// Returns the request's URL, if it was outstanding.
fn Session.close_request(edit self, request: Int) -> Text? {
  @timers.stop(request)
  @requests.swap_remove(request)
}

// Whether the exchange has something for `advance` to collect.
pub fn Session.has_news(self) -> Bool {
  shared_state.read(Shared, state => state.has_deliveries(@caller) or state.has_requests(@caller))
}

// When a request or an audit next needs a round of the connection. It's none for an idle session.
pub fn Session.next_round_by(self, now: MonotonicTime) -> MonotonicTime? {
  for_requests = @timers.next_round_by(now)
  if @is_stalled() { return for_requests }
  [for_requests, @runs.map((_, run) => run.deadline).min()].filter_map(time => time).min()
}

// The connection has handled the caller's input up to `now`.
pub fn Session.note_round(edit self, intake: Intake, now: MonotonicTime) {
  @timers.note_round(intake, now)
}

pub fn Session.expire_requests(edit self) {
  for request in @timers.late_requests() {
    @output.say(:expired(Expired { request }))
    shared_state.change(Shared, (state, _) => state.give_way(@caller, @requests[request]))
    @settle(request, answer.of_failure(:timeout))
  }
}

// Gives each audit a turn, and returns whether any has more to do at once.
pub fn Session.advance(edit self) -> Bool {
  if @is_stalled() { return false }
  @collect_answers()

  var is_busy = false
  for id in @runs.keys() {
    turn = @runs[id].take_turn(edit @output) catch NoRoom {} { :ended(out_of_memory) }
    match turn {
      :busy => is_busy = true
      :waiting => {}
      :ended(ending) => @finish(id, ending)
    }

    _ = tasks.yield_now()
  }

  @send_requests()
  is_busy
}

fn Session.collect_answers(edit self) {
  deliveries = shared_state.change(Shared, (state, _) => state.take_deliveries(@caller))
  has_room = deliveries.all(delivery => delivery.answer is not some(:page(_))) or upkeep.make_room()
  for delivery in take deliveries {
    edit run = @runs.get(delivery.audit) else continue
    given = if has_room or delivery.answer is not some(:page(_)) { delivery.answer } else { none }
    run.receive(delivery.url, given) catch NoRoom {} { @finish(delivery.audit, out_of_memory) }
  }
}

fn Session.finish(edit self, id: AuditId, ending: Ending) {
  run = @runs.swap_remove(id) else panic("only a running audit finishes")
  @output.say(:done(run.finish(ending)))
}

// The caller is sent just the requests that the exchange gives it, each once. So what's proved of
// the exchange's requests holds of the ones that callers get.
fn Session.send_requests(edit self) {
  claim take_requests.calls.size == 1
  claim before Session.send_fetch(_, url) {
    last take_requests(caller) returned urls
      and caller == old @caller
      and urls.get(Session.send_fetch.calls.size) == url
  }

  claim last take_requests returned urls and Session.send_fetch.calls.size == urls.size

  for url in take_requests(@caller) { @send_fetch(url) }
}

fn take_requests(caller: CallerId) -> List<Text> {
  claim any Exchange.take_requests(_, _, taker) returned urls { taker == caller and urls == result }

  shared_state.change(Shared, (state, tx) => state.take_requests(edit tx, caller))
}

fn Session.send_fetch(edit self, url: Str) {
  spec number = (old @output).last_request + 1
  claim @output.last_request == number and @requests.get(number) == url
  claim @output.text == (old @output).text + protocol.encode(:fetch(Fetch { request: number, url }))

  request = @output.add_fetch(url)
  @requests[request] = url
  @timers.start(request, Clock.monotonic())
}
