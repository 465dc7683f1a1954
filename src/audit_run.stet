// One audit as a session runs it: its call, its turns, and the memory that its queues may take.
import shared_state
import ./address
import ./answer { Answer }
import ./audit { Audit, Budget, Cutoff, Ending, Finding, Work }
import ./exchange { Shared }
import ./inboxes { AuditId, CallerId }
import ./output { Output }
import ./parts { Parts }
import ./protocol { AuditName, Call, Done, Refusal }
import ./upkeep

const max_pages = 100_000
const max_clicks = 100
const max_seconds = 24 * 60 * 60

// What one audit may do before the others get a turn, and the output is sent.
const steps_per_turn = 1000
const output_per_turn = 16 << 10

// Matching a long URL against many patterns can take as long as hundreds of other steps. So an
// audit with parts has its turns timed too.
const time_per_turn = 2ms

// A backlog of up to this many checks is always allowed, so that a small audit can still report its
// links when memory is short.
const small_backlog = 1000

// The most bytes that a check takes in an audit's queues, which is while one doubles in size.
const queued_check_size = 72

pub type Run {
  pub readonly id: AuditId,
  pub readonly name: AuditName,
  pub readonly audit: Audit,
  pub readonly deadline: MonotonicTime,
  broken: Int = 0,
  unchecked: Int = 0,
}

// How a turn leaves an audit. One that's busy has more to do at once.
pub type Turn = busy | waiting | ended(Ending)

// There's no room for an audit's queues. It has to be ended at once, since even a stopped one
// queues its links in order to report them.
pub data NoRoom {}

// Adds the audit to the exchange, unless its call has to be refused.
pub fn Run.start(caller: CallerId, call: Call) -> Run fails Refusal {
  if not 1 <= call.max_pages <= max_pages { fail :bad_budget }
  if not 1 <= call.max_clicks <= max_clicks { fail :bad_budget }
  if not 1 <= call.max_seconds <= max_seconds { fail :bad_budget }

  home = absolute_url(call.home) else fail :bad_home
  var site: Text? = none
  if call.site is some(given) { site = absolute_url(given) else fail :bad_site }
  parts = Parts.of(call.parts) else fail :bad_parts

  budget = Budget { pages: call.max_pages, clicks: call.max_clicks }
  Run {
    id: shared_state.change(Shared, (state, _) => state.add_audit(caller, call.fresh)),
    name: call.audit,
    audit: Audit(home, site, budget, parts, checks_assets: call.assets),
    deadline: Clock.monotonic() + Duration.from_seconds(call.max_seconds),
  }
}

fn absolute_url(text: Str) -> Text? {
  if address.resolve(none, text) is :web(found) { found.url } else { none }
}

// `given` is none if there's no room for the URL's answer. That stops the audit, which frees the
// pages that only it was holding.
pub fn Run.receive(edit self, url: Str, given: Answer?) fails NoRoom {
  real = given else return @stop(:memory)
  @make_room_for(:learn(url))
  @audit.learn(url, real)
}

// The audit leaves the exchange at once, so that nothing is requested for it while it winds up.
fn Run.stop(edit self, cutoff: Cutoff) fails NoRoom {
  @make_room_for(:stop)
  @audit.stop(cutoff)
  upkeep.remove_audit(@id)
}

pub fn Run.take_turn(edit self, edit output: Output) -> Turn fails NoRoom {
  if Clock.monotonic() >= @deadline { @stop(:time) }

  output_limit = output.text.size + output_per_turn
  time_limit = if @audit.parts.list.is_empty() { none } else { Clock.monotonic() + time_per_turn }
  var needed = List<Text>(), turn = Turn.busy
  for count in 0..steps_per_turn {
    // Other audits may have taken its room since its last turn.
    if count == 0 or @audit.checks_queued_by(:step) > 0 { @make_room_for(:step) }

    match @audit.step() {
      :need(url) => needed.push(url)
      :found(finding) => @report(finding, edit output)
      :working => {}
      :waiting => turn = :waiting
      :ended(ending) => return :ended(ending)
    }

    if turn is :waiting or output.text.size >= output_limit { break }
    if time_limit is some(limit) and Clock.monotonic() >= limit { break }
  }

  if needed.is_empty() { return turn }
  if not upkeep.make_room() {
    @stop(:memory)
    return :busy
  }

  shared_state.change(Shared, (state, tx) => {
    for url in needed { state.need(edit tx, @id, url) }
  })

  turn
}

fn Run.make_room_for(self, work: Work) fails NoRoom {
  backlog = @audit.backlog() + @audit.checks_queued_by(work)
  if backlog > small_backlog and not upkeep.make_room_to_queue(backlog * queued_check_size) {
    fail NoRoom {}
  }
}

fn Run.report(edit self, take finding: Finding, edit output: Output) {
  if finding.problem.reason.is_broken { @broken += 1 } else { @unchecked += 1 }
  output.say(protocol.report(@name, finding))
}

// Takes the audit out of the exchange, and returns its last message.
pub fn Run.finish(take self, ending: Ending) -> Done {
  upkeep.remove_audit(@id)
  Done {
    audit: @name,
    outcome: ending.outcome,
    reason: ending.home_problem?.reason,
    status: ending.home_problem?.status,
    pages: @audit.pages_needed(),
    site_pages: @audit.site_pages(),
    broken: @broken,
    unchecked: @unchecked,
    parts: protocol.counts_of(@audit.parts),
  }
}
