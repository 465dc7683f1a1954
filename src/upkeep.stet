// Clears up the exchange a batch at a time, so that it works even when memory is nearly gone, and
// other callers are served meanwhile.
import runtime
import shared_state { Tx }
import tasks
import server/config
import server/listener
import ./exchange { Exchange, Progress, Shared }
import ./inboxes { AuditId, CallerId }

// From 75% of the memory limit, the runtime stops a connection that asks for much more. What's left
// below that is for tables that double in size, audits that are winding up and the next line.
const percent_for_pages = 60
const percent_for_queues = 68

pub fn remove_caller(caller: CallerId) {
  if listener.is_draining() { return }  // The whole exchange is about to go.

  for audit in shared_state.read(Shared, state => state.audits_of(caller)) { remove_audit(audit) }
  in_batches((state, tx) => state.remove_caller(edit tx, caller))
}

pub fn remove_audit(audit: AuditId) {
  keeps_spares = has_room(percent_for_pages, 0)
  in_batches((state, _) => state.remove_audit(audit, keeps_spares))
  in_batches((state, _) => state.drop_spares(keeps_usable: true))
}

// Returns whether the server has room for more pages.
pub fn make_room() -> Bool { make_room_below(percent_for_pages, 0) }

// Returns whether there's room for an audit's queues to grow by this much.
pub fn make_room_to_queue(bytes: Int) -> Bool { make_room_below(percent_for_queues, bytes) }

// Spare answers give way first.
fn make_room_below(percent: Int, bytes: Int) -> Bool {
  has_room(percent, bytes) or (drop_spares() and has_room(percent, bytes))
}

// Drops every spare answer, and returns whether there were any.
pub fn drop_spares() -> Bool {
  had_spares = shared_state.read(Shared, state => state.has_spares())
  in_batches((state, _) => state.drop_spares(keeps_usable: false))
  had_spares
}

// The library only counts shared data, and the crawls can take as much again.
fn has_room(percent: Int, bytes: Int) -> Bool {
  if not config.has_memory_for_growth() { return false }
  limit = runtime.read(:memory_limit) else return true
  used = runtime.read(:memory) else return true
  used + bytes < limit / 100 * percent
}

fn in_batches(batch: pure fn(edit Exchange, edit Tx) -> Progress) {
  while shared_state.change(Shared, batch) is :more_to_do {
    // A canceled task is stopped if it yields too often, and this has to finish.
    if not tasks.is_canceled() { _ = tasks.yield_now() }
  }
}
