// Clears up the exchange a batch at a time, so that it works even when memory is nearly gone, and
// other callers are served meanwhile.
import runtime
import shared_state { Tx }
import tasks
import server/config
import server/listener
import ./exchange { Exchange, Progress, Shared }
import ./inboxes { AuditId, CallerId }

pub fn remove_caller(caller: CallerId) {
  if listener.is_draining() { return }  // The whole exchange is about to go.

  for audit in shared_state.read(Shared, state => state.audits_of(caller)) { remove_audit(audit) }
  in_batches((state, tx) => state.remove_caller(edit tx, caller))
}

pub fn remove_audit(audit: AuditId) {
  keeps_spares = has_room()
  in_batches((state, _) => state.remove_audit(audit, keeps_spares))
  in_batches((state, _) => state.drop_spares(keeps_usable: true))
}

// Returns whether the server has room for more pages. Spare answers give way first.
pub fn make_room() -> Bool {
  if has_room() { return true }
  in_batches((state, _) => state.drop_spares(keeps_usable: false))
  has_room()
}

// The library only counts shared data, and the crawls can take as much again. The rest is left for
// tables that double in size, and for audits to wind up.
fn has_room() -> Bool {
  if not config.has_memory_for_growth() { return false }
  limit = runtime.read(:memory_limit) else return true
  used = runtime.read(:memory) else return true
  used < limit / 5 * 3
}

fn in_batches(batch: pure fn(edit Exchange, edit Tx) -> Progress) {
  while shared_state.change(Shared, batch) is :more_to_do {
    // A canceled task is stopped if it yields too often, and this has to finish.
    if not tasks.is_canceled() { _ = tasks.yield_now() }
  }
}
