// The state that all connections share: the requests that are waiting for an answer.
import shared_state { SharedState, Table, Visitor }
import ./protocol { AuditName }

pub shared port Shared = SharedState<Exchange>

pub type Exchange { requests: Table<Int, AuditName> = Table(), last_request: Int = 0 }

fn Exchange.visit_tables(edit self, edit visitor: Visitor) { @requests.visit(edit visitor) }

pub fn new() -> SharedState<Exchange> { shared_state.new(Exchange {}, Exchange.visit_tables) }

// Returns the number of a new request for the audit.
pub fn Exchange.ask(edit self, audit: AuditName) -> Int {
  @last_request += 1
  @requests.put(@last_request, audit)
  @last_request
}

// Returns the audit that was waiting for this request, if any was.
pub fn Exchange.settle(edit self, request: Int) -> AuditName? {
  audit = copy (try @requests.get(request))
  @requests.remove(request)
  audit
}
