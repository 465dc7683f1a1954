// The state that all connections share: which audits need each URL, who has been asked for it, and
// the answer. Each caller has an inbox here, which its own connection empties.
import shared_state { KeyQueue, Queue, SharedState, Table, Tx, Visitor }
import tasks
import ./answer { Answer }

pub shared port Shared = SharedState<Exchange>

pub type CallerId = distinct Int
pub type AuditId = distinct Int

pub data Delivery { audit: AuditId, url: Text, answer: Answer }

// `audits` are the running ones that have needed this URL.
data Entry { audits: List<AuditId>, answer: Answer? = none }

data Member { caller: CallerId, urls: Queue<Text> = Queue() }

data Inbox { deliveries: Queue<Delivery> = Queue(), to_request: KeyQueue<Text> = KeyQueue() }

pub type Exchange {
  entries: Table<Text, Entry> = Table(),
  members: Table<AuditId, Member> = Table(),
  inboxes: Table<CallerId, Inbox> = Table(),
  last_id: Int = 0,
}

fn Exchange.visit_tables(edit self, edit visitor: Visitor) {
  @entries.visit(edit visitor)
  @members.visit_with_rows(edit visitor, Member.visit_tables)
  @inboxes.visit_with_rows(edit visitor, Inbox.visit_tables)
}

fn Member.visit_tables(edit self, edit visitor: Visitor) { @urls.visit(edit visitor) }

fn Inbox.visit_tables(edit self, edit visitor: Visitor) {
  @deliveries.visit(edit visitor)
  @to_request.visit(edit visitor)
}

pub fn new() -> SharedState<Exchange> { shared_state.new(Exchange {}, Exchange.visit_tables) }

const inbox_changed = tasks.Notify.new()

// This is woken whenever something is put in the caller's inbox.
pub fn doorbell(caller: CallerId) -> tasks.Notify { inbox_changed.derive(Int(caller)) }

pub fn Exchange.add_caller(edit self) -> CallerId {
  @last_id += 1
  @inboxes.put(CallerId(@last_id), Inbox {})
  CallerId(@last_id)
}

pub fn Exchange.add_audit(edit self, caller: CallerId) -> AuditId {
  @last_id += 1
  @members.put(AuditId(@last_id), Member { caller })
  AuditId(@last_id)
}

// Arranges for the URL's answer to be delivered to the audit, which mustn't have needed it before.
pub fn Exchange.need(edit self, edit tx: Tx, audit: AuditId, url: Str) {
  @members.at_to_edit(audit).urls.push_back(url)
  if not @entries.has(url) {
    @entries.put(url, Entry { audits: [audit] })
    caller = @members.at(audit).caller
    @inboxes.at_to_edit(caller).to_request.push_back(url)
    return tx.wake_all(doorbell(caller))
  }

  @entries.at_to_edit(url).audits.push(audit)
  if @entries.at(url).answer is some(answer) { @deliver(edit tx, Delivery { audit, url, answer }) }
}

// Records the answer to a request that `take_requests` gave out.
pub fn Exchange.settle(edit self, edit tx: Tx, url: Str, answer: Answer) {
  @entries.at_to_edit(url).answer = answer
  for audit in copy @entries.at(url).audits { @deliver(edit tx, Delivery { audit, url, answer }) }
}

fn Exchange.deliver(edit self, edit tx: Tx, take delivery: Delivery) {
  caller = @members.at(delivery.audit).caller
  @inboxes.at_to_edit(caller).deliveries.push_back(delivery)
  tx.wake_all(doorbell(caller))
}

// The audit must have had all of its answers.
pub fn Exchange.remove_audit(edit self, audit: AuditId) {
  member = copy @members.at(audit)
  @members.remove(audit)
  member.urls.each(url => {
    @entries.at_to_edit(url).audits.retain(other => other != audit)
    if @entries.at(url).audits.is_empty() { @entries.remove(url) }
  })
}

pub fn Exchange.has_deliveries(self, caller: CallerId) -> Bool {
  not @inboxes.at(caller).deliveries.is_empty()
}

pub fn Exchange.take_deliveries(edit self, caller: CallerId) -> List<Delivery> {
  var taken = List<Delivery>()
  edit inbox = @inboxes.at_to_edit(caller)
  while inbox.deliveries.pop_front() is some(delivery) { taken.push(delivery) }
  taken
}

// Returns the URLs that the caller is now to be asked for.
pub fn Exchange.take_requests(edit self, caller: CallerId) -> List<Text> {
  var taken = List<Text>()
  edit inbox = @inboxes.at_to_edit(caller)
  while inbox.to_request.pop_front() is some(url) { taken.push(url) }
  taken
}
