// The state that all connections share: which audits need each URL, who has been asked for it, and
// the answer. Each caller has an inbox here, which its own connection empties.
import shared_state { KeyQueue, Queue, SharedState, Table, Tx, Visitor }
import tasks
import ./address
import ./answer { Answer }
import ./host { Host }

pub shared port Shared = SharedState<Exchange>

// A change takes time and memory for each row that it touches, and an audit can have a great many.
// So the methods that clear up do this much at a time, and say whether to call them again.
const batch_size = 500

pub type Progress = more_to_do | finished

pub type CallerId = distinct Int
pub type AuditId = distinct Int  // A later audit has a greater one.

pub type RequestCount = Int where 1 <= it <= 1000

// How many requests may be outstanding at once.
pub data Limits { per_host: RequestCount, per_caller: RequestCount }

pub data Delivery { audit: AuditId, url: Text, answer: Answer }

// `audits` are the running ones that have needed this URL. Until there's an answer, the URL is
// either in its host's line, or else outstanding there and in one caller's inbox.
data Entry { audits: List<AuditId>, answer: Answer? = none }

// An answer whose audits have all ended. The ones that ran alongside them may yet come to the same
// page, so it's kept for those. A later audit may be there to check a repair, so it asks again.
data Spare { answer: Answer, last_sharer: AuditId }

data Member { caller: CallerId, urls: Queue<Text> = Queue() }

data Inbox {
  deliveries: Queue<Delivery> = Queue(),
  to_request: KeyQueue<Text> = KeyQueue(),
  requested: KeyQueue<Text> = KeyQueue(),  // taken, and not yet settled
}

pub type Exchange {
  limits: Limits,
  entries: Table<Text, Entry> = Table(),
  spares: Table<Text, Spare> = Table(),
  spare_order: KeyQueue<Text> = KeyQueue(),  // by `last_sharer`
  members: Table<AuditId, Member> = Table(),
  member_order: KeyQueue<AuditId> = KeyQueue(),  // oldest first
  hosts: Table<Text, Host> = Table(),
  inboxes: Table<CallerId, Inbox> = Table(),
  last_id: Int = 0,
}

fn Exchange.visit_tables(edit self, edit visitor: Visitor) {
  @entries.visit(edit visitor)
  @spares.visit(edit visitor)
  @spare_order.visit(edit visitor)
  @members.visit_with_rows(edit visitor, Member.visit_tables)
  @member_order.visit(edit visitor)
  @hosts.visit_with_rows(edit visitor, Host.visit_tables)
  @inboxes.visit_with_rows(edit visitor, Inbox.visit_tables)
}

fn Member.visit_tables(edit self, edit visitor: Visitor) { @urls.visit(edit visitor) }

fn Inbox.visit_tables(edit self, edit visitor: Visitor) {
  @deliveries.visit(edit visitor)
  @to_request.visit(edit visitor)
  @requested.visit(edit visitor)
}

pub fn new(limits: Limits) -> SharedState<Exchange> {
  shared_state.new(Exchange { limits }, Exchange.visit_tables)
}

const inbox_changed = tasks.Notify.new()

// This is woken whenever something is put in the caller's inbox.
pub fn doorbell(caller: CallerId) -> tasks.Notify { inbox_changed.derive(Int(caller)) }

pub fn Exchange.add_caller(edit self) -> CallerId {
  @last_id += 1
  @inboxes.put(CallerId(@last_id), Inbox {})
  CallerId(@last_id)
}

pub fn Exchange.audits_of(self, caller: CallerId) -> List<AuditId> {
  @members.keys_where((_, member) => member.caller == caller)
}

// Passes the requests that the caller hasn't answered to other callers. Remove its audits first.
pub fn Exchange.remove_caller(edit self, edit tx: Tx, caller: CallerId) -> Progress {
  for _ in 0..batch_size {
    edit inbox = @inboxes.get_to_edit(caller) else return :finished
    match inbox.requested.pop_front() else inbox.to_request.pop_front() {
      some(url) => @reassign(edit tx, url)
      none => @inboxes.remove(caller)
    }
  }

  :more_to_do
}

pub fn Exchange.add_audit(edit self, caller: CallerId) -> AuditId {
  @last_id += 1
  @members.put(AuditId(@last_id), Member { caller })
  @member_order.push_back(AuditId(@last_id))
  AuditId(@last_id)
}

// Arranges for the URL's answer to be delivered to the audit, which mustn't have needed it before.
pub fn Exchange.need(edit self, edit tx: Tx, audit: AuditId, url: Str) {
  @members.at_to_edit(audit).urls.push_back(url)
  is_new = not @entries.has(url)
  if is_new {
    @entries.put(url, Entry { audits: [], answer: @take_spare(url, audit) })
  }

  @entries.at_to_edit(url).audits.push(audit)
  if @entries.at(url).answer is some(answer) {
    @deliver(edit tx, Delivery { audit, url, answer })
  } else if is_new {
    host = address.host_of(url)
    @hosts.get_or_insert(host, Host(@limits.per_host)).join_line(url)
    if @hosts.at_to_edit(host).admit() is some(admitted) { @assign(edit tx, admitted) }
  }
}

// Removes the URL's spare answer, and returns it if this audit may use it.
fn Exchange.take_spare(edit self, url: Str, audit: AuditId) -> Answer? {
  spare = copy (try @spares.get(url))
  @drop_spare(url)
  if audit <= spare.last_sharer { spare.answer } else { none }
}

fn Exchange.drop_spare(edit self, url: Str) {
  @spares.remove(url)
  @spare_order.remove(url)
}

// Gives a request that its host has admitted to the caller whose audit has waited longest.
fn Exchange.assign(edit self, edit tx: Tx, url: Str) {
  audit = @entries.at(url).audits.first() else panic("a URL leaves the line with its last audit")
  caller = @members.at(audit).caller
  @inboxes.at_to_edit(caller).to_request.push_back(url)
  tx.wake_all(doorbell(caller))
}

// Passes on a request that its caller won't answer, or drops it if no audit is waiting.
fn Exchange.reassign(edit self, edit tx: Tx, url: Str) {
  if not @entries.at(url).audits.is_empty() { return @assign(edit tx, url) }
  @entries.remove(url)
  @release(edit tx, url)
}

// Gives the request's place at its host to the next in line.
fn Exchange.release(edit self, edit tx: Tx, url: Str) {
  host = address.host_of(url)
  @hosts.at_to_edit(host).release(url)
  if @hosts.at_to_edit(host).admit() is some(admitted) { @assign(edit tx, admitted) }
  if @hosts.at(host).is_idle() { @hosts.remove(host) }
}

// Records the answer to a request that `take_requests` gave the caller.
pub fn Exchange.settle(edit self, edit tx: Tx, caller: CallerId, url: Str, answer: Answer) {
  @inboxes.at_to_edit(caller).requested.remove(url)
  @release(edit tx, url)
  if @entries.at(url).audits.is_empty() { return @entries.remove(url) }

  @entries.at_to_edit(url).answer = answer
  for audit in copy @entries.at(url).audits { @deliver(edit tx, Delivery { audit, url, answer }) }
}

fn Exchange.deliver(edit self, edit tx: Tx, take delivery: Delivery) {
  caller = @members.at(delivery.audit).caller
  @inboxes.at_to_edit(caller).deliveries.push_back(delivery)
  tx.wake_all(doorbell(caller))
}

// Its outstanding requests stay open, since the caller is still fetching them. It's safe to repeat.
pub fn Exchange.remove_audit(edit self, audit: AuditId, keeps_spares: Bool) -> Progress {
  for _ in 0..batch_size {
    edit member = @members.get_to_edit(audit) else return :finished
    url = member.urls.pop_front() else {
      @members.remove(audit)
      @member_order.remove(audit)
      return :finished
    }

    @entries.at_to_edit(url).audits.retain(other => other != audit)
    if @entries.at(url).audits.is_empty() { @retire(url, keeps_spares) }
  }

  :more_to_do
}

// Drops the spare answers that no running audit may use, or all of them unless `keeps_usable`.
pub fn Exchange.drop_spares(edit self, keeps_usable: Bool) -> Progress {
  for _ in 0..batch_size {
    url = @spare_order.first() else return :finished
    is_usable = @member_order.first() is some(oldest) and oldest <= @spares.at(url).last_sharer
    if is_usable and keeps_usable { return :finished }
    @drop_spare(url)
  }

  :more_to_do
}

// Puts away the entry of a URL that no running audit has needed, unless its request is outstanding.
fn Exchange.retire(edit self, url: Str, keeps_spares: Bool) {
  if @entries.at(url).answer is some(answer) {
    if keeps_spares {
      @spares.put(url, Spare { answer, last_sharer: AuditId(@last_id) })
      @spare_order.push_back(url)
    }

    @entries.remove(url)
  } else if @hosts.at_to_edit(address.host_of(url)).leave_line(url) {
    @entries.remove(url)
  }
}

pub fn Exchange.has_deliveries(self, caller: CallerId) -> Bool {
  not @inboxes.at(caller).deliveries.is_empty()
}

// Whether the caller has a request to take, and room for it.
pub fn Exchange.has_requests(self, caller: CallerId) -> Bool {
  inbox = @inboxes.at(caller)
  not inbox.to_request.is_empty() and inbox.requested.size() < @limits.per_caller
}

pub fn Exchange.take_deliveries(edit self, caller: CallerId) -> List<Delivery> {
  var taken = List<Delivery>()
  edit inbox = @inboxes.at_to_edit(caller)
  while inbox.deliveries.pop_front() is some(delivery) { taken.push(delivery) }
  taken
}

// Returns the URLs that the caller is now to be asked for. It's only asked for what it still needs.
pub fn Exchange.take_requests(edit self, edit tx: Tx, caller: CallerId) -> List<Text> {
  var taken = List<Text>()
  for _ in 0..batch_size {
    if not @has_requests(caller) { break }
    url = @inboxes.at_to_edit(caller).to_request.pop_front() else panic("it has a request")
    if @entries.at(url).audits.any(audit => @members.at(audit).caller == caller) {
      @inboxes.at_to_edit(caller).requested.push_back(url)
      taken.push(url)
    } else {
      @reassign(edit tx, url)
    }
  }

  taken
}
