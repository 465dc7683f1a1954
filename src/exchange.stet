// The state that all connections share: which audits need each URL, who has been asked for it, and
// the answer. Each caller has an inbox here, which its own connection empties.
import shared_state { KeyQueue, Queue, SharedState, Table, Tx, Visitor }
import tasks
import ./answer { Answer, is_stand_in }
import ./hosts { Hosts }
import ./inboxes { AuditId, CallerId, Delivery, Inboxes }

pub shared port Shared = SharedState<Exchange>

// A change takes time and memory for each row that it touches, and an audit can have a great many.
// So the methods that clear up do this much at a time, and say whether to call them again.
const batch_size = 500

pub type Progress = more_to_do | finished

pub type RequestCount = Int where 1 <= it <= 1000

// How many requests may be outstanding at once.
pub data Limits { per_host: RequestCount, per_caller: RequestCount }

// `audits` are the running ones that have needed this URL. Until there's an answer, the URL is
// either waiting at its host, or else outstanding there and in one caller's inbox.
data Entry { audits: List<AuditId>, answer: Answer? = none }

// An answer whose audits have all ended. The ones that ran alongside them may yet come to the same
// page, so it's kept for those. A later audit may be there to check a repair, so it asks again.
data Spare { answer: Answer, last_sharer: AuditId }

data Member { caller: CallerId, urls: Queue<Text> = Queue() }

pub type Exchange {
  limits: Limits,
  entries: Table<Text, Entry> = Table(),
  spares: Table<Text, Spare> = Table(),
  spare_order: KeyQueue<Text> = KeyQueue(),  // by `last_sharer`
  members: Table<AuditId, Member> = Table(),
  member_order: KeyQueue<AuditId> = KeyQueue(),  // oldest first
  hosts: Hosts,
  inboxes: Inboxes = Inboxes(),
  last_id: Int = 0,
}
  claim every method { @limits == old @limits }
  claim @hosts.limit == @limits.per_host

  // A URL has no place at its host unless it has an entry that's still to be answered.
  claim every url: Text {
    if @hosts.place_of(url) is not :absent {
      @entries.get(url) is some(entry) and entry.answer is none
    }
  }

  // Each request in an inbox counts against its host's limit, and is in no other inbox.
  claim every caller: CallerId, url: Text {
    if @inboxes.stage_of(caller, url) is not :absent { @hosts.place_of(url) is :admitted }
  }

  claim every a: CallerId, b: CallerId, url: Text {
    if @inboxes.stage_of(a, url) is not :absent and @inboxes.stage_of(b, url) is not :absent {
      a == b
    }
  }

  // A page is requested once. `take_requests` only gives out a URL that isn't outstanding or
  // answered, and these say how it can come to be neither again. An answer lasts while any audit
  // needs it, and a request until it's settled or its caller leaves.
  claim every pub method { @keeps_answers_of(old self) }
  claim every pub method except [settle, remove_caller] { @keeps_requests_of(old self) }
  claim every pub method except [remove_audit] { @keeps_needs_of(old self) }

  // No request is outstanding but those that `take_requests` has returned.
  claim every pub method except [take_requests] { (old self).keeps_requests_of(self) }

// Whether the audit has needed this URL, and hasn't been removed since.
pub spec fn Exchange.is_needed_by(self, audit: AuditId, url: Text) -> Bool {
  @entries.get(url) is some(entry) and entry.audits.has(audit)
}

pub spec fn Exchange.answer_for(self, url: Text) -> Answer? {
  entry = @entries.get(url) else return none
  entry.answer
}

spec fn Exchange.keeps_needs_of(self, before: Exchange) -> Bool {
  every audit: AuditId, url: Text {
    if before.is_needed_by(audit, url) { @is_needed_by(audit, url) }
  }
}

spec fn Exchange.keeps_answers_of(self, before: Exchange) -> Bool {
  every audit: AuditId, url: Text {
    if @is_needed_by(audit, url) and before.answer_for(url) is not none {
      identical(@answer_for(url), before.answer_for(url))
    }
  }
}

spec fn Exchange.keeps_requests_of(self, before: Exchange) -> Bool {
  every caller: CallerId, url: Text {
    if before.is_asking(caller, url) { @is_asking(caller, url) }
  }
}

// Whether entries and outstanding requests are as `before`, and no new URL has a place at its host.
spec fn Exchange.has_only_admitted(self, before: Exchange) -> Bool {
  identical(@entries, before.entries)
    and @keeps_requests_of(before)
    and before.keeps_requests_of(self)
    and every url: Text {
      if before.hosts.place_of(url) is :absent { @hosts.place_of(url) is :absent }
    }
}

// Whether the URL's host has admitted it, and no caller has it.
spec fn Exchange.is_unassigned(self, url: Text) -> Bool {
  @hosts.place_of(url) is :admitted
    and every caller: CallerId { @inboxes.stage_of(caller, url) is :absent }
}

// Whether `take_requests` has given the caller this URL, and the request is still outstanding.
pub spec fn Exchange.is_asking(self, caller: CallerId, url: Text) -> Bool {
  @inboxes.stage_of(caller, url) is :requested
}

// Take any requests that are outstanding for one host, with any callers. They're within its limit.
pub proof fn host_limit_holds(state: Exchange, host: Text, requests: [(CallerId, Text)]) {
  require requests.all_distinct(request => request)
  require every (caller, url) in requests {
    state.is_asking(caller, url) and hosts.name_for(url) == host
  }

  claim requests.size <= state.limits.per_host

  hosts.admits_few(state.hosts, host, requests.map(request => request.1))
}

fn Exchange.visit_tables(edit self, edit visitor: Visitor) {
  @entries.visit(edit visitor)
  @spares.visit(edit visitor)
  @spare_order.visit(edit visitor)
  @members.visit_with_rows(edit visitor, Member.visit_tables)
  @member_order.visit(edit visitor)
  @hosts.visit_tables(edit visitor)
  @inboxes.visit_tables(edit visitor)
}

fn Member.visit_tables(edit self, edit visitor: Visitor) { @urls.visit(edit visitor) }

fn Exchange.new(limits: Limits) -> Exchange {
  claim result.limits == limits

  Exchange { limits, hosts: Hosts(limits.per_host) }
}

pub fn new(limits: Limits) -> SharedState<Exchange> {
  shared_state.new(Exchange(limits), Exchange.visit_tables)
}

const inbox_changed = tasks.Notify.new()

// This is woken whenever something is put in the caller's inbox.
pub fn doorbell(caller: CallerId) -> tasks.Notify { inbox_changed.derive(Int(caller)) }

pub fn Exchange.add_caller(edit self) -> CallerId {
  @last_id += 1
  @inboxes.open(CallerId(@last_id))
  CallerId(@last_id)
}

pub fn Exchange.audits_of(self, caller: CallerId) -> List<AuditId> {
  @members.keys_where((_, member) => member.caller == caller)
}

// Passes the requests that the caller hasn't answered to other callers. Remove its audits first.
pub fn Exchange.remove_caller(edit self, edit tx: Tx, caller: CallerId) -> Progress {
  claim every other: CallerId, url: Text {
    if other != caller and (old self).is_asking(other, url) { @is_asking(other, url) }
  }

  for _ in 0..batch_size {
    invariant every url: Text { identical(@answer_for(url), (old self).answer_for(url)) }

    url = @inboxes.wind_down(caller) else {
      @hosts.remove_caller(caller)
      return :finished
    }

    @reassign(edit tx, caller, url)
  }

  :more_to_do
}

pub fn Exchange.add_audit(edit self, caller: CallerId) -> AuditId {
  @last_id += 1
  @members.put(AuditId(@last_id), Member { caller })
  @member_order.push_back(AuditId(@last_id))
  AuditId(@last_id)
}

// Arranges for the URL's answer to be delivered to the audit, which mustn't have needed it before.
pub fn Exchange.need(edit self, edit tx: Tx, audit: AuditId, url: Str) {
  claim @is_needed_by(audit, url)

  @members.at_to_edit(audit).urls.push_back(url)
  if not @entries.has(url) {
    @entries.put(url, Entry { audits: [], answer: @take_spare(url, audit) })
  }

  @entries.at_to_edit(url).audits.push(audit)
  if @entries.at(url).answer is some(answer) {
    @deliver(edit tx, Delivery { audit, url, answer })
  } else {
    @hosts.join_line(@members.at(audit).caller, url)
    @offer_place(edit tx, hosts.host_of(url))
  }
}

// Removes the URL's spare answer, and returns it if this audit may use it.
fn Exchange.take_spare(edit self, url: Str, audit: AuditId) -> Answer? {
  spare = copy (try @spares.get(url))
  @drop_spare(url)
  if audit <= spare.last_sharer { spare.answer } else { none }
}

fn Exchange.drop_spare(edit self, url: Str) {
  @spares.remove(url)
  @spare_order.remove(url)
}

// Makes one request of the named host, if it has room and so has a caller that's waiting there. A
// caller without room is passed over, or it would hold a place that others could be using.
fn Exchange.offer_place(edit self, edit tx: Tx, host: Str) {
  claim @has_only_admitted(old self)

  caller = @hosts.next_caller(host, each => @has_room(each)) else return
  url = @hosts.admit(host, caller) else return
  @inboxes.add_request(caller, url)
  tx.wake_all(doorbell(caller))
}

fn Exchange.has_room(self, caller: CallerId) -> Bool {
  @inboxes.has_room(caller, @limits.per_caller)
}

// Uses the room that a request has left, with its caller and at its host. The caller's comes first,
// so that one host can't keep it from its others.
fn Exchange.fill_room(edit self, edit tx: Tx, caller: CallerId, url: Str) {
  claim @has_only_admitted(old self)

  while @has_room(caller) {
    host = @hosts.next_open_to(caller) else break
    @offer_place(edit tx, host)
  }

  @offer_place(edit tx, hosts.host_of(url))
}

// Puts a request that its caller won't answer back in line, or drops it if no audit is waiting.
fn Exchange.reassign(edit self, edit tx: Tx, caller: CallerId, url: Str) {
  proved require @is_unassigned(url)
  claim @keeps_needs_of(old self)
    and @keeps_requests_of(old self)
    and (old self).keeps_requests_of(self)
  claim every other: Text { identical(@answer_for(other), (old self).answer_for(other)) }

  @hosts.release(url)
  if @entries.at(url).audits.is_empty() {
    @entries.remove(url)
  } else {
    for audit in @entries.at(url).audits { @hosts.join_line(@members.at(audit).caller, url) }
  }

  @fill_room(edit tx, caller, url)
}

// Whether any of the caller's audits needs the URL, which has an entry.
fn Exchange.is_wanted_by(self, caller: CallerId, url: Str) -> Bool {
  @entries.at(url).audits.any(audit => @members.at(audit).caller == caller)
}

// Records the answer to a request that `take_requests` gave the caller.
pub fn Exchange.settle(edit self, edit tx: Tx, caller: CallerId, url: Str, answer: Answer) {
  proved require not is_stand_in(answer)  // Other audits will share it, and they may have room.
  claim every audit: AuditId {
    if @is_needed_by(audit, url) { identical(@answer_for(url), some(answer)) }
  }

  claim every each: CallerId, other: Text {
    if other != url and (old self).is_asking(each, other) { @is_asking(each, other) }
  }

  @inboxes.mark_settled(caller, url)
  @hosts.release(url)
  @fill_room(edit tx, caller, url)
  if @entries.at(url).audits.is_empty() { return @entries.remove(url) }

  @entries.at_to_edit(url).answer = answer
  for audit in copy @entries.at(url).audits { @deliver(edit tx, Delivery { audit, url, answer }) }
}

fn Exchange.deliver(edit self, edit tx: Tx, take delivery: Delivery) {
  caller = @members.at(delivery.audit).caller
  @inboxes.add_delivery(caller, delivery)
  tx.wake_all(doorbell(caller))
}

// Its outstanding requests stay open, since the caller is still fetching them. It's safe to repeat.
pub fn Exchange.remove_audit(edit self, audit: AuditId, keeps_spares: Bool) -> Progress {
  claim every other: AuditId, url: Text {
    if other != audit and (old self).is_needed_by(other, url) { @is_needed_by(other, url) }
  }

  for _ in 0..batch_size {
    edit member = @members.get_to_edit(audit) else return :finished
    url = member.urls.pop_front() else {
      @members.remove(audit)
      @member_order.remove(audit)
      return :finished
    }

    caller = member.caller
    @entries.at_to_edit(url).audits.retain(other => other != audit)
    if @entries.at(url).answer is none and not @is_wanted_by(caller, url) {
      @hosts.excuse(caller, url)
    }

    if @entries.at(url).audits.is_empty() { @retire(url, keeps_spares) }
  }

  :more_to_do
}

// Drops the spare answers that no running audit may use, or all of them unless `keeps_usable`.
pub fn Exchange.drop_spares(edit self, keeps_usable: Bool) -> Progress {
  for _ in 0..batch_size {
    url = @spare_order.first() else return :finished
    is_usable = @member_order.first() is some(oldest) and oldest <= @spares.at(url).last_sharer
    if is_usable and keeps_usable { return :finished }
    @drop_spare(url)
  }

  :more_to_do
}

// Puts away the entry of a URL that no running audit has needed, unless its request is outstanding.
fn Exchange.retire(edit self, url: Str, keeps_spares: Bool) {
  if @entries.at(url).answer is some(answer) {
    if keeps_spares {
      @spares.put(url, Spare { answer, last_sharer: AuditId(@last_id) })
      @spare_order.push_back(url)
    }

    @entries.remove(url)
  } else if @hosts.leave_line(url) {
    @entries.remove(url)
  }
}

pub fn Exchange.has_deliveries(self, caller: CallerId) -> Bool { @inboxes.has_deliveries(caller) }

pub fn Exchange.has_requests(self, caller: CallerId) -> Bool { @inboxes.has_requests(caller) }

pub fn Exchange.take_deliveries(edit self, caller: CallerId) -> List<Delivery> {
  @inboxes.take_deliveries(caller)
}

// Returns the URLs that the caller is now to be asked for. It's only asked for what it still needs.
pub fn Exchange.take_requests(edit self, edit tx: Tx, caller: CallerId) -> List<Text> {
  claim result.all_distinct(url => url)
  claim every url in result {
    (old self).answer_for(url) is none
      and every each: CallerId { not (old self).is_asking(each, url) }
  }

  claim every each: CallerId, url: Text {
    @is_asking(each, url)
      == ((old self).is_asking(each, url) or (each == caller and result.has(url)))
  }

  var taken = List<Text>()
  for _ in 0..batch_size {
    invariant every url: Text { identical(@answer_for(url), (old self).answer_for(url)) }
    invariant taken.all_distinct(url => url)
    invariant every url in taken {
      (old self).answer_for(url) is none
        and every each: CallerId { not (old self).is_asking(each, url) }
    }

    invariant every each: CallerId, url: Text {
      @is_asking(each, url)
        == ((old self).is_asking(each, url) or (each == caller and taken.has(url)))
    }

    if not @has_requests(caller) { break }
    url = @inboxes.pop_request(caller)
    if @is_wanted_by(caller, url) {
      @inboxes.mark_requested(caller, url)
      taken.push(url)
    } else {
      @reassign(edit tx, caller, url)
    }
  }

  taken
}
