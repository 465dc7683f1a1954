// The state that all connections share: which audits need each URL, who has been asked for it, and
// the answer. Each caller has an inbox here, which its own connection empties.
part exchange_terms

import shared_state { KeyQueue, Queue, SharedState, Table, Tx, Visitor }
import tasks
import ./answer { Answer, is_stand_in }
import ./answer_store { AnswerStore, Dated, Reader, is_too_old }
import ./hosts { Hosts }
import ./inboxes { AuditId, CallerId, Delivery, Inboxes }

pub shared port Shared = SharedState<Exchange>

// A change takes time and memory for each row that it touches, and an audit can have a great many.
// So the methods that clear up do this much at a time, and say whether to call them again.
const batch_size = 500

pub type Progress = more_to_do | finished

pub type RequestCount = Int where 1 <= it <= 1000

// How many requests may be outstanding at once.
pub data Limits { per_host: RequestCount, per_caller: RequestCount }

// The audits that are waiting for a URL. It's either in line at its host, or else admitted there
// and in one caller's inbox. `asked_after` dates its request, once that has gone out.
data Wait { readers: List<Reader> = [], asked_after: AuditId? = none }

data Member { caller: CallerId, is_fresh: Bool, urls: Queue<Text> = Queue() }

pub type Exchange {
  limits: Limits,
  answers: AnswerStore = AnswerStore(),
  waits: Table<Text, Wait> = Table(),
  members: Table<AuditId, Member> = Table(),
  member_order: KeyQueue<AuditId> = KeyQueue(),  // oldest first
  hosts: Hosts,
  inboxes: Inboxes = Inboxes(),
  last_id: Int = 0,
}
  claim every method { @limits == old @limits }
  claim @hosts.limit == @limits.per_host

  // A URL has no place at its host unless it has a Wait.
  claim every url: Text {
    if @hosts.place_of(url) is not :absent { @waits.has(url) }
  }

  // Each request in an inbox counts against its host's limit, and is in no other inbox.
  claim every caller: CallerId, url: Text {
    if @inboxes.stage_of(caller, url) is not :absent { @hosts.place_of(url) is :admitted }
  }

  claim every a: CallerId, b: CallerId, url: Text {
    if @inboxes.stage_of(a, url) is not :absent and @inboxes.stage_of(b, url) is not :absent {
      a == b
    }
  }

  // A URL only has a date while its request is outstanding.
  claim every caller: CallerId, url: Text {
    if @date_of_request(url) is not none {
      @hosts.place_of(url) is :admitted and @inboxes.stage_of(caller, url) is not :to_request
    }
  }

  // Only a fresh audit waits for a new request of a URL that has an answer.
  claim every url: Text, reader: Reader {
    if @is_waiting(reader, url) and @date_of_request(url) is none { @has_nothing_for(reader, url) }
  }

  // A page is requested once. `take_requests` only gives out a URL that isn't outstanding and that
  // some audit has no answer for, and these say how it can come to be so again. An answer lasts
  // while any audit uses it, and a request until it ends, its caller leaves or it proves
  // unsendable.
  claim every pub method except [remove_audit] { @answers.keeps_users_of(old @answers) }
  claim every pub method except [remove_audit, discard] { @keeps_needs_of(old self) }
  claim every pub method except [settle, discard, remove_caller, stall] {
    @keeps_requests_of(old self)
  }

  // No request is outstanding but those that `take_requests` has returned.
  claim every pub method except [take_requests] { (old self).keeps_requests_of(self) }

  // Dates are true. `take_requests` dates a request by the last id, `settle` gives that date to its
  // answer, and each later audit has a greater id. `deliver` keeps old answers from fresh audits.
  claim every method { @last_id >= old @last_id }
  claim every pub method except [take_requests] { @has_only_dates_of(old self) }
  claim every pub method except [settle] { @answers.has_only_answers_of(old @answers) }

// Whether `take_requests` has given the caller this URL, and the request is still outstanding.
pub spec fn Exchange.is_asking(self, caller: CallerId, url: Text) -> Bool {
  @inboxes.stage_of(caller, url) is :requested
}

// Take any requests that are outstanding for one host, with any callers. They're within its limit.
pub proof fn host_limit_holds(state: Exchange, host: Text, requests: [(CallerId, Text)]) {
  require requests.all_distinct(request => request)
  require every (caller, url) in requests {
    state.is_asking(caller, url) and hosts.name_for(url) == host
  }

  claim requests.size <= state.limits.per_host

  hosts.admits_few(state.hosts, host, requests.map(request => request.1))
}

fn Exchange.visit_tables(edit self, edit visitor: Visitor) {
  @answers.visit_tables(edit visitor)
  @waits.visit(edit visitor)
  @members.visit_with_rows(edit visitor, Member.visit_tables)
  @member_order.visit(edit visitor)
  @hosts.visit_tables(edit visitor)
  @inboxes.visit_tables(edit visitor)
}

fn Member.visit_tables(edit self, edit visitor: Visitor) { @urls.visit(edit visitor) }

fn Exchange.new(limits: Limits) -> Exchange {
  claim result.limits == limits

  Exchange { limits, hosts: Hosts(limits.per_host) }
}

pub fn new(limits: Limits) -> SharedState<Exchange> {
  shared_state.new(Exchange(limits), Exchange.visit_tables)
}

const inbox_changed = tasks.Notify.new()

// This is woken whenever something is put in the caller's inbox.
pub fn doorbell(caller: CallerId) -> tasks.Notify { inbox_changed.derive(Int(caller)) }

pub fn Exchange.add_caller(edit self) -> CallerId {
  @last_id += 1
  @inboxes.open(CallerId(@last_id))
  CallerId(@last_id)
}

pub fn Exchange.audits_of(self, caller: CallerId) -> List<AuditId> {
  @members.keys_where((_, member) => member.caller == caller)
}

// Passes the requests that the caller hasn't answered to other callers. Remove its audits first.
pub fn Exchange.remove_caller(edit self, edit tx: Tx, caller: CallerId) -> Progress {
  claim every other: CallerId, url: Text {
    if other != caller and (old self).is_asking(other, url) { @is_asking(other, url) }
  }

  for _ in 0..batch_size {
    invariant @answers.keeps_users_of(old @answers) and @answers.has_only_answers_of(old @answers)

    url = @inboxes.wind_down(caller) else {
      @hosts.remove_caller(caller)
      return :finished
    }

    @end_request(edit tx, caller, url)
  }

  :more_to_do
}

// The caller has stopped taking what's sent to it, so it gets no place at a host until `resume`. It
// gives back the places that it can't use: those of the `unsent` requests, and of any yet to be
// taken.
pub fn Exchange.stall(edit self, edit tx: Tx, caller: CallerId, unsent: [Text]) {
  claim every each: CallerId, url: Text {
    @is_asking(each, url)
      == ((old self).is_asking(each, url) and not (each == caller and unsent.has(url)))
  }

  @inboxes.set_stalled(caller, true)
  urls = unsent + @inboxes.untaken_requests(caller)
  for at, url in urls {
    invariant every each: CallerId, other: Text {
      @is_asking(each, other)
        == ((old self).is_asking(each, other) and not (each == caller and urls[..at].has(other)))
    }

    @inboxes.withdraw(caller, url)
    @end_request(edit tx, caller, url)
  }

  for url in reverse urls { @hosts.move_to_front(caller, url) }
}

pub fn Exchange.resume(edit self, edit tx: Tx, caller: CallerId) {
  @inboxes.set_stalled(caller, false)
  @fill_room_of(edit tx, caller)
}

// For a request that's about to expire. Its caller may have stopped reading, and mustn't take the
// place for a second timeout while others wait.
pub fn Exchange.give_way(edit self, caller: CallerId, url: Str) { @hosts.give_way(caller, url) }

pub fn Exchange.add_audit(edit self, caller: CallerId, is_fresh: Bool) -> AuditId {
  claim Int(result) > old @last_id and Int(result) == @last_id

  @last_id += 1
  @members.put(AuditId(@last_id), Member { caller, is_fresh })
  @member_order.push_back(AuditId(@last_id))
  AuditId(@last_id)
}

// Arranges for the URL's answer to be delivered to the audit, which mustn't have needed it before.
pub fn Exchange.need(edit self, edit tx: Tx, audit: AuditId, url: Str) {
  claim (old @members).get(audit) is some(member)
    and @is_needed_by(Reader { audit, is_fresh: member.is_fresh }, url)

  edit member = @members.at_to_edit(audit)
  member.urls.push_back(url)
  @serve(edit tx, Reader { audit, is_fresh: member.is_fresh }, url)
  if @waits.has(url) { @offer_place(edit tx, hosts.host_of(url)) }
}

// Delivers the URL's answer if the reader may use it and no newer one is on its way. Otherwise the
// reader waits, and is served again when the request ends.
fn Exchange.serve(edit self, edit tx: Tx, reader: Reader, url: Str) {
  claim @has_only_served(old self, url) and @is_needed_by(reader, url)
  claim @date_of_request(url) == (old self).date_of_request(url)
  claim every other: Reader {
    if (old self).is_waiting(other, url) { @is_waiting(other, url) }
  }

  claim if (old @answers).holds(url) { @answers.holds(url) }

  if @date_of_request(url) is none and @answers.lend(reader, url) is some(answer) {
    return @deliver(edit tx, reader, url, answer)
  }

  @waits.get_or_insert(url, Wait {}).readers.push(reader)
  @hosts.join_line(@members.at(reader.audit).caller, url)
}

// A fresh audit is never given an answer whose request went out before its call.
fn Exchange.deliver(edit self, edit tx: Tx, reader: Reader, url: Str, answer: Answer?) {
  proved require answer is none
    or (@answers.newest(url) is some(kept)
      and identical(answer, some(kept.answer))
      and not is_too_old(kept.asked_after, reader))
  claim identical(self, Exchange { ..old self, inboxes: @inboxes })
  claim @inboxes.has_stages_of(old @inboxes)

  caller = @members.at(reader.audit).caller
  @inboxes.add_delivery(caller, Delivery { audit: reader.audit, url, answer })
  tx.wake_all(doorbell(caller))
}

// It's none unless a request for the URL is outstanding.
fn Exchange.date_of_request(self, url: Str) -> AuditId? { (try @waits.get(url)).asked_after }

// Makes one request of the named host, if it has room and so has a caller that's waiting there. A
// caller without room is passed over, or it would hold a place that others could be using.
fn Exchange.offer_place(edit self, edit tx: Tx, host: Str) {
  claim @has_only_admitted(old self)

  caller = @hosts.next_caller(host, each => @has_room(each)) else return
  url = @hosts.admit(host, caller) else return
  @inboxes.add_request(caller, url)
  tx.wake_all(doorbell(caller))
}

fn Exchange.has_room(self, caller: CallerId) -> Bool {
  @inboxes.has_room(caller, @limits.per_caller)
}

// Uses the room that a request has left, with its caller and at its host. The caller's comes first,
// so that one host can't keep it from its others.
fn Exchange.fill_room(edit self, edit tx: Tx, caller: CallerId, url: Str) {
  claim @has_only_admitted(old self)

  @fill_room_of(edit tx, caller)
  @offer_place(edit tx, hosts.host_of(url))
}

fn Exchange.fill_room_of(edit self, edit tx: Tx, caller: CallerId) {
  claim @has_only_admitted(old self)

  while @has_room(caller) {
    host = @hosts.next_open_to(caller) else break
    @offer_place(edit tx, host)
  }
}

// Frees the place of a request that its caller no longer has, whether or not it was answered. The
// URL goes back in line if that leaves any audit waiting.
fn Exchange.end_request(edit self, edit tx: Tx, caller: CallerId, url: Str) {
  proved require @is_unassigned(url)
  claim @has_only_served(old self, url) and @date_of_request(url) is none
  claim @keeps_needs_of(old self) and if (old @answers).holds(url) { @answers.holds(url) }

  readers = copy @waits.at(url).readers
  @waits.remove(url)
  @hosts.release(url)
  for at, reader in readers {
    invariant every served in readers[..at] { @is_needed_by(served, url) }

    @serve(edit tx, reader, url)
  }

  @fill_room(edit tx, caller, url)
}

// Whether any of the caller's audits is among those that wait for the URL.
fn Exchange.is_wanted_by(self, caller: CallerId, url: Str) -> Bool {
  @waits.at(url).readers.any(reader => @members.at(reader.audit).caller == caller)
}

// Records the answer to a request that `take_requests` gave the caller.
pub fn Exchange.settle(edit self, edit tx: Tx, caller: CallerId, url: Str, answer: Answer) {
  proved require not is_stand_in(answer)  // Other audits will share it, and they may have room.
  claim if @answers.newest(url) is some(kept) {
    identical(kept.answer, answer) and kept.asked_after == (old self).date_of_request(url)
  }

  claim every other: Text {
    other == url
      or @answers.newest(other) is none
      or identical(@answers.newest(other), (old @answers).newest(other))
  }

  // Each audit that was waiting now uses the answer, unless it's too old for that one.
  claim every reader: Reader {
    if (old self).is_waiting(reader, url) and (old self).date_of_request(url) is some(date) {
      is_too_old(date, reader) or @answers.is_used_by(reader.audit, url)
    }
  }

  claim every each: CallerId, other: Text {
    if other != url and (old self).is_asking(each, other) { @is_asking(each, other) }
  }

  @inboxes.mark_settled(caller, url)
  asked_after = @date_of_request(url) else panic("an outstanding request has a date")
  is_awaited = @waits.at(url).readers.any(reader => reader.accepts(asked_after))
  @answers.put(url, Dated { answer, asked_after }, is_awaited)
  @end_request(edit tx, caller, url)
}

// Ends a request whose answer the server has no room for. The audits that would have used it are
// told so, and have to stop.
pub fn Exchange.discard(edit self, edit tx: Tx, caller: CallerId, url: Str) {
  claim every reader: Reader, other: Text {
    if (old self).is_waiting(reader, other) {
      @is_needed_by(reader, other)
        or (other == url
          and (old self).date_of_request(url) is some(date)
          and not is_too_old(date, reader))
    }
  }

  claim every each: CallerId, other: Text {
    if other != url and (old self).is_asking(each, other) { @is_asking(each, other) }
  }

  @inboxes.mark_settled(caller, url)
  asked_after = @date_of_request(url) else panic("an outstanding request has a date")
  for reader in @waits.at(url).readers.filter(reader => reader.accepts(asked_after)) {
    @deliver(edit tx, reader, url, none)
  }

  @waits.at_to_edit(url).readers.retain(reader => not reader.accepts(asked_after))
  @end_request(edit tx, caller, url)
}

// Its outstanding requests stay open, since the caller is still fetching them. It's safe to repeat.
pub fn Exchange.remove_audit(edit self, audit: AuditId, keeps_spares: Bool) -> Progress {
  claim every other: AuditId, url: Text {
    if other != audit and (old @answers).is_used_by(other, url) { @answers.is_used_by(other, url) }
  }

  claim every other: Reader, url: Text {
    if other.audit != audit and (old self).is_waiting(other, url) { @is_waiting(other, url) }
  }

  for _ in 0..batch_size {
    edit member = @members.get_to_edit(audit) else return :finished
    url = member.urls.pop_front() else {
      @members.remove(audit)
      @member_order.remove(audit)
      return :finished
    }

    caller = member.caller
    @answers.release(audit, url, if keeps_spares { AuditId(@last_id) } else { none })
    if @waits.has(url) { @stop_waiting(audit, caller, url) }
  }

  :more_to_do
}

// The URL leaves its host's line with the last audit to wait for it.
fn Exchange.stop_waiting(edit self, audit: AuditId, caller: CallerId, url: Str) {
  @waits.at_to_edit(url).readers.retain(reader => reader.audit != audit)
  if not @is_wanted_by(caller, url) { @hosts.leave_line_of(caller, url) }
  if @waits.at(url).readers.is_empty() and @hosts.leave_line(url) { @waits.remove(url) }
}

// Drops the spare answers that no running audit may use, or all of them unless `keeps_usable`.
pub fn Exchange.drop_spares(edit self, keeps_usable: Bool) -> Progress {
  oldest_audit = if keeps_usable { @member_order.first() } else { none }
  for _ in 0..batch_size {
    if not @answers.drop_oldest_spare(oldest_audit) { return :finished }
  }

  :more_to_do
}

pub fn Exchange.has_spares(self) -> Bool { @answers.has_spares() }

pub fn Exchange.has_deliveries(self, caller: CallerId) -> Bool { @inboxes.has_deliveries(caller) }

pub fn Exchange.has_requests(self, caller: CallerId) -> Bool { @inboxes.has_requests(caller) }

pub fn Exchange.take_deliveries(edit self, caller: CallerId) -> List<Delivery> {
  @inboxes.take_deliveries(caller)
}

// Returns the URLs that the caller is now to be asked for. It's only asked for what it still needs.
pub fn Exchange.take_requests(edit self, edit tx: Tx, caller: CallerId) -> List<Text> {
  claim result.all_distinct(url => url)
  claim every url in result {
    @has_cause_to_request(url) and every each: CallerId { not (old self).is_asking(each, url) }
  }

  claim every url: Text {
    if result.has(url) {
      @date_of_request(url) == AuditId(old @last_id)
    } else {
      @date_of_request(url) is none or @date_of_request(url) == (old self).date_of_request(url)
    }
  }

  claim every each: CallerId, url: Text {
    @is_asking(each, url)
      == ((old self).is_asking(each, url) or (each == caller and result.has(url)))
  }

  var taken = List<Text>()
  for _ in 0..batch_size {
    invariant @answers.keeps_users_of(old @answers) and @answers.has_only_answers_of(old @answers)
    invariant taken.all_distinct(url => url)

    invariant every each: CallerId, url: Text {
      @is_asking(each, url)
        == ((old self).is_asking(each, url) or (each == caller and taken.has(url)))
    }

    if not @has_requests(caller) { break }
    if @take_request(edit tx, caller) is some(url) { taken.push(url) }
  }

  taken
}

// Dates the caller's next request and returns its URL, unless that caller no longer needs it.
fn Exchange.take_request(edit self, edit tx: Tx, caller: CallerId) -> Text? {
  claim @answers.keeps_users_of(old @answers) and @answers.has_only_answers_of(old @answers)
  claim @keeps_needs_of(old self) and @last_id == old @last_id
  claim if result is some(url) {
    @has_cause_to_request(url) and every each: CallerId { not (old self).is_asking(each, url) }
  }

  claim every url: Text {
    if (old self).is_asking(caller, url) and (old self).has_cause_to_request(url) {
      @has_cause_to_request(url)
    }
  }

  claim every url: Text {
    @date_of_request(url)
      == if url == result { some(AuditId(@last_id)) } else { (old self).date_of_request(url) }
  }

  claim every each: CallerId, url: Text {
    @is_asking(each, url) == ((old self).is_asking(each, url) or (each == caller and url == result))
  }

  url = @inboxes.pop_request(caller)
  if not @is_wanted_by(caller, url) {
    @end_request(edit tx, caller, url)
    return none
  }

  @inboxes.mark_requested(caller, url)
  @waits.at_to_edit(url).asked_after = AuditId(@last_id)
  url
}
