// What the exchange has for each caller, whose own connection collects it: answers for its audits,
// and URLs to request.
import shared_state { KeyQueue, Queue, Table, Visitor }
import ./answer { Answer }
import ./key_queue

pub type CallerId = distinct Int
pub type AuditId = distinct Int  // A later audit has a greater one.

// There's no answer if the server had no room for it.
pub data Delivery { audit: AuditId, url: Text, answer: Answer? }

data Inbox {
  deliveries: Queue<Delivery> = Queue(),
  to_request: KeyQueue<Text> = KeyQueue(),
  requested: KeyQueue<Text> = KeyQueue(),  // taken, and not yet settled
  is_stalled: Bool = false,
}

pub type Inboxes { by_caller: Table<CallerId, Inbox> = Table() }
  claim every caller: CallerId, url: Text {
    if @by_caller.get(caller) is some(inbox) {
      not (inbox.to_request.has(url) and inbox.requested.has(url))
    }
  }

pub spec type Stage = absent | to_request | requested

pub spec fn Inboxes.stage_of(self, caller: CallerId, url: Text) -> Stage {
  opaque

  inbox = @by_caller.get(caller) else return :absent
  if inbox.requested.has(url) {
    :requested
  } else if inbox.to_request.has(url) {
    :to_request
  } else {
    :absent
  }
}

pub spec fn Inboxes.has_stages_of(self, other: Inboxes) -> Bool {
  every caller: CallerId, url: Text { @stage_of(caller, url) == other.stage_of(caller, url) }
}

// Whether these are the stages of `before`, but for this one.
pub spec fn Inboxes.has_moved(
  self,
  before: Inboxes,
  caller: CallerId,
  url: Text,
  stage: Stage,
) -> Bool {
  every each: CallerId, other: Text {
    @stage_of(each, other)
      == if each == caller and other == url { stage } else { before.stage_of(each, other) }
  }
}

pub fn Inboxes.new() -> Inboxes {
  claim every caller: CallerId, url: Text { result.stage_of(caller, url) is :absent }

  Inboxes {}
}

pub fn Inboxes.is_empty(self) -> Bool { @by_caller.is_empty() }

pub fn Inboxes.visit_tables(edit self, edit visitor: Visitor) {
  claim @has_stages_of(old self)

  @by_caller.visit_with_rows(edit visitor, Inbox.visit_tables)
}

fn Inbox.visit_tables(edit self, edit visitor: Visitor) {
  claim every url: Text { @to_request.has(url) == (old @to_request).has(url) }
  claim every url: Text { @requested.has(url) == (old @requested).has(url) }

  @deliveries.visit(edit visitor)
  @to_request.visit(edit visitor)
  @requested.visit(edit visitor)
}

pub fn Inboxes.open(edit self, caller: CallerId) {
  claim @has_stages_of(old self)

  _ = @by_caller.get_or_insert(caller, Inbox {})
}

// Takes away one of the caller's requests. When none is left, it removes the inbox.
pub fn Inboxes.wind_down(edit self, caller: CallerId) -> Text? {
  claim if result is some(url) {
    (old self).stage_of(caller, url) is not :absent and @has_moved(old self, caller, url, :absent)
  }

  claim every each: CallerId, url: Text {
    @stage_of(each, url) == (old self).stage_of(each, url)
      or (each == caller and @stage_of(each, url) is :absent)
  }

  edit inbox = try @by_caller.get_to_edit(caller)
  url = key_queue.pop_front(edit inbox.requested) else key_queue.pop_front(edit inbox.to_request)
  if url is none { @by_caller.remove(caller) }
  url
}

pub fn Inboxes.add_request(edit self, caller: CallerId, url: Str) {
  proved require @stage_of(caller, url) is :absent
  claim @has_moved(old self, caller, url, :to_request)

  @by_caller.at_to_edit(caller).to_request.push_back(url)
}

pub fn Inboxes.set_stalled(edit self, caller: CallerId, is_stalled: Bool) {
  claim @has_stages_of(old self)

  @by_caller.at_to_edit(caller).is_stalled = is_stalled
}

// Whether the caller is reading, and has fewer than `limit` requests, counting those that it has
// yet to take.
pub fn Inboxes.has_room(self, caller: CallerId, limit: Size) -> Bool {
  inbox = @by_caller.at(caller)
  not inbox.is_stalled and inbox.to_request.size() + inbox.requested.size() < limit
}

pub fn Inboxes.has_requests(self, caller: CallerId) -> Bool {
  not @by_caller.at(caller).to_request.is_empty()
}

pub fn Inboxes.untaken_requests(self, caller: CallerId) -> List<Text> {
  claim every url in result { @stage_of(caller, url) is :to_request }

  @by_caller.at(caller).to_request.keys()
}

// Takes away one of the caller's requests, whether or not it has been taken.
pub fn Inboxes.withdraw(edit self, caller: CallerId, url: Str) {
  claim (old self).stage_of(caller, url) is not :absent
  claim @has_moved(old self, caller, url, :absent)

  edit inbox = @by_caller.at_to_edit(caller)
  if not inbox.to_request.has(url) and not inbox.requested.has(url) {
    panic("only a request that the caller has is withdrawn")
  }

  inbox.to_request.remove(url)
  inbox.requested.remove(url)
}

pub fn Inboxes.pop_request(edit self, caller: CallerId) -> Text {
  claim (old self).stage_of(caller, result) is :to_request
  claim @has_moved(old self, caller, result, :absent)

  key_queue.pop_front(edit @by_caller.at_to_edit(caller).to_request) else panic("it has a request")
}

pub fn Inboxes.mark_requested(edit self, caller: CallerId, url: Str) {
  proved require @stage_of(caller, url) is :absent
  claim @has_moved(old self, caller, url, :requested)

  @by_caller.at_to_edit(caller).requested.push_back(url)
}

pub fn Inboxes.mark_settled(edit self, caller: CallerId, url: Str) {
  claim (old self).stage_of(caller, url) is :requested
  claim @has_moved(old self, caller, url, :absent)

  edit inbox = @by_caller.at_to_edit(caller)
  if not inbox.requested.has(url) { panic("only an outstanding request is settled") }
  inbox.requested.remove(url)
}

pub fn Inboxes.add_delivery(edit self, caller: CallerId, take delivery: Delivery) {
  claim @has_stages_of(old self)

  @by_caller.at_to_edit(caller).deliveries.push_back(delivery)
}

pub fn Inboxes.has_deliveries(self, caller: CallerId) -> Bool {
  not @by_caller.at(caller).deliveries.is_empty()
}

pub fn Inboxes.take_deliveries(edit self, caller: CallerId) -> List<Delivery> {
  claim @has_stages_of(old self)

  var taken = List<Delivery>()
  edit deliveries = @by_caller.at_to_edit(caller).deliveries
  while deliveries.pop_front() is some(delivery) { taken.push(delivery) }
  taken
}
