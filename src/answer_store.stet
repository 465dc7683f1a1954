// The newest answer for each URL, for as long as a running audit may share it.
import shared_state { KeyQueue, Table, Visitor }
import ./answer { Answer }
import ./inboxes { AuditId }

// Ids count up, so an audit was called before this answer's request went out just if its id is at
// most `asked_after`.
pub data Dated { answer: Answer, asked_after: AuditId }

// An audit that needs an answer.
pub data Reader { audit: AuditId, is_fresh: Bool }

pub fn Reader.accepts(self, asked_after: AuditId) -> Bool { not @is_fresh or @audit <= asked_after }

// `users` are the running audits that have been given this answer, or an older one for its URL.
data Entry { newest: Dated, users: List<AuditId> = [] }

// An answer whose users have all ended. The ones that ran alongside them may yet come to the same
// page, so it's kept for those. A later audit may be there to check a repair, so it asks again.
data Spare { newest: Dated, last_sharer: AuditId }

pub type AnswerStore {
  entries: Table<Text, Entry> = Table(),
  spares: Table<Text, Spare> = Table(),
  spare_order: KeyQueue<Text> = KeyQueue(),  // by `last_sharer`
}

pub spec fn AnswerStore.newest(self, url: Text) -> Dated? {
  if @entries.get(url) is some(entry) { entry.newest } else { @spares.get(url)?.newest }
}

pub spec fn AnswerStore.is_used_by(self, audit: AuditId, url: Text) -> Bool {
  @entries.get(url) is some(entry) and entry.users.has(audit)
}

pub fn AnswerStore.new() -> AnswerStore { AnswerStore {} }

pub fn AnswerStore.visit_tables(edit self, edit visitor: Visitor) {
  @entries.visit(edit visitor)
  @spares.visit(edit visitor)
  @spare_order.visit(edit visitor)
}

// Replaces the URL's older answer. If there's none, it's only kept if an audit is about to use it.
pub fn AnswerStore.put(edit self, url: Str, newest: Dated, is_awaited: Bool) {
  if is_awaited or @entries.has(url) {
    @drop_spare(url)
    @entries.get_or_insert(url, Entry { newest }).newest = newest
  } else if edit @spares.get_to_edit(url) is some(spare) {
    spare.newest = newest
  }
}

// Returns the URL's answer if the reader may use it, and counts that audit among its users.
pub fn AnswerStore.lend(edit self, reader: Reader, url: Str) -> Answer? {
  if @spares.get(url) is some(spare) and reader.accepts(spare.newest.asked_after) {
    if reader.audit <= spare.last_sharer { @entries.put(url, Entry { newest: spare.newest }) }
    @drop_spare(url)
  }

  newest = (try @entries.get(url)).newest
  if not reader.accepts(newest.asked_after) { return none }
  @entries.at_to_edit(url).users.push(reader.audit)
  newest.answer
}

// The audit no longer uses the URL's answer, if it did. One that's left with no users is kept for
// the audits up to `last_sharer`, if that's given.
pub fn AnswerStore.release(edit self, audit: AuditId, url: Str, last_sharer: AuditId?) {
  edit entry = @entries.get_to_edit(url) else return
  entry.users.retain(other => other != audit)
  if not entry.users.is_empty() { return }

  if last_sharer is some(last) {
    @spares.put(url, Spare { newest: entry.newest, last_sharer: last })
    @spare_order.push_back(url)
  }

  @entries.remove(url)
}

pub fn AnswerStore.has_spares(self) -> Bool { not @spares.is_empty() }

// Drops the oldest spare answer unless the audit `kept_for` may use it, and returns whether it did.
pub fn AnswerStore.drop_oldest_spare(edit self, kept_for: AuditId?) -> Bool {
  url = @spare_order.first() else return false
  if kept_for is some(audit) and audit <= @spares.at(url).last_sharer { return false }
  @drop_spare(url)
  true
}

fn AnswerStore.drop_spare(edit self, url: Str) {
  @spares.remove(url)
  @spare_order.remove(url)
}
