// The newest answer for each URL, for as long as a running audit may share it.
import shared_state { KeyQueue, Table, Visitor }
import ./answer { Answer }
import ./inboxes { AuditId }

// Ids count up, so an audit was called before this answer's request went out just if its id is at
// most `asked_after`.
pub data Dated { answer: Answer, asked_after: AuditId }

// An audit that needs an answer.
pub data Reader { audit: AuditId, is_fresh: Bool }

pub fn Reader.accepts(self, asked_after: AuditId) -> Bool { not @is_fresh or @audit <= asked_after }

// `users` are the running audits that have been given this answer, or an older one for its URL.
data Entry { newest: Dated, users: List<AuditId> = [] }

// An answer whose users have all ended. The ones that ran alongside them may yet come to the same
// page, so it's kept for those. A later audit may be there to check a repair, so it asks again.
data Spare { newest: Dated, last_sharer: AuditId }

pub type AnswerStore {
  entries: Table<Text, Entry> = Table(),
  spares: Table<Text, Spare> = Table(),
  spare_order: KeyQueue<Text> = KeyQueue(),  // by `last_sharer`
}
  claim every url: Text { not (@entries.has(url) and @spares.has(url)) }

// Whether the reader is a fresh audit, and was called after this request went out.
pub spec fn is_too_old(asked_after: AuditId, reader: Reader) -> Bool {
  reader.is_fresh and asked_after < reader.audit
}

pub spec fn AnswerStore.newest(self, url: Text) -> Dated? {
  opaque

  if @entries.get(url) is some(entry) { return entry.newest }
  spare = @spares.get(url) else return none
  spare.newest
}

// Whether there's an answer that's no mere spare, so that any audit may share it.
pub spec fn AnswerStore.holds(self, url: Text) -> Bool {
  opaque

  claim if result { @newest(url) is not none }

  @entries.has(url)
}

pub spec fn AnswerStore.is_used_by(self, audit: AuditId, url: Text) -> Bool {
  opaque

  claim if result { @holds(url) }

  @entries.get(url) is some(entry) and entry.users.has(audit)
}

pub spec fn AnswerStore.keeps_users_of(self, before: AnswerStore) -> Bool {
  every audit: AuditId, url: Text {
    if before.is_used_by(audit, url) { @is_used_by(audit, url) }
  }
}

// Whether each answer here is as it was, with the same date.
pub spec fn AnswerStore.has_only_answers_of(self, before: AnswerStore) -> Bool {
  every url: Text {
    @newest(url) is none or identical(@newest(url), before.newest(url))
  }
}

pub fn AnswerStore.new() -> AnswerStore { AnswerStore {} }

pub fn AnswerStore.visit_tables(edit self, edit visitor: Visitor) {
  claim @keeps_users_of(old self) and @has_only_answers_of(old self)

  @entries.visit(edit visitor)
  @spares.visit(edit visitor)
  @spare_order.visit(edit visitor)
}

// Replaces the URL's older answer. If there's none, it's only kept if an audit is about to use it.
pub fn AnswerStore.put(edit self, url: Str, newest: Dated, is_awaited: Bool) {
  claim @keeps_users_of(old self) and if is_awaited { @holds(url) }
  claim @newest(url) is none or identical(@newest(url), some(newest))
  claim every other: Text {
    other == url or identical(@newest(other), (old self).newest(other))
  }

  if is_awaited or @entries.has(url) {
    @drop_spare(url)
    @entries.get_or_insert(url, Entry { newest }).newest = newest
  } else if edit @spares.get_to_edit(url) is some(spare) {
    spare.newest = newest
  }
}

// Returns the URL's answer if the reader may use it, and counts that audit among its users.
pub fn AnswerStore.lend(edit self, reader: Reader, url: Str) -> Answer? {
  claim @keeps_users_of(old self) and @has_only_answers_of(old self)
  claim if (old self).holds(url) { @holds(url) }
  claim match @newest(url) {
    some(kept) if not is_too_old(kept.asked_after, reader) =>
      identical(result, some(kept.answer)) and @is_used_by(reader.audit, url)
    else => result is none
  }

  if copy @spares.get(url) is some(spare) and reader.accepts(spare.newest.asked_after) {
    @drop_spare(url)
    if reader.audit <= spare.last_sharer { @entries.put(url, Entry { newest: spare.newest }) }
  }

  newest = (try @entries.get(url)).newest
  if not reader.accepts(newest.asked_after) { return none }
  @entries.at_to_edit(url).users.push(reader.audit)
  newest.answer
}

// The audit no longer uses the URL's answer, if it did. One that's left with no users is kept for
// the audits up to `last_sharer`, if that's given.
pub fn AnswerStore.release(edit self, audit: AuditId, url: Str, last_sharer: AuditId?) {
  claim @has_only_answers_of(old self)
  claim every user: AuditId, other: Text {
    if user != audit and (old self).is_used_by(user, other) { @is_used_by(user, other) }
  }

  edit entry = @entries.get_to_edit(url) else return
  entry.users.retain(other => other != audit)
  if not entry.users.is_empty() { return }

  if last_sharer is some(last) {
    @spares.put(url, Spare { newest: entry.newest, last_sharer: last })
    @spare_order.push_back(url)
  }

  @entries.remove(url)
}

pub fn AnswerStore.has_spares(self) -> Bool { not @spares.is_empty() }

// Drops the oldest spare answer unless the audit `kept_for` may use it, and returns whether it did.
pub fn AnswerStore.drop_oldest_spare(edit self, kept_for: AuditId?) -> Bool {
  claim @keeps_users_of(old self) and @has_only_answers_of(old self)

  url = @spare_order.first() else return false
  if kept_for is some(audit) and audit <= @spares.at(url).last_sharer { return false }
  @drop_spare(url)
  true
}

fn AnswerStore.drop_spare(edit self, url: Str) {
  @spares.remove(url)
  @spare_order.remove(url)
}
