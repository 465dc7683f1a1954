// The terms that the claims about an Exchange are written in.
part of exchange

spec fn Exchange.is_waiting(self, reader: Reader, url: Text) -> Bool {
  @waits.get(url) is some(wait) and wait.readers.has(reader)
}

// Whether the reader has needed this URL, and hasn't been removed since.
spec fn Exchange.is_needed_by(self, reader: Reader, url: Text) -> Bool {
  @is_waiting(reader, url) or @answers.is_used_by(reader.audit, url)
}

spec fn Exchange.has_nothing_for(self, reader: Reader, url: Text) -> Bool {
  @answers.newest(url) is not some(kept) or is_too_old(kept.asked_after, reader)
}

// Whether an audit is waiting for the URL, and either there's no answer or it's too old for that
// one.
spec fn Exchange.has_cause_to_request(self, url: Text) -> Bool {
  @waits.get(url) is some(wait) and any reader in wait.readers { @has_nothing_for(reader, url) }
}

spec fn Exchange.keeps_needs_of(self, before: Exchange) -> Bool {
  every reader: Reader, url: Text {
    if before.is_waiting(reader, url) { @is_needed_by(reader, url) }
  }
}

spec fn Exchange.has_only_dates_of(self, before: Exchange) -> Bool {
  every url: Text {
    @date_of_request(url) is none or @date_of_request(url) == before.date_of_request(url)
  }
}

// Whether nothing has changed but who uses or waits for this URL, and perhaps who is to request
// what.
spec fn Exchange.has_only_served(self, before: Exchange, url: Text) -> Bool {
  @answers.keeps_users_of(before.answers)
    and @answers.has_only_answers_of(before.answers)
    and @keeps_requests_of(before)
    and before.keeps_requests_of(self)
    and @last_id == before.last_id
    and every other: Text {
      other == url or identical(@waits.get(other), before.waits.get(other))
    }
}

spec fn Exchange.keeps_requests_of(self, before: Exchange) -> Bool {
  every caller: CallerId, url: Text {
    if before.is_asking(caller, url) { @is_asking(caller, url) }
  }
}

// Whether answers, waits and outstanding requests are as `before`, and no new URL has a place at
// its host.
spec fn Exchange.has_only_admitted(self, before: Exchange) -> Bool {
  @last_id == before.last_id
    and identical(@answers, before.answers)
    and identical(@waits, before.waits)
    and @keeps_requests_of(before)
    and before.keeps_requests_of(self)
    and every url: Text {
      if before.hosts.place_of(url) is :absent { @hosts.place_of(url) is :absent }
    }
}

// Whether the URL's host has admitted it, and no caller has it.
spec fn Exchange.is_unassigned(self, url: Text) -> Bool {
  @hosts.place_of(url) is :admitted
    and every caller: CallerId { @inboxes.stage_of(caller, url) is :absent }
}
