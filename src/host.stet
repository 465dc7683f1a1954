// One host's requests: a limited number that are outstanding, and the rest waiting in line.
import shared_state { Table, Visitor }
import ./inboxes { CallerId }
import ./rota { Rota }

pub type Host {
  pub readonly limit: Size,
  pub readonly outstanding: Set<Text> = Set(),
  pub readonly waiting: Table<Text, ()> = Table(),
  pub readonly rota: Rota = Rota(),  // the order for the waiting ones
}
  claim @outstanding.size <= @limit
  claim every method { @limit == old @limit }

pub fn Host.new(limit: Size) -> Host { Host { limit } }

pub fn Host.visit_tables(edit self, edit visitor: Visitor) {
  claim identical(@outstanding, old @outstanding)
  claim every url: Text { @waiting.has(url) == (old @waiting).has(url) }

  @waiting.visit(edit visitor)
  @rota.visit_tables(edit visitor)
}

pub fn Host.join_line(edit self, caller: CallerId, url: Str) {
  claim identical(@outstanding, old @outstanding)
  claim every other: Text {
    @waiting.has(other) == (other == url or (old @waiting).has(other))
  }

  @waiting.put(url, ())
  @rota.add(caller, url)
}

pub fn Host.move_to_front(edit self, caller: CallerId, url: Str) {
  claim identical(@outstanding, old @outstanding) and identical(@waiting, old @waiting)

  @rota.move_to_front(caller, url)
}

pub fn Host.give_way(edit self, caller: CallerId) {
  claim identical(@outstanding, old @outstanding) and identical(@waiting, old @waiting)

  @rota.give_way(caller)
}

// The URL goes on waiting, but isn't to be given to this caller.
pub fn Host.leave_line_of(edit self, caller: CallerId, url: Str) {
  claim identical(@outstanding, old @outstanding) and identical(@waiting, old @waiting)

  @rota.remove(caller, url)
}

// Returns false, and does nothing, if the URL isn't waiting.
pub fn Host.leave_line(edit self, url: Str) -> Bool {
  claim identical(@outstanding, old @outstanding) and result == (old @waiting).has(url)
  claim every other: Text {
    @waiting.has(other) == (other != url and (old @waiting).has(other))
  }

  was_waiting = @waiting.has(url)
  @waiting.remove(url)
  @rota.remove_from_all(url)
  was_waiting
}

pub fn Host.has_room(self) -> Bool { @outstanding.size < @limit }

// Returns the first URL in the caller's line, if there's room for it, and counts it as outstanding.
pub fn Host.admit(edit self, caller: CallerId) -> Text? {
  claim if result is some(url) { old @outstanding.size < @limit and @outstanding.has(url) }
  claim if result is some(url) { (old @waiting).has(url) }
  claim every url: Text {
    @outstanding.has(url) == (url == result or (old @outstanding).has(url))
  }

  claim every url: Text {
    @waiting.has(url) == (url != result and (old @waiting).has(url))
  }

  if not @has_room() { return none }
  url = @rota.serve(caller)
  if not @waiting.has(url) { panic("the rota has only waiting URLs") }
  @waiting.remove(url)
  @outstanding.add(url)
  url
}

pub fn Host.release(edit self, url: Str) {
  claim every other: Text {
    @outstanding.has(other) == (other != url and (old @outstanding).has(other))
  }

  @outstanding.swap_remove(url)
}

pub fn Host.is_idle(self) -> Bool {
  claim every url: Text {
    if result { not @outstanding.has(url) and not @waiting.has(url) }
  }

  // A proof can't tell from a Table's size that it has no keys, so an empty one is searched too.
  @outstanding.is_empty() and @waiting.is_empty() and not @waiting.any((_, _) => true)
}
