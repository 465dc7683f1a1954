// One host's requests: a limited number that are outstanding, and the rest waiting in line.
import shared_state { KeyQueue, Visitor }
import ./lines

pub type Host {
  pub readonly limit: Size,
  pub readonly outstanding: Set<Text> = Set(),
  pub readonly waiting: KeyQueue<Text> = KeyQueue(),
}
  claim @outstanding.size <= @limit
  claim every method { @limit == old @limit }

pub fn Host.new(limit: Size) -> Host { Host { limit } }

pub fn Host.visit_tables(edit self, edit visitor: Visitor) {
  claim identical(@outstanding, old @outstanding)
  claim every url: Text { @waiting.has(url) == (old @waiting).has(url) }

  @waiting.visit(edit visitor)
}

pub fn Host.join_line(edit self, url: Str) {
  claim identical(@outstanding, old @outstanding)
  claim every other: Text {
    @waiting.has(other) == (other == url or (old @waiting).has(other))
  }

  @waiting.push_back(url)
}

// Returns false, and does nothing, if the URL isn't waiting.
pub fn Host.leave_line(edit self, url: Str) -> Bool {
  was_waiting = @waiting.has(url)
  @waiting.remove(url)
  was_waiting
}

// Returns the URL that has waited longest, if there's room for it, and counts it as outstanding.
pub fn Host.admit(edit self) -> Text? {
  claim if result is some(url) { old @outstanding.size < @limit and @outstanding.has(url) }
  claim if result is some(url) { (old @waiting).has(url) }
  claim every url: Text {
    @outstanding.has(url) == (url == result or (old @outstanding).has(url))
  }

  claim every url: Text {
    @waiting.has(url) == (url != result and (old @waiting).has(url))
  }

  if @outstanding.size >= @limit { return none }
  url = try lines.pop_front(edit @waiting)
  @outstanding.add(url)
  url
}

pub fn Host.release(edit self, url: Str) {
  claim every other: Text {
    @outstanding.has(other) == (other != url and (old @outstanding).has(other))
  }

  @outstanding.swap_remove(url)
}

pub fn Host.is_idle(self) -> Bool { @outstanding.is_empty() and @waiting.is_empty() }
