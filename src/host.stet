// One host's requests: a limited number that are outstanding, and the rest waiting in line.
import shared_state { KeyQueue, Visitor }

pub type Host { limit: Size, outstanding: Set<Text> = Set(), waiting: KeyQueue<Text> = KeyQueue() }
  claim @outstanding.size <= @limit
  claim every method { @limit == old @limit }

pub fn Host.new(limit: Size) -> Host { Host { limit } }

pub fn Host.visit_tables(edit self, edit visitor: Visitor) { @waiting.visit(edit visitor) }

pub fn Host.join_line(edit self, url: Str) { @waiting.push_back(url) }

// Returns false, and does nothing, if the URL isn't waiting.
pub fn Host.leave_line(edit self, url: Str) -> Bool {
  was_waiting = @waiting.has(url)
  @waiting.remove(url)
  was_waiting
}

// Returns the URL that has waited longest, if there's room for it, and counts it as outstanding.
pub fn Host.admit(edit self) -> Text? {
  claim if result is some(url) { old @outstanding.size < @limit and @outstanding.has(url) }
  claim every url in old @outstanding { @outstanding.has(url) }

  if @outstanding.size >= @limit { return none }
  url = try @waiting.pop_front()
  @outstanding.add(url)
  url
}

pub fn Host.release(edit self, url: Str) {
  claim every other: Text {
    @outstanding.has(other) == (other != url and (old @outstanding).has(other))
  }

  @outstanding.swap_remove(url)
}

pub fn Host.is_idle(self) -> Bool { @outstanding.is_empty() and @waiting.is_empty() }
