// Who goes next at one host. Each caller has a line of the URLs that it needs there, and the
// callers take turns. A URL that several need is in each one's line, so it goes to whichever is
// free first.
import shared_state { KeyQueue, Table, Visitor }
import ./inboxes { CallerId }

// `turns` has the callers that have a line, and no line is empty.
pub type Rota { turns: List<CallerId> = [], lines: Table<CallerId, KeyQueue<Text>> = Table() }

pub fn Rota.new() -> Rota { Rota {} }

pub fn Rota.visit_tables(edit self, edit visitor: Visitor) {
  @lines.visit_with_rows(edit visitor, visit_line)
}

fn visit_line(edit line: KeyQueue<Text>, edit visitor: Visitor) { line.visit(edit visitor) }

pub fn Rota.has_line_for(self, caller: CallerId) -> Bool { @lines.has(caller) }

pub fn Rota.add(edit self, caller: CallerId, url: Str) {
  if not @lines.has(caller) { @turns.push(caller) }
  @lines.get_or_insert(caller, KeyQueue()).push_back(url)
}

// Does nothing unless the URL is in the caller's line.
pub fn Rota.move_to_front(edit self, caller: CallerId, url: Str) {
  if @lines.get(caller)?.has(url) != true { return }
  edit line = @lines.at_to_edit(caller)
  line.remove(url)
  line.push_front(url)
}

// Does nothing unless the URL is in the caller's line.
pub fn Rota.remove(edit self, caller: CallerId, url: Str) {
  if @lines.get(caller)?.has(url) != true { return }
  edit line = @lines.at_to_edit(caller)
  line.remove(url)
  if line.is_empty() {
    @lines.remove(caller)
    @turns.retain(other => other != caller)
  }
}

pub fn Rota.remove_from_all(edit self, url: Str) {
  for caller in copy @turns { @remove(caller, url) }
}

// A caller that has no room keeps its turn for later.
pub fn Rota.next_caller(self, has_room: fn(CallerId) -> Bool) -> CallerId? {
  @turns.first_where(has_room)
}

// The caller's next turn comes after everyone else's.
pub fn Rota.give_way(edit self, caller: CallerId) {
  if not @lines.has(caller) { return }
  @turns.retain(other => other != caller)
  @turns.push(caller)
}

// Ends the caller's turn, and returns the URL that it has needed longest.
pub fn Rota.serve(edit self, caller: CallerId) -> Text {
  url = @lines.at(caller).first() else panic("no line is empty")
  @give_way(caller)
  @remove_from_all(url)
  url
}
