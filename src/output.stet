// The lines that a caller has yet to be sent. This numbers the caller's requests too, since one
// that is taken back was never seen, and leaves no gap in the numbers.
import ./protocol { Fetch, FromServer }

pub type Output {
  pub readonly text: Text = "",
  sent: Size = 0,  // how much of the text the socket has taken
  pub readonly last_request: Int = 0,

  // The requests that have been added since the last write. Their lines end the text.
  fetch_lines: List<FetchLine> = [],
  flow: Flow = :open,
}

data FetchLine { request: Int, start: Size }

// Output is stalled from a write that leaves something over, until it has all gone. `cut_request`
// is the one whose line had only partly gone out by then.
type Flow = open | stalled(cut_request: Int?)

pub fn Output.new() -> Output { Output {} }

pub fn Output.unsent(self) -> [u8] { @text.bytes[@sent..] }

pub fn Output.is_stalled(self) -> Bool { @flow is :stalled(_) }

pub fn Output.say(edit self, message: FromServer) {
  proved require message is not :fetch(_)  // Only `add_fetch` adds one.

  @text.add(protocol.encode(message))
}

// Returns the new request's number.
pub fn Output.add_fetch(edit self, url: Str) -> Int {
  @last_request += 1
  @fetch_lines.push(FetchLine { request: @last_request, start: @text.size })
  @text.add(protocol.encode(:fetch(Fetch { request: @last_request, url })))
  @last_request
}

// Offers all that's unsent to `write`, which says how much it took. Returns whether that was all.
pub fn Output.flush<E>(edit self, write: fn([u8]) -> Size fails E) -> Bool {
  @sent += write(@unsent())
  if @sent < @text.size { return false }

  @text = ""
  @sent = 0
  @fetch_lines.clear()
  true
}

// For after a `flush` that left something over. Takes back the requests whose lines haven't begun
// to go out, and returns their numbers in order.
pub fn Output.stall(edit self) -> List<Int> {
  var begun = replace(edit @fetch_lines, [])
  unbegun = begun.split_off(begun.partition_point(line => line.start < @sent))
  if unbegun.first() is some(first) {
    @text.truncate(first.start)
    @last_request = first.request - 1
  }

  @flow = :stalled(if @unsent().is_empty() { none } else { begun.last()?.request })
  unbegun.map(line => line.request)
}

// For after a `flush` that has finished a stalled write. Returns the request that was cut short.
pub fn Output.resume(edit self) -> Int? {
  if replace(edit @flow, :open) is :stalled(cut_request) { cut_request } else { none }
}
