// Reads and writes one caller's connection.
import json
import net
import tasks
import server/listener
import ./exchange
import ./protocol { Goodbye, GoodbyeReason, max_line_size }
import ./session { Session }
import ./timers { Intake }

pub const options: listener.Options = listener.Options {
  files_per_connection: 0,
  memory_per_connection: 1 << 20,
  shutdown_timeout: 4s,

  // An audit only shares with the ones that run beside it, so it mustn't wait for them to end.
  queues_new_callers: false,

  // A connection holds its caller's crawls, which `upkeep.make_room` keeps within the process's
  // memory.
  limits: tasks.Limits { cpu: :per_slice(10s) },
}

// What's read before the audits get their turns, if the caller has that much to send.
const input_per_round = max_line_size

// A caller may write much before it reads, but no more of that is handled once it has this much
// output waiting.
const max_unsent = 32 << 20

pub fn serve(edit connection: listener.Connection, timeout: Duration) {
  var session = Session(timeout), goodbye = "", ending: listener.EndReason? = none
  converse(edit connection, edit session) catch e {
    match e {
      // A bad line closes the connection, since the caller may be speaking some other protocol.
      json.Error(fault) =>
        goodbye = protocol.encode(:error(Goodbye { reason: :bad_message, detail: "{fault}" }))
      listener.EndReason(reason) => ending = reason
    }
  }

  // The session ends first, so that it holds nothing while this waits for the caller to read.
  rest = concat([session.unsent(), goodbye])
  _ = take session
  if not rest.is_empty() and ending is not some(:aborted) {
    connection.send(rest)
    connection.flush()
    connection.mark_idle()
  }

  if ending is some(reason) { fail reason }
}

// No write waits here, so answers are handled and requests expire whether or not the caller reads.
fn converse(edit connection: listener.Connection, edit session: Session) {
  var writer = Writer { socket: connection.socket }, intake = Intake {}
  loop {
    ending = receive(edit connection, edit session, edit intake)

    // A write is finished first, since the caller may be waiting for the end of a request.
    writer.resume_or_drop(edit session)
    session.expire_requests()
    is_busy = session.advance()
    if not session.is_stalled() { writer.send(edit session) }

    connection.mark_idle()
    if ending is some(reason) { fail reason }
    if listener.is_draining() { fail listener.EndReason.draining }
    intake = wait(edit connection, session, time_to_next_round(session, is_busy, writer.drop_at))
  }
}

// Handles the input that has arrived, and adds it to what the wait took in. Returns why the input
// has ended, if it has, so that the last of it can still be acted on.
fn receive(
  edit connection: listener.Connection,
  edit session: Session,
  edit intake: Intake,
) -> listener.EndReason? {
  var ending: listener.EndReason? = none, now = Clock.monotonic()
  loop {
    // What comes while these lines are handled can wait, so that the caller has requests meanwhile.
    is_last = Net.peek(connection.socket) is :quiet or intake.bytes >= input_per_round
    handle_lines(edit connection, edit session)
    if is_last or not takes_input(session) { break }

    size_before = connection.buffered_size()
    connection.fill_buffer() catch reason {
      ending = reason
      break
    }

    intake.bytes += connection.buffered_size() - size_before
    now = Clock.monotonic()
  }

  session.note_round(intake, now)
  ending
}

fn takes_input(session: Session) -> Bool { session.unsent().size < max_unsent }

// Handles each whole line that has arrived, and leaves the rest of the input buffered.
fn handle_lines(edit connection: listener.Connection, edit session: Session) {
  loop {
    end = connection.buffered().find_or_end('\n')
    if end > max_line_size { fail listener.EndReason.too_long }
    if end == connection.buffered_size() { return }

    session.handle_line(connection.buffered()[..end])
    connection.skip(end + 1)
    _ = tasks.yield_now()
  }
}

// While the session is stalled, `drop_at` is when its caller will have taken too long to read.
type Writer { socket: net.ConnId, drop_at: MonotonicTime? = none }

// Writes as much as the socket takes at once.
fn Writer.send(edit self, edit session: Session) {
  session.send_output(bytes => {
    :sent(count) = Net.write_some(@socket, bytes) else fail listener.EndReason.aborted
    count
  })

  if not session.is_stalled() {
    @drop_at = none
  } else if @drop_at is none {
    @drop_at = Clock.monotonic() + options.write_timeout
  }
}

// Does nothing unless the session is stalled.
fn Writer.resume_or_drop(edit self, edit session: Session) {
  drop_at = @drop_at else return
  if is_writable(@socket) { return @send(edit session) }
  if Clock.monotonic() >= drop_at { fail listener.EndReason.aborted }
}

// A full socket may later take a little more though nothing was read, so trying a write can't tell.
fn is_writable(socket: net.ConnId) -> Bool {
  tasks.limit_waits(1ms, () => Net.wait_for_any([], [socket])) is :ready(_)
}

// How long the next round can wait if nothing comes. It's none for an idle connection.
fn time_to_next_round(session: Session, is_busy: Bool, drop_at: MonotonicTime?) -> Duration? {
  if is_busy and not session.is_stalled() { return 0s }
  now = Clock.monotonic()
  due = try [drop_at, session.next_round_by(now)].filter_map(time => time).min()
  max(due - now, 0s)
}

// Waits for input, and for news or else for room to write. Returns the start of the next round's
// intake, or fails if an idle connection stays silent.
fn wait(edit connection: listener.Connection, session: Session, due_in: Duration?) -> Intake {
  limit = due_in else options.idle_timeout
  (start, size_before) = (Clock.monotonic(), connection.buffered_size())
  if session.is_stalled() {
    to_read: List<net.ConnId> = if takes_input(session) { [connection.socket] } else { [] }
    _ = tasks.limit_waits(limit, () => Net.wait_for_any(to_read, [connection.socket]))
    if tasks.is_canceled() { fail listener.EndReason.draining }
  } else {
    doorbell = exchange.doorbell(session.caller)
    event = connection.wait_for_more_input_or(doorbell, limit, () => session.has_news())
    if event is :timed_out and due_in is none { fail listener.EndReason.idle }
  }

  Intake {
    wait_limit: limit,
    wait_took: Clock.monotonic() - start,
    bytes: connection.buffered_size() - size_before,
  }
}

pub fn send_goodbye(socket: net.Conn, ending: listener.EndReason) {
  reason: GoodbyeReason = match ending {
    :full => :full
    :idle => :idle
    :too_long => :too_long
    :draining => :shutting_down
    :stopped(_) | :closed | :aborted => return
  }

  _ = Net.write(socket, protocol.encode(:error(Goodbye { reason })))
}
