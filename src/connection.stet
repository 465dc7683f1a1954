// Reads and writes one caller's connection.
import json
import net
import tasks
import server/listener
import ./exchange
import ./protocol { Goodbye, GoodbyeReason, max_line_size }
import ./session { Session }

pub const options: listener.Options = listener.Options {
  files_per_connection: 0,
  memory_per_connection: 1 << 20,
  shutdown_timeout: 4s,

  // An audit only shares with the ones that run beside it, so it mustn't wait for them to end.
  queues_new_callers: false,

  // A connection holds its caller's crawls, which `upkeep.make_room` keeps within the process's
  // memory.
  limits: tasks.Limits { cpu: :per_slice(10s) },
}

// A caller can always write this much before it has to wait for the server to read.
const socket_room = 32 << 10

// What's read before the audits get their turns, if the caller has that much to send.
const input_per_round = max_line_size

// How the server has been keeping up with the caller's writes.
data Intake {
  caught_up_at: MonotonicTime,  // when the last round of reading ended
  was_behind: Bool = false,     // whether the caller may have been waiting for that round

  // Since then.
  bytes: Int = 0,
  waited: Duration = 0s,
}

pub fn serve(edit connection: listener.Connection, timeout: Duration) {
  var session = Session(timeout), intake = Intake { caught_up_at: Clock.monotonic() }
  loop {
    // A bad line closes the connection, since the caller may be speaking some other protocol.
    ending = receive(edit connection, edit session, edit intake) catch json.Error(e) {
      goodbye = protocol.encode(:error(Goodbye { reason: :bad_message, detail: "{e}" }))
      return connection.send(session.take_output() + goodbye)
    }

    session.expire_requests(intake.caught_up_at)
    is_busy = session.advance()
    size_before = connection.buffered_size()
    has_more_input = send_output(edit connection, session.take_output())
    connection.mark_idle()
    if ending is some(reason) { fail reason }
    if listener.is_draining() { fail listener.EndReason.draining }

    start = Clock.monotonic()
    deadline = if is_busy or has_more_input { start } else { session.next_deadline() }
    var limit = deadline.map(time => max(time - start, 0s)) else options.idle_timeout
    if session.is_asking() { limit = min(limit, intake.longest_wait(timeout)) }
    event = connection.wait_for_more_input_or(
      exchange.doorbell(session.caller),
      limit,
      () => session.has_news(),
    )
    intake.waited = min(Clock.monotonic() - start, limit)
    intake.bytes = connection.buffered_size() - size_before
    if deadline is none and event is :timed_out { fail listener.EndReason.idle }
  }
}

// A busy server only knows that it's late for input by how far a wait overruns, so waits are short.
fn Intake.longest_wait(self, timeout: Duration) -> Duration {
  if @was_behind { 1ms } else { max(timeout / 32, 1ms) }
}

// Handles the input until there's no more, and excuses the caller if it may have been held up.
// Returns why the input has ended, if it has, so that the last of it can still be acted on.
fn receive(
  edit connection: listener.Connection,
  edit session: Session,
  edit intake: Intake,
) -> listener.EndReason? {
  var ending: listener.EndReason? = none, now = intake.caught_up_at
  loop {
    handle_lines(edit connection, edit session)
    now = Clock.monotonic()
    if intake.bytes >= input_per_round or Net.peek(connection.socket) is :quiet { break }

    size_before = connection.buffered_size()
    connection.fill_buffer() catch reason {
      ending = reason
      break
    }

    intake.bytes += connection.buffered_size() - size_before
  }

  was_behind = intake.bytes >= socket_room
  if was_behind { session.excuse(intake.caught_up_at, now, intake.waited) }
  intake = Intake { caught_up_at: now, was_behind }
  ending
}

// Handles each whole line that has arrived, and leaves the rest of the input buffered.
fn handle_lines(edit connection: listener.Connection, edit session: Session) {
  loop {
    end = connection.buffered().find_or_end('\n')
    if end > max_line_size { fail listener.EndReason.too_long }
    if end == connection.buffered_size() { return }

    session.handle_line(connection.buffered()[..end])
    connection.skip(end + 1)
    _ = tasks.yield_now()
  }
}

// Goes on reading, since the caller may be stuck writing a large page, and returns whether anything
// came. The time limit is on the whole write: other audits may be waiting for this caller's
// requests to expire, and that can't happen meanwhile.
fn send_output(edit connection: listener.Connection, output: Str) -> Bool {
  size_before = connection.buffered_size()
  tasks.limit_waits(
    options.write_timeout,
    () => connection.send_while_reading(output, 4 * max_line_size),
  )
  connection.buffered_size() > size_before
}

pub fn send_goodbye(socket: net.Conn, ending: listener.EndReason) {
  reason: GoodbyeReason = match ending {
    :full => :full
    :idle => :idle
    :too_long => :too_long
    :draining => :shutting_down
    :stopped(_) | :closed | :aborted => return
  }

  _ = Net.write(socket, protocol.encode(:error(Goodbye { reason })))
}
