// Reads and writes one caller's connection.
import json
import net
import tasks
import server/listener
import ./exchange
import ./protocol { Goodbye, GoodbyeReason, max_line_size }
import ./session { Session }

pub const options: listener.Options = listener.Options {
  files_per_connection: 0,
  memory_per_connection: 1 << 20,
  shutdown_timeout: 4s,

  // An audit only shares with the ones that run beside it, so it mustn't wait for them to end.
  queues_new_callers: false,

  // A connection holds its caller's crawls, which `upkeep.make_room` keeps within the process's
  // memory.
  limits: tasks.Limits { cpu: :per_slice(10s) },
}

pub fn serve(edit connection: listener.Connection, timeout: Duration) {
  var session = Session(timeout)
  loop {
    // A bad line closes the connection, since the caller may be speaking some other protocol.
    handle_lines(edit connection, edit session) catch json.Error(e) {
      goodbye = protocol.encode(:error(Goodbye { reason: :bad_message, detail: "{e}" }))
      return connection.send(session.take_output() + goodbye)
    }

    is_busy = session.advance()
    has_more_input = send_output(edit connection, session.take_output())
    connection.mark_idle()
    if listener.is_draining() { fail listener.EndReason.draining }

    deadline = if is_busy or has_more_input { Clock.monotonic() } else { session.next_deadline() }
    event = connection.wait_for_more_input_or(
      exchange.doorbell(session.caller),
      deadline.map(time => time - Clock.monotonic()) else options.idle_timeout,
      () => session.has_news(),
    )
    if deadline is none and event is :timed_out { fail listener.EndReason.idle }
  }
}

// Handles each whole line that has arrived, and leaves the rest of the input buffered.
fn handle_lines(edit connection: listener.Connection, edit session: Session) {
  loop {
    end = connection.buffered().find_or_end('\n')
    if end > max_line_size { fail listener.EndReason.too_long }
    if end == connection.buffered_size() { return }

    session.handle(protocol.decode(connection.buffered()[..end]))
    connection.skip(end + 1)
    _ = tasks.yield_now()
  }
}

// Goes on reading, since the caller may be stuck writing a large page, and returns whether anything
// came. The time limit is on the whole write: other audits may be waiting for this caller's
// requests to expire, and that can't happen meanwhile.
fn send_output(edit connection: listener.Connection, output: Str) -> Bool {
  size_before = connection.buffered_size()
  tasks.limit_waits(
    options.write_timeout,
    () => connection.send_while_reading(output, 4 * max_line_size),
  )
  connection.buffered_size() > size_before
}

pub fn send_goodbye(socket: net.Conn, ending: listener.EndReason) {
  reason: GoodbyeReason = match ending {
    :full => :full
    :idle => :idle
    :too_long => :too_long
    :draining => :shutting_down
    :stopped(_) | :closed | :aborted => return
  }

  _ = Net.write(socket, protocol.encode(:error(Goodbye { reason })))
}
