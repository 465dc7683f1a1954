// Reads and writes one caller's connection.
import json
import net
import tasks
import server/listener
import ./exchange
import ./protocol { Goodbye, GoodbyeReason, max_line_size }
import ./session { Session }

pub const options: listener.Options = listener.Options {
  files_per_connection: 0,
  memory_per_connection: 1 << 20,
  shutdown_timeout: 4s,
  limits: tasks.Limits { cpu: :per_slice(10s), memory: 2 << 30 },  // It holds the caller's crawls.
}

pub fn serve(edit connection: listener.Connection) {
  var session = Session()
  loop {
    is_busy = session.advance()

    // A caller may be writing a large page, and not reading, just as there's a lot to tell it.
    connection.send_while_reading(session.take_output(), 4 * max_line_size)
    connection.mark_idle()
    if listener.is_draining() { fail listener.EndReason.draining }

    event = connection.wait_for_more_input_or(
      exchange.doorbell(session.caller),
      if is_busy { 0s } else { forever },
      () => session.has_news(),
    )
    if event is not :input { continue }

    // A bad line closes the connection, since the caller may be speaking some other protocol.
    handle_lines(edit connection, edit session) catch json.Error(e) {
      goodbye = protocol.encode(:error(Goodbye { reason: :bad_message, detail: "{e}" }))
      return connection.send(session.take_output() + goodbye)
    }
  }
}

// Handles each whole line that has arrived, and leaves the rest of the input buffered.
fn handle_lines(edit connection: listener.Connection, edit session: Session) {
  loop {
    end = connection.buffered().find_or_end('\n')
    if end > max_line_size { fail listener.EndReason.too_long }
    if end == connection.buffered_size() { return }

    session.handle(protocol.decode(connection.buffered()[..end]))
    connection.skip(end + 1)
    _ = tasks.yield_now()
  }
}

pub fn send_goodbye(socket: net.Conn, ending: listener.EndReason) {
  reason: GoodbyeReason = match ending {
    :full => :full
    :idle => :idle
    :too_long => :too_long
    :draining => :shutting_down
    :stopped(_) | :closed | :aborted => return
  }

  _ = Net.write(socket, protocol.encode(:error(Goodbye { reason })))
}
