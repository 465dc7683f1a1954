// Reads and writes one caller's connection.
import net
import shared_state
import tasks
import server/listener
import ./address
import ./exchange { Shared }
import ./protocol { Done, Fetch, Goodbye, GoodbyeReason, Refused, max_line_size }

pub const options: listener.Options = listener.Options {
  files_per_connection: 0,
  shutdown_timeout: 4s,
  limits: tasks.Limits { cpu: :per_slice(10s), memory: 8 * max_line_size },
}

pub fn serve(edit connection: listener.Connection) {
  loop {
    connection.mark_idle()
    line = connection.read_line(max_line_size)

    // A bad line closes the connection, since the caller may be speaking some other protocol.
    message = protocol.decode(line) catch e {
      return connection.send(protocol.encode(:error(Goodbye {
        reason: :bad_message,
        detail: "{e}",
      })))
    }

    match message {
      :audit(call) => {
        :web(home) = address.resolve(none, call.home) else {
          connection.send(protocol.encode(:refused(Refused {
            audit: call.audit,
            reason: :bad_home,
          })))

          continue
        }

        request = shared_state.change(Shared, (state, _) => state.ask(call.audit))
        connection.send(protocol.encode(:fetch(Fetch { request, url: home.url })))
      }
      :page(response) => {
        audit =
          shared_state.change(Shared, (state, _) => state.settle(response.request)) else continue
        connection.send(protocol.encode(:done(Done { audit, status: response.status })))
      }
    }
  }
}

pub fn send_goodbye(socket: net.Conn, ending: listener.EndReason) {
  reason: GoodbyeReason = match ending {
    :full => :full
    :idle => :idle
    :too_long => :too_long
    :draining => :shutting_down
    :stopped(_) | :closed | :aborted => return
  }

  _ = Net.write(socket, protocol.encode(:error(Goodbye { reason })))
}
