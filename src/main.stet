// link-audit --listen HOST:PORT
//
// Audits web sites for broken links, and asks its callers to fetch the pages. README.md describes
// the protocol.

import cli
import net
import tasks
import server/listener
import ./connection
import ./exchange { Shared }

data Options is cli.Cli {
  listen: net.Address,  // where callers connect
}

// The exit code is 2 for a bad option, and 1 for any other failure.
fn main() {
  Options { listen: address } = cli.read<Options>("link-audit")
  with Shared = exchange.new() {
    has_listened = listener.serve(
      address.host,
      address.port,
      connection.options,
      port => Console.line("listening on {address.line_with_port(port)}"),
      caller => connection.serve(edit caller),
      connection.send_goodbye,
    )
    if not has_listened { tasks.quit(1) }
  }
}
