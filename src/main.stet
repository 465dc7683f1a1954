// link-audit --listen HOST:PORT [--per-host N] [--per-caller N] [--timeout TIME]
//
// Audits web sites for broken links, and asks its callers to fetch the pages. README.md describes
// the protocol.

import cli
import net
import tasks
import server/listener
import ./connection
import ./exchange { Limits, RequestCount, Shared }
import ./inboxes
import ./output
import ./session

// Callers are asked for pages in just one place, which has claims of its own.
claim never uses session.Session.send_fetch except [session.Session.send_requests]
claim never uses output.Output.add_fetch except [session.Session.send_fetch]
claim never uses exchange.Exchange.take_requests except [session.Session.send_requests]

// Likewise, audits are given answers in just one place.
claim never uses inboxes.Inboxes.add_delivery except [exchange.Exchange.deliver]

type Timeout = Duration where 1ms <= it <= 1h

data Options is cli.Cli {
  listen: net.Address,            // where callers connect
  per_host: RequestCount = 4,     // how many requests may be outstanding for one host
  per_caller: RequestCount = 32,  // how many may be outstanding on one connection
  timeout: Timeout = 30s,         // how long a caller has to answer a request
}

// The exit code is 2 for a bad option, and 1 for any other failure.
fn main() {
  Options { listen: address, per_host, per_caller, timeout } = cli.read<Options>("link-audit")
  with Shared = exchange.new(Limits { per_host, per_caller }) {
    has_listened = listener.serve(
      address.host,
      address.port,
      connection.options,
      port => Console.line("listening on {address.line_with_port(port)}"),
      caller => connection.serve(edit caller, timeout),
      connection.send_goodbye,
    )
    if not has_listened { tasks.quit(1) }
  }
}
