// These tests run the real main on a simulated network and clock, and play its callers.
import server/scenarios { checkpoint, send_sigterm, write_bytes }

fn with_server(scenario: fn()) {
  scenarios.run(main, settings: ["--listen", "127.0.0.1:8090"], scenario)
}

// Sends a line on the named connection, and returns the lines that arrive within a second.
fn send(caller: Str, line: Str) -> List<Text> {
  write_bytes(caller, "{line}\n", 1s).bytes().utf8_lossy().lines().map(each => copy each)
}

test "an audit asks its caller for the home page" with scenarios {
  with_server(() => {
    expect send("office", `{"type":"audit","audit":"art","home":"HTTPS://Art.edu"}`)
      == [`{"type":"fetch","request":1,"url":"https://art.edu/"}`]
    expect send("office", `{"type":"page","request":1,"status":200}`)
      == [`{"type":"done","audit":"art","status":200}`]
  })
}

test "a home that isn't a web address is refused" with scenarios {
  with_server(() => {
    home = each("art.edu", "ftp://art.edu/", "https://")
    expect send("office", `{"type":"audit","audit":"art","home":"` + home + `"}`)
      == [`{"type":"refused","audit":"art","reason":"bad_home"}`]
  })
}

test "a line that isn't a message closes the connection" with scenarios {
  with_server(() => {
    line = each("hello", `{"type":"audit","audit":"art"}`, `{"type":"fetch"}`, "")
    reply = write_bytes("office", "{line}\n", 1s)
    expect reply.bytes().starts_with(`{"type":"error","reason":"bad_message","detail":`)
    expect reply.is_closed()
  })
}

test "a shutdown doesn't wait for a running audit, and tells its caller" with scenarios {
  with_server(() => {
    _ = send("office", `{"type":"audit","audit":"art","home":"https://art.edu/"}`)
    since = checkpoint()
    send_sigterm()
    expect since.exit_codes() == [0]
    expect checkpoint().at - since.at < 1000
    expect write_bytes("office", "", 1s).contains(`{"type":"error","reason":"shutting_down"}`)
  })
}
