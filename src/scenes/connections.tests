// Calls that are refused, and the ways that a connection is closed.
import server/scenarios { checkpoint, send_sigterm, wait, write_bytes }
import ../main { with_server }
import ./callers { receive, send }
import ./messages { audit, gist, links, page, response }

test "a refused call leaves the connection's other audits running" with scenarios {
  with_server(() => {
    _ = send("office", audit("art"))
    (fields, refusal) = each(
      (`"audit":"art","home":"https://law.edu/"`, "art name_in_use"),
      (`"audit":"law","home":"law.edu"`, "law bad_home"),
      (`"audit":"law","home":"ftp://law.edu/"`, "law bad_home"),
      (`"audit":"law","home":"https://"`, "law bad_home"),
      (`"audit":"law","home":"https://law.edu/","site":"/"`, "law bad_site"),
      (`"audit":"law","home":"https://law.edu/","max_pages":0`, "law bad_budget"),
      (`"audit":"law","home":"https://law.edu/","max_clicks":101`, "law bad_budget"),
      (`"audit":"law","home":"https://law.edu/","max_seconds":0`, "law bad_budget"),
    )
    expect gist(send("office", `{"type":"audit",` + fields + "}")) == ["refused {refusal}"]
    expect gist(send("office", links(1, ""))) == ["done art complete"]
  })
}

test "a line that isn't a message closes the connection" with scenarios {
  with_server(() => {
    line = each("hello", `{"type":"audit","audit":"art"}`, `{"type":"fetch"}`, response(1, 7), "")
    reply = write_bytes("office", "{line}\n", 1s)
    expect reply.bytes().starts_with(`{"type":"error","reason":"bad_message","detail":`)
    expect reply.is_closed()
  })
}

test "half a surrogate pair in a page ends no audit" with scenarios {
  with_server(() => {
    _ = send("office", audit("art", "/art/"))
    _ = send("office", audit("law", "/law/"))
    line = `{"type":"page","request":1,"status":200,"html":"<p>caf\udce9</p><a href=gone>x</a>"}`
    expect gist(send("office", line)) == ["fetch 3 uni.edu/art/gone"]
    expect gist(send("office", page(2, "<p>Law"))) == ["done law complete"]
    expect gist(send("office", response(3, 404)))
      == ["broken art gone http_error", "done art complete"]
  })
}

test "a caller with nothing running is dropped after a minute" with scenarios {
  with_server(() => {
    _ = send("a", audit("art"))
    _ = send("a", links(1, ""))
    wait(58s)
    expect receive("a") == []
    wait(1s)
    expect gist(receive("a")) == ["error idle"]
  })
}

test "a shutdown doesn't wait for a running audit, and tells its caller" with scenarios {
  with_server(() => {
    _ = send("office", audit("art"))
    since = checkpoint()
    send_sigterm()
    expect since.exit_codes() == [0]
    expect checkpoint().at - since.at < 1000
    expect gist(receive("office")) == ["error shutting_down"]
  })
}
