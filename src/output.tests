fn fetch_line(request: Int, url: Str) -> Text { protocol.encode(:fetch(Fetch { request, url })) }

test "wherever a write stops, just the requests that it hasn't begun are taken back" {
  report = FromServer.expired(protocol.Expired { request: 9 })
  lines = [protocol.encode(report), fetch_line(1, "a"), fetch_line(2, "b")]
  var output = Output()
  output.say(report)
  expect output.add_fetch("a") == 1 and output.add_fetch("b") == 2

  // The write stops in the line at this position, or just before it.
  at = each(0..lines.size)
  offset = each(0, 1, lines[at].size - 1)
  expect not output.flush(_ => lines[..at].join("").size + offset)

  kept_requests = if offset > 0 { at } else { max(at - 1, 0) }
  expect output.stall() == [1, 2][kept_requests..] and output.is_stalled()
  expect output.unsent() == if at == 0 or offset > 0 { lines[at].bytes[offset..] } else { [] }

  expect output.flush(bytes => bytes.size)
  expect output.resume() == if at > 0 and offset > 0 { some(at) } else { none }
  expect not output.is_stalled() and output.add_fetch("c") == kept_requests + 1
}
