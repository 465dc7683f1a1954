// Callers that stop reading.
import tasks
import server/scenarios { main_host, send_sigterm, wait }
import ../main { with_server }
import ./callers { Caller, receive, send }
import ./messages { audit, gist, links, numbered }

// Calls the audit, answers its home page with these links, and stops reading.
fn paused_after(call: Str, hrefs: Str) -> Caller {
  var caller = Caller()
  caller.say(call)
  _ = caller.next_line()
  caller.say(links(1, hrefs))
  wait(1s)
  caller
}

// The caller has a request for lib.edu, and more reports than its socket holds.
fn paused_with_a_request() -> Caller {
  paused_after(audit("art"), "//lib.edu " + numbered(1000, i => "#s{i} "))
}

const simulated_socket_size = 64 << 10

type PerHost = Int where 1 <= it <= 4
type LinkCount = Int where 0 <= it <= 12
type HundredsOfSections = Int where 0 <= it <= 12

// What the paused caller does before it stops reading. Long addresses let its socket fill up among
// its requests, and not just among its reports.
data Pausing {
  links: LinkCount,
  has_long_addresses: Bool,
  sections: HundredsOfSections,
  has_sections_first: Bool,
  finds_host_full: Bool,
}

test "a caller that pauses keeps another waiting for no longer than the timeout" (
  pausing: Pausing,
  per_host: PerHost,
) with scenarios {
  with_server(options: "--timeout 5s --per-host {per_host}", () => {
    padding = if pausing.has_long_addresses { "x".repeat(8000) } else { "" }
    addresses = numbered(pausing.links, i => "//uni.edu/x{i}{padding} ")
    sections = numbered(100 * pausing.sections, i => "#s{i} ")
    hrefs = if pausing.has_sections_first { sections + addresses } else { addresses + sections }
    law_home = links(1, numbered(12, i => "p{i} ") + "/x0{padding}")

    var reading = Caller()
    reading.say(audit("law", "/law/"))
    _ = reading.next_line()
    if pausing.finds_host_full { reading.say(law_home) }
    var paused = paused_after(audit("art"), hrefs)
    if not pausing.finds_host_full { reading.say(law_home) }

    law = reading.play()
    expect reading.longest_wait <= 5100ms and law.last() == "done law complete"
    expect not law.any(line => line.starts_with("expired"))

    // Each URL is requested once, and only a request that expired leaves its link unchecked.
    art = paused.play()
    expect art.last() == "done art complete"
    expect art.count(line => line.starts_with("broken")) == 100 * pausing.sections
    expect art.count(line => line.starts_with("unchecked"))
      == art.count(line => line.starts_with("expired"))
    urls = (art + law)
      .filter(line => line.starts_with("fetch"))
      .map(line => copy line.cut_last(' ').1 else "")
    expect Set.of(urls).size == urls.size

    // A request that the socket had no room for hasn't expired.
    var position = 0
    for at in 1..art.size {
      if art[at].starts_with("fetch") and position >= simulated_socket_size {
        expect not art.has("expired {art[at].words().get(1) else ""}")
      }

      position += paused.lines[at].size + 1
    }
  })
}

test "requests that don't fit in the socket go out in their order once the caller reads"
    with scenarios {
  with_server(options: "--per-host 20", () => {
    places = List.filled_by(30, i => "uni.edu/{i}/{"x".repeat(8000)}")
    var paused = paused_after(audit("art"), numbered(30, i => "//{places[i]} "))
    wait(40s)

    // Nine lines had begun to go out.
    art = paused.play()
    expect art.filter(line => line.starts_with("fetch"))[1..]
      == List.filled_by(30, i => "fetch {i + 2} {places[i]}")
    expect art.filter(line => line.starts_with("expired"))
      == List.filled_by(9, i => "expired {i + 2}")
  })
}

test "a request whose line was cut short doesn't expire while the server is too busy to finish it"
    with scenarios {
  with_server(options: "--timeout 5s", () => {
    var caller = paused_after(audit("art"), numbered(30, i => "//{i}.edu/{"x".repeat(8000)} "))
    main_host().pause(10s)
    lines = caller.play()
    expect lines.size == 32 and lines.last() == "done art complete"
  })
}

test "an answer counts at once, even from a caller that isn't reading" with scenarios {
  with_server(options: "--timeout 5s", () => {
    paused = paused_with_a_request()
    expect send("b", audit("lib")) == []
    paused.say(links(2, ""))
    expect gist(receive("b")) == ["done lib complete"]
  })
}

test "a caller that isn't reading holds nothing while it waits to be told of a bad line"
    with scenarios {
  with_server(options: "--timeout 30s", () => {
    var paused = paused_with_a_request()
    expect send("b", audit("lib")) == []
    paused.say("hello")
    expect gist(receive("b")) == ["fetch 1 lib.edu/"]
    expect paused.play().last() == "error bad_message"
  })
}

test "a shutdown ends with whole lines, for a caller that was behind with its reading"
    with scenarios {
  with_server(options: "--timeout 30s", () => {
    var paused = paused_with_a_request()
    (lines, _) = tasks.all(() => {
      _ = tasks.sleep(500ms)
      paused.play()
    }, send_sigterm)

    expect lines.last() == "error shutting_down"
  })
}

test "a caller that stops reading is dropped, and another takes over its requests" with scenarios {
  with_server(options: "--timeout 2m", () => {
    _ = send("a", audit("art"))
    _ = send("b", audit("law"))
    sections = List.filled_by(1000, i => "//law.edu#{i}").join(" ")
    expect gist(send("a", links(1, "//lib.edu {sections}"))) == ["fetch 2 lib.edu/"]

    // This gives the first caller a thousand broken links, which it never reads.
    expect send("b", links(1, "//lib.edu")) == []
    wait(57s)
    expect receive("b") == []
    wait(2s)
    expect gist(receive("b")) == ["fetch 2 lib.edu/"]
  })
}
