// When a request expires, and when an audit runs out of time.
import server/scenarios { checkpoint, main_host, wait, write_bytes, write_bytes_until }
import ../main { with_server }
import ./callers { lines_in, receive, send }
import ./messages { audit, gist, links, numbered, page, response }

// What a caller does about a request, as soon as it has read it.
table Conduct | html_size: Int? {
  silent      | none
  small_page  | 10
  medium_page | 40_000
  large_page  | 300_000
}

type Seconds = Int where 0 <= it <= 20

test "a request that isn't answered in time is unchecked for every audit, and frees its host"
    with scenarios {
  with_server(() => {
    _ = send("a", audit("art"))
    _ = send("b", audit("law"))
    _ = send("a", links(1, "//lib.edu/1 //lib.edu/2 //lib.edu/3"))
    _ = send("b", links(1, "//lib.edu/1"))
    wait(27s)
    expect receive("a") == []
    wait(2s)
    expect gist(receive("a")) == [
      "expired 2",
      "expired 3",
      "unchecked art //lib.edu/1 timeout",
      "unchecked art //lib.edu/2 timeout",
      "fetch 4 lib.edu/3",
    ]
    expect gist(receive("b")) == ["unchecked law //lib.edu/1 timeout", "done law complete"]

    expect send("a", response(2, 404)) == []
    expect gist(send("a", response(4, 200))) == ["done art complete"]
  })
}

test "half a line doesn't keep a request from expiring" with scenarios {
  with_server(() => {
    _ = send("a", audit("art"))
    _ = write_bytes("a", `{"type":"page",`, 1s)
    wait(29s)
    expect gist(receive("a")) == ["expired 1", "done art no_home timeout"]
  })
}

test "an answer that trickles in to a quiet server expires on time" with scenarios {
  with_server(options: "--timeout 1s", () => {
    piece = "x".repeat(each(1, 1000, 64_000))
    start = checkpoint().at
    _ = send("a", audit("art", "/art/"))
    var heard = write_bytes("a", `{"type":"page","request":1,"status":200,"html":"`, 0s).bytes()
    while heard.is_empty() and checkpoint().at - start < 3000 {
      heard = write_bytes("a", piece, 100ms).bytes()
    }

    expect heard.starts_with(`{"type":"expired","request":1}`)
    expect 1000 <= checkpoint().at - start <= 1300
  })
}

// Work takes no time in a scene, so the server is frozen instead.
test "however long the server is busy, just the requests that weren't answered expire" (
  conducts: [Conduct; 4],
  busy_after: Seconds,
  busy_for: Seconds,
) with scenarios {
  with_server(options: "--timeout 5s", () => {
    expect send("a", numbered(4, i => audit("o{i}") + "\n").trim()).size == 4
    wait(Duration.from_ms(100 * busy_after))
    main_host().pause(Duration.from_seconds(busy_for))

    var answers = "", expected = List<Text>()
    for i, conduct in conducts {
      if conduct.html_size is some(size) {
        answers.add(page(i + 1, "x".repeat(size)) + "\n")
        expected.push("done o{i} complete")
      } else {
        expected += ["expired {i + 1}", "done o{i} no_home timeout"]
      }
    }

    heard = write_bytes_until("a", answers, Duration.from_seconds(busy_for + 6), _ => false)
    expect gist(lines_in(heard)).sorted() == expected.sorted()
  })
}

test "an audit ends when its time is up, and the ones that share its pages go on" with scenarios {
  with_server(() => {
    _ = send("a", audit("art", more: `"max_seconds":10`))
    _ = send("b", audit("law"))
    expect gist(send("a", links(1, "slow"))) == ["fetch 2 art.edu/slow"]
    expect send("b", links(1, "//art.edu/slow")) == []
    wait(7s)
    expect receive("a") == []
    expect gist(receive("a")) == ["unchecked art slow out_of_time", "done art out_of_time"]

    expect send("a", response(2, 404)) == []
    expect gist(receive("b")) == ["broken law //art.edu/slow http_error", "done law complete"]
  })
}
