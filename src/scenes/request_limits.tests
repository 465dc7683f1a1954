// The limits on each host's requests and each caller's, and whose turn comes next.
import tasks
import server/scenarios { wait }
import ../main { with_server }
import ./callers { receive, send }
import ./messages { audit, cancel, gist, links, response }

test "a host's limit covers all callers, schemes and ports, and holds up no other host"
    with scenarios {
  with_server(() => {
    _ = send("a", audit("art"))
    _ = send("b", audit("law"))
    expect gist(send("a", links(1, "//lib.edu/1 http://LIB.edu:81/2 //lib.edu./3 //gym.edu")))
      == ["fetch 2 lib.edu/1", "fetch 3 http://lib.edu:81/2", "fetch 4 gym.edu/"]
    expect send("b", links(1, "//lib.edu/4")) == []

    expect gist(send("a", response(3, 200))) == ["fetch 5 lib.edu./3"]
    expect send("a", response(3, 200)) == [] and receive("b") == []  // A repeat frees nothing.
    expect send("a", response(2, 200)) == []
    expect gist(receive("b")) == ["fetch 2 lib.edu/4"]
  })
}

test "callers that need one host at once stay within its limit" with scenarios {
  with_server(() => {
    for i in 0..3 { _ = send("caller-{i}", audit("site{i}")) }
    replies = simulate(
      only: [],
      () => tasks.map_index(3, i => send("caller-{i}", links(1, "//lib.edu/{i}"))),
    )
    expect replies.sum(lines => lines.size) == 2
  })
}

test "a caller is asked for only so many pages at a time" with scenarios {
  with_server(() => {
    _ = send("a", audit("art"))
    expect send("a", links(1, "//a.org //b.org //c.org //d.org //e.org //f.org")).size == 4
    expect gist(send("a", response(4, 200))) == ["fetch 6 e.org/"]
  })
}

test "a caller that's busy with slow hosts keeps nobody from another host" with scenarios {
  with_server(() => {
    _ = send("a", audit("art"))
    slow = "//a.org //b.org //c.org //d.org"
    expect send("a", links(1, "{slow} //law.edu/1 //law.edu/2 //gym.edu")).size == 4
    expect gist(send("b", audit("law"))) == ["fetch 1 law.edu/"]
    expect gist(send("b", audit("gym"))) == ["fetch 2 gym.edu/"]
  })
}

test "callers take turns at a host, however long one's line is" with scenarios {
  with_server(() => {
    _ = send("a", audit("art"))
    expect send("a", links(1, List.filled_by(9, i => "//law.edu/{i}").join(" "))).size == 2
    expect send("b", audit("law")) == []
    expect gist(send("a", response(2, 200))) == ["fetch 4 law.edu/2"]
    expect send("a", response(3, 200)) == []
    expect gist(receive("b")) == ["fetch 1 law.edu/"]
  })
}

test "a caller's hosts take turns, however long one's line is" with scenarios {
  with_server(() => {
    _ = send("a", audit("art"))
    long_line = List.filled_by(9, i => "//lib.edu/{i}").join(" ")
    expect send("a", links(1, "{long_line} //a.org //b.org //c.org")).size == 4
    expect gist(send("a", response(2, 200))) == ["fetch 6 lib.edu/2"]
    expect gist(send("a", response(3, 200))) == ["fetch 7 c.org/"]
  })
}

test "a canceled audit's requests keep their places, but its waiting ones are dropped"
    with scenarios {
  with_server(() => {
    _ = send("a", audit("art"))
    _ = send("a", links(1, "//law.edu/1 //law.edu/2 //law.edu/3"))
    _ = send("a", cancel("art"))
    expect send("b", audit("law")) == []
    expect send("a", response(2, 200)) == []
    expect gist(receive("b")) == ["fetch 1 law.edu/"]
  })
}

test "a canceled audit's page leaves the line at its host, and the others stay" with scenarios {
  with_server(options: "--per-caller 1", () => {
    expect gist(send("a", audit("other"))) == ["fetch 1 other.edu/"]
    expect send("a", audit("art", "/art/")) == [] and send("a", audit("law", "/law/")) == []
    expect gist(send("a", cancel("art"))) == ["done art canceled"]
    expect gist(send("a", links(1, ""))) == ["done other complete", "fetch 2 uni.edu/law/"]
  })
}

test "a caller whose request expires doesn't get that place again ahead of one that's waiting"
    with scenarios {
  with_server(options: "--per-host 1", () => {
    _ = send("a", audit("art"))
    expect gist(send("a", links(1, "//law.edu/1 //law.edu/2"))) == ["fetch 2 law.edu/1"]
    expect send("b", audit("law")) == []
    wait(29s)
    expect gist(receive("b")) == ["fetch 1 law.edu/"]
  })
}
