// How audits share requests and answers, and how a fresh one gets new ones.
import tasks
import server/scenarios { close, wait }
import ../main { with_server }
import ./callers { receive, send }
import ./messages { audit, cancel, ended, gist, links, page, response }

// The audit of /law/ is left running, and has an answer for /art/ that links to `typo`.
fn hold_old_art_page() {
  _ = send("law", audit("law", "/law/"))
  expect gist(send("law", links(1, "/art/ slow")))
    == ["fetch 2 uni.edu/art/", "fetch 3 uni.edu/law/slow"]
  expect send("law", links(2, "typo")) == []
}

test "a page is requested once for audits on different connections" with scenarios {
  with_server(() => {
    _ = send("a", audit("art"))
    _ = send("b", audit("law"))
    expect gist(send("a", links(1, "//lib.edu"))) == ["fetch 2 lib.edu/"]
    expect send("b", links(1, "//lib.edu //art.edu")) == []

    // Only the caller that was asked can answer.
    expect send("b", links(2, "")) == []
    expect gist(send("a", response(2, 404)))
      == ["broken art //lib.edu http_error", "done art complete"]
    expect gist(receive("b")) == ["broken law //lib.edu http_error", "done law complete"]
  })
}

test "an audit uses the answers of one that ran beside it, but a later one asks again"
    with scenarios {
  with_server(() => {
    _ = send("a", audit("art"))
    _ = send("b", audit("law"))
    _ = send("a", links(1, "//lib.edu"))
    expect gist(send("a", response(2, 404)))
      == ["broken art //lib.edu http_error", "done art complete"]

    expect gist(send("a", audit("art"))) == ["fetch 3 art.edu/"]
    expect gist(send("b", links(1, "//lib.edu")))
      == ["broken law //lib.edu http_error", "done law complete"]
  })
}

test "a later audit that asks again and ends early leaves no answer for one that ran before it"
    with scenarios {
  with_server(() => {
    expect gist(send("office", audit("B", "/b/"))) == ["fetch 1 uni.edu/b/"]
    expect gist(send("office", audit("A", "/x/"))) == ["fetch 2 uni.edu/x/"]
    expect gist(send("office", page(2, "<p>"))) == ["done A complete"]
    if each(true, false) {
      expect gist(send("office", audit("C", "/x/"))) == ["fetch 3 uni.edu/x/"]
      expect gist(send("office", cancel("C"))) == ["done C canceled"]
      expect send("office", page(3, "<p>")) == []
      expect gist(send("office", page(1, "<a href=/x/>"))) == ["fetch 4 uni.edu/x/"]
    } else {
      [done] = send("office", page(1, "<a href=/x/>")) else panic("one line")
      expect done.ends_with(ended("complete", 2, 1, 0, 0))
    }
  })
}

test "callers that start the same audit at once get one request between them" with scenarios {
  with_server(() => {
    replies = simulate(only: [], () => tasks.map_index(3, i => send("caller-{i}", audit("art"))))
    expect gist(replies.flat_map(lines => lines)) == ["fetch 1 art.edu/"]
  })
}

test "what a caller leaves unanswered is asked of another that needs it" with scenarios {
  with_server(() => {
    _ = send("a", audit("art"))
    expect send("b", audit("art")) == []
    close("a")
    expect gist(receive("b")) == ["fetch 1 art.edu/"]
    expect gist(send("b", links(1, ""))) == ["done art complete"]
  })
}

test "a canceled audit ends at once, and its request still serves the others" with scenarios {
  with_server(() => {
    _ = send("a", audit("art"))
    _ = send("b", audit("art"))
    expect gist(send("a", cancel("art"))) == ["done art canceled"]
    expect send("a", cancel("art")) == [] and receive("b") == []
    expect send("a", links(1, "news")) == []
    expect gist(receive("b")) == ["fetch 1 art.edu/news"]
  })
}

test "an answer that no audit is left to need is dropped" with scenarios {
  with_server(() => {
    _ = send("a", audit("art"))
    _ = send("a", cancel("art"))
    expect send("a", response(1, 404)) == []
    expect gist(send("a", audit("art"))) == ["fetch 2 art.edu/"]
  })
}

test "a fresh audit sees a repair that another's old page hides, and so do later ones"
    with scenarios {
  with_server(() => {
    hold_old_art_page()
    expect gist(send("art", audit("art", "/art/"))) == ["fetch 1 uni.edu/art/typo"]
    expect gist(send("art", response(1, 404)))
      == ["broken art typo http_error", "done art complete"]

    expect gist(send("art", audit("art", "/art/", more: `"fresh":true`)))
      == ["fetch 2 uni.edu/art/"]
    all_clear = `{"type":"done","audit":"art","outcome":"complete","pages":1,"site_pages":1,`
      + `"broken":0,"unchecked":0}`
    expect send("art", page(2, "<p>Art")) == [all_clear]
    expect send("art", audit("art", "/art/", more: `"fresh":false`)) == [all_clear]
  })
}

test "fresh audits wait for an earlier request to end, and then share one" with scenarios {
  with_server(() => {
    _ = send("a", audit("one", "/art/", more: `"fresh":false`))
    expect send("a", audit("two", "/art/", more: `"fresh":true`)) == []
    expect send("a", audit("three", "/art/", more: `"fresh":true`)) == []
    if each(true, false) {
      expect gist(send("a", links(1, "typo")))
        == ["fetch 2 uni.edu/art/", "fetch 3 uni.edu/art/typo"]
      expect gist(send("a", response(3, 404)))
        == ["broken one typo http_error", "done one complete"]
    } else {
      wait(28s)
      lines = receive("a")
      expect gist(lines) == ["expired 1", "done one no_home timeout", "fetch 2 uni.edu/art/"]
      expect lines[1].contains(`"site_pages":0`)
    }

    expect gist(send("a", page(2, "<p>Art"))).sorted()
      == ["done three complete", "done two complete"]
  })
}

test "a plain audit waits for a newer answer, and has the old one if that never comes"
    with scenarios {
  with_server(() => {
    hold_old_art_page()
    _ = send("a", audit("fresh", "/art/", more: `"fresh":true`))
    expect send("b", audit("art", "/art/")) == []
    if each(true, false) {
      _ = send("a", links(1, ""))
      expect gist(receive("b")) == ["done art complete"]
    } else {
      close("a")
      expect gist(receive("b")) == ["fetch 1 uni.edu/art/typo"]
    }
  })
}
