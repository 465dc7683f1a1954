// These tests run the real main on a simulated network and clock, and play its callers.
import tasks
import server/scenarios {
  checkpoint, close, main_host, send_sigterm, wait, write_bytes, write_bytes_until,
}
import ./scenes/callers { Caller, Told, lines_in, receive, send, told_of }
import ./scenes/messages { audit, cancel, ended, failed, gist, links, numbered, page, response }

pub fn with_server(options: Str = "--per-host 2 --per-caller 4", scenario: fn()) {
  scenarios.run(main, settings: "--listen 127.0.0.1:8090 {options}".words().list(), scenario)
}

test "an audit asks for pages, and streams what's wrong with their links" with scenarios {
  with_server(() => {
    expect send("office", `{"type":"audit","audit":"art","home":"HTTPS://Art.edu"}`)
      == [`{"type":"fetch","request":1,"url":"https://art.edu/"}`]
    expect gist(send("office", links(1, "staff //slow.org")))
      == ["fetch 2 art.edu/staff", "fetch 3 slow.org/"]
    expect gist(send("office", links(2, "old"))) == ["fetch 4 art.edu/old"]
    expect gist(send("office", response(4, 301, "/new"))) == ["fetch 5 art.edu/new"]
    expect send("office", response(5, 404)) == [
      `{"type":"broken","audit":"art","page":"https://art.edu/staff","href":"old",`
        + `"reason":"http_error","status":404,"trail":["https://art.edu/old","https://art.edu/new"],`
        + `"path":["https://art.edu/","https://art.edu/staff"]}`,
    ]
    expect send("office", failed(3, "timeout")) == [
      `{"type":"unchecked","audit":"art","page":"https://art.edu/","href":"//slow.org",`
        + `"reason":"timeout","trail":["https://slow.org/"],"path":["https://art.edu/"]}`,
      `{"type":"done","audit":"art","outcome":"complete","pages":5,"site_pages":2,`
        + `"broken":1,"unchecked":1}`,
    ]
  })
}

test "a host that can't be reached is broken, and what wasn't tried is unchecked" with scenarios {
  with_server(() => {
    _ = send("office", audit("art"))
    expect gist(send("office", links(1, "//gone.org //shy.org //münchen.de")))
      == ["unchecked art //münchen.de unsupported_address", "fetch 2 gone.org/", "fetch 3 shy.org/"]
    expect gist(send("office", failed(2, "unreachable"))) == ["broken art //gone.org unreachable"]
    expect gist(send("office", failed(3, "declined")))
      == ["unchecked art //shy.org declined", "done art complete"]
  })
}

test "a link to a file is broken, and one with an unknown scheme is unchecked" with scenarios {
  with_server(() => {
    _ = send("office", audit("art", "/art/"))
    hrefs = `FILE:///C:/cv.pdf C:\cv.pdf htp://uni.edu/law/ ftp://uni.edu/pub`
    lines = send("office", links(1, "{hrefs} mailto:art@uni.edu javascript://"))
    expect gist(lines) == [
      "broken art FILE:///C:/cv.pdf bad_address",
      `broken art C:\cv.pdf bad_address`,
      "unchecked art htp://uni.edu/law/ unsupported_address",
      "unchecked art ftp://uni.edu/pub unsupported_address",
      "done art complete",
    ]
    expect lines[..4].all(line => line.contains(`"trail":[]`))
    expect lines[4].ends_with(`"broken":2,"unchecked":2}`)
  })
}

const refresh_to_new = `<meta http-equiv="Refresh" content="0; URL='new/'">`

test "a refresh and a frame are links of one click each" with scenarios {
  with_server(() => {
    _ = send("office", audit("art", "/art/"))
    expect gist(send("office", page(1, refresh_to_new))) == ["fetch 2 uni.edu/art/new/"]
    expect gist(send("office", page(2, "<frameset><frame src=menu.html></frameset>")))
      == ["fetch 3 uni.edu/art/new/menu.html"]
    expect gist(send("office", page(3, "<meta http-equiv=refresh content=30><a href=gone>x</a>")))
      == ["fetch 4 uni.edu/art/new/gone"]

    lines = send("office", response(4, 404))
    expect gist(lines) == ["broken art gone http_error", "done art complete"]
    expect lines[0].replace("https://uni.edu", "")
      .ends_with(`"path":["/art/","/art/new/","/art/new/menu.html"]}`)
    expect lines[1].contains(`"pages":4,"site_pages":3,`)
  })
}

test "a refresh that leads nowhere is reported by its address" with scenarios {
  with_server(() => {
    _ = send("office", audit("art", "/art/"))
    _ = send("office", page(1, refresh_to_new))
    lines = send("office", response(2, 404))
    expect gist(lines) == ["broken art new/ http_error", "done art complete"]
    expect lines[0].contains(`"page":"https://uni.edu/art/",`)
  })
}

test "an audit that only reaches a sign-in page counts one page of the site" with scenarios {
  with_server(() => {
    _ = send("office", audit("art", "/art/"))
    _ = send("office", response(1, 302, "https://sso.uni.edu/login"))
    expect send("office", links(2, "")) == [
      `{"type":"done","audit":"art","outcome":"complete","pages":2,"site_pages":1,`
        + `"broken":0,"unchecked":0}`,
    ]
  })
}

test "a missing home page ends the audit, and says why" with scenarios {
  with_server(() => {
    _ = send("office", audit("art"))
    expect send("office", response(1, 404)) == [
      `{"type":"done","audit":"art","outcome":"no_home","reason":"http_error","status":404,`
        + `"pages":1,"site_pages":0,"broken":0,"unchecked":0}`,
    ]
  })
}

test "a page is requested once for audits on different connections" with scenarios {
  with_server(() => {
    _ = send("a", audit("art"))
    _ = send("b", audit("law"))
    expect gist(send("a", links(1, "//lib.edu"))) == ["fetch 2 lib.edu/"]
    expect send("b", links(1, "//lib.edu //art.edu")) == []

    // Only the caller that was asked can answer.
    expect send("b", links(2, "")) == []
    expect gist(send("a", response(2, 404)))
      == ["broken art //lib.edu http_error", "done art complete"]
    expect gist(receive("b")) == ["broken law //lib.edu http_error", "done law complete"]
  })
}

test "an audit uses the answers of one that ran beside it, but a later one asks again"
    with scenarios {
  with_server(() => {
    _ = send("a", audit("art"))
    _ = send("b", audit("law"))
    _ = send("a", links(1, "//lib.edu"))
    expect gist(send("a", response(2, 404)))
      == ["broken art //lib.edu http_error", "done art complete"]

    expect gist(send("a", audit("art"))) == ["fetch 3 art.edu/"]
    expect gist(send("b", links(1, "//lib.edu")))
      == ["broken law //lib.edu http_error", "done law complete"]
  })
}

// The audit of /law/ is left running, and has an answer for /art/ that links to `typo`.
fn hold_old_art_page() {
  _ = send("law", audit("law", "/law/"))
  expect gist(send("law", links(1, "/art/ slow")))
    == ["fetch 2 uni.edu/art/", "fetch 3 uni.edu/law/slow"]
  expect send("law", links(2, "typo")) == []
}

test "a fresh audit sees a repair that another's old page hides, and so do later ones"
    with scenarios {
  with_server(() => {
    hold_old_art_page()
    expect gist(send("art", audit("art", "/art/"))) == ["fetch 1 uni.edu/art/typo"]
    expect gist(send("art", response(1, 404)))
      == ["broken art typo http_error", "done art complete"]

    expect gist(send("art", audit("art", "/art/", more: `"fresh":true`)))
      == ["fetch 2 uni.edu/art/"]
    all_clear = `{"type":"done","audit":"art","outcome":"complete","pages":1,"site_pages":1,`
      + `"broken":0,"unchecked":0}`
    expect send("art", page(2, "<p>Art")) == [all_clear]
    expect send("art", audit("art", "/art/", more: `"fresh":false`)) == [all_clear]
  })
}

test "fresh audits wait for an earlier request to end, and then share one" with scenarios {
  with_server(() => {
    _ = send("a", audit("one", "/art/", more: `"fresh":false`))
    expect send("a", audit("two", "/art/", more: `"fresh":true`)) == []
    expect send("a", audit("three", "/art/", more: `"fresh":true`)) == []
    if each(true, false) {
      expect gist(send("a", links(1, "typo")))
        == ["fetch 2 uni.edu/art/", "fetch 3 uni.edu/art/typo"]
      expect gist(send("a", response(3, 404)))
        == ["broken one typo http_error", "done one complete"]
    } else {
      wait(28s)
      lines = receive("a")
      expect gist(lines) == ["expired 1", "done one no_home timeout", "fetch 2 uni.edu/art/"]
      expect lines[1].contains(`"site_pages":0`)
    }

    expect gist(send("a", page(2, "<p>Art"))).sorted()
      == ["done three complete", "done two complete"]
  })
}

test "a plain audit waits for a newer answer, and has the old one if that never comes"
    with scenarios {
  with_server(() => {
    hold_old_art_page()
    _ = send("a", audit("fresh", "/art/", more: `"fresh":true`))
    expect send("b", audit("art", "/art/")) == []
    if each(true, false) {
      _ = send("a", links(1, ""))
      expect gist(receive("b")) == ["done art complete"]
    } else {
      close("a")
      expect gist(receive("b")) == ["fetch 1 uni.edu/art/typo"]
    }
  })
}

test "callers that start the same audit at once get one request between them" with scenarios {
  with_server(() => {
    replies = simulate(only: [], () => tasks.map_index(3, i => send("caller-{i}", audit("art"))))
    expect gist(replies.flat_map(lines => lines)) == ["fetch 1 art.edu/"]
  })
}

test "what a caller leaves unanswered is asked of another that needs it" with scenarios {
  with_server(() => {
    _ = send("a", audit("art"))
    expect send("b", audit("art")) == []
    close("a")
    expect gist(receive("b")) == ["fetch 1 art.edu/"]
    expect gist(send("b", links(1, ""))) == ["done art complete"]
  })
}

test "a canceled audit ends at once, and its request still serves the others" with scenarios {
  with_server(() => {
    _ = send("a", audit("art"))
    _ = send("b", audit("art"))
    expect gist(send("a", cancel("art"))) == ["done art canceled"]
    expect send("a", cancel("art")) == [] and receive("b") == []
    expect send("a", links(1, "news")) == []
    expect gist(receive("b")) == ["fetch 1 art.edu/news"]
  })
}

test "an answer that no audit is left to need is dropped" with scenarios {
  with_server(() => {
    _ = send("a", audit("art"))
    _ = send("a", cancel("art"))
    expect send("a", response(1, 404)) == []
    expect gist(send("a", audit("art"))) == ["fetch 2 art.edu/"]
  })
}

test "a host's limit covers all callers, schemes and ports, and holds up no other host"
    with scenarios {
  with_server(() => {
    _ = send("a", audit("art"))
    _ = send("b", audit("law"))
    expect gist(send("a", links(1, "//lib.edu/1 http://LIB.edu:81/2 //lib.edu./3 //gym.edu")))
      == ["fetch 2 lib.edu/1", "fetch 3 http://lib.edu:81/2", "fetch 4 gym.edu/"]
    expect send("b", links(1, "//lib.edu/4")) == []

    expect gist(send("a", response(3, 200))) == ["fetch 5 lib.edu./3"]
    expect send("a", response(3, 200)) == [] and receive("b") == []  // A repeat frees nothing.
    expect send("a", response(2, 200)) == []
    expect gist(receive("b")) == ["fetch 2 lib.edu/4"]
  })
}

test "callers that need one host at once stay within its limit" with scenarios {
  with_server(() => {
    for i in 0..3 { _ = send("caller-{i}", audit("site{i}")) }
    replies = simulate(
      only: [],
      () => tasks.map_index(3, i => send("caller-{i}", links(1, "//lib.edu/{i}"))),
    )
    expect replies.sum(lines => lines.size) == 2
  })
}

test "a caller is asked for only so many pages at a time" with scenarios {
  with_server(() => {
    _ = send("a", audit("art"))
    expect send("a", links(1, "//a.org //b.org //c.org //d.org //e.org //f.org")).size == 4
    expect gist(send("a", response(4, 200))) == ["fetch 6 e.org/"]
  })
}

test "a caller that's busy with slow hosts keeps nobody from another host" with scenarios {
  with_server(() => {
    _ = send("a", audit("art"))
    slow = "//a.org //b.org //c.org //d.org"
    expect send("a", links(1, "{slow} //law.edu/1 //law.edu/2 //gym.edu")).size == 4
    expect gist(send("b", audit("law"))) == ["fetch 1 law.edu/"]
    expect gist(send("b", audit("gym"))) == ["fetch 2 gym.edu/"]
  })
}

test "callers take turns at a host, however long one's line is" with scenarios {
  with_server(() => {
    _ = send("a", audit("art"))
    expect send("a", links(1, List.filled_by(9, i => "//law.edu/{i}").join(" "))).size == 2
    expect send("b", audit("law")) == []
    expect gist(send("a", response(2, 200))) == ["fetch 4 law.edu/2"]
    expect send("a", response(3, 200)) == []
    expect gist(receive("b")) == ["fetch 1 law.edu/"]
  })
}

test "a caller's hosts take turns, however long one's line is" with scenarios {
  with_server(() => {
    _ = send("a", audit("art"))
    long_line = List.filled_by(9, i => "//lib.edu/{i}").join(" ")
    expect send("a", links(1, "{long_line} //a.org //b.org //c.org")).size == 4
    expect gist(send("a", response(2, 200))) == ["fetch 6 lib.edu/2"]
    expect gist(send("a", response(3, 200))) == ["fetch 7 c.org/"]
  })
}

test "a canceled audit's requests keep their places, but its waiting ones are dropped"
    with scenarios {
  with_server(() => {
    _ = send("a", audit("art"))
    _ = send("a", links(1, "//law.edu/1 //law.edu/2 //law.edu/3"))
    _ = send("a", cancel("art"))
    expect send("b", audit("law")) == []
    expect send("a", response(2, 200)) == []
    expect gist(receive("b")) == ["fetch 1 law.edu/"]
  })
}

test "a canceled audit's page leaves the line at its host, and the others stay" with scenarios {
  with_server(options: "--per-caller 1", () => {
    expect gist(send("a", audit("other"))) == ["fetch 1 other.edu/"]
    expect send("a", audit("art", "/art/")) == [] and send("a", audit("law", "/law/")) == []
    expect gist(send("a", cancel("art"))) == ["done art canceled"]
    expect gist(send("a", links(1, ""))) == ["done other complete", "fetch 2 uni.edu/law/"]
  })
}

test "a request that isn't answered in time is unchecked for every audit, and frees its host"
    with scenarios {
  with_server(() => {
    _ = send("a", audit("art"))
    _ = send("b", audit("law"))
    _ = send("a", links(1, "//lib.edu/1 //lib.edu/2 //lib.edu/3"))
    _ = send("b", links(1, "//lib.edu/1"))
    wait(27s)
    expect receive("a") == []
    wait(2s)
    expect gist(receive("a")) == [
      "expired 2",
      "expired 3",
      "unchecked art //lib.edu/1 timeout",
      "unchecked art //lib.edu/2 timeout",
      "fetch 4 lib.edu/3",
    ]
    expect gist(receive("b")) == ["unchecked law //lib.edu/1 timeout", "done law complete"]

    expect send("a", response(2, 404)) == []
    expect gist(send("a", response(4, 200))) == ["done art complete"]
  })
}

test "an audit ends when its time is up, and the ones that share its pages go on" with scenarios {
  with_server(() => {
    _ = send("a", audit("art", more: `"max_seconds":10`))
    _ = send("b", audit("law"))
    expect gist(send("a", links(1, "slow"))) == ["fetch 2 art.edu/slow"]
    expect send("b", links(1, "//art.edu/slow")) == []
    wait(7s)
    expect receive("a") == []
    expect gist(receive("a")) == ["unchecked art slow out_of_time", "done art out_of_time"]

    expect send("a", response(2, 404)) == []
    expect gist(receive("b")) == ["broken law //art.edu/slow http_error", "done law complete"]
  })
}

test "a caller with nothing running is dropped after a minute" with scenarios {
  with_server(() => {
    _ = send("a", audit("art"))
    _ = send("a", links(1, ""))
    wait(58s)
    expect receive("a") == []
    wait(1s)
    expect gist(receive("a")) == ["error idle"]
  })
}

test "half a line doesn't keep a request from expiring" with scenarios {
  with_server(() => {
    _ = send("a", audit("art"))
    _ = write_bytes("a", `{"type":"page",`, 1s)
    wait(29s)
    expect gist(receive("a")) == ["expired 1", "done art no_home timeout"]
  })
}

test "a caller that stops reading is dropped, and another takes over its requests" with scenarios {
  with_server(options: "--timeout 2m", () => {
    _ = send("a", audit("art"))
    _ = send("b", audit("law"))
    sections = List.filled_by(1000, i => "//law.edu#{i}").join(" ")
    expect gist(send("a", links(1, "//lib.edu {sections}"))) == ["fetch 2 lib.edu/"]

    // This gives the first caller a thousand broken links, which it never reads.
    expect send("b", links(1, "//lib.edu")) == []
    wait(57s)
    expect receive("b") == []
    wait(2s)
    expect gist(receive("b")) == ["fetch 2 lib.edu/"]
  })
}

test "a refused call leaves the connection's other audits running" with scenarios {
  with_server(() => {
    _ = send("office", audit("art"))
    (fields, refusal) = each(
      (`"audit":"art","home":"https://law.edu/"`, "art name_in_use"),
      (`"audit":"law","home":"law.edu"`, "law bad_home"),
      (`"audit":"law","home":"ftp://law.edu/"`, "law bad_home"),
      (`"audit":"law","home":"https://"`, "law bad_home"),
      (`"audit":"law","home":"https://law.edu/","site":"/"`, "law bad_site"),
      (`"audit":"law","home":"https://law.edu/","max_pages":0`, "law bad_budget"),
      (`"audit":"law","home":"https://law.edu/","max_clicks":101`, "law bad_budget"),
      (`"audit":"law","home":"https://law.edu/","max_seconds":0`, "law bad_budget"),
    )
    expect gist(send("office", `{"type":"audit",` + fields + "}")) == ["refused {refusal}"]
    expect gist(send("office", links(1, ""))) == ["done art complete"]
  })
}

test "a line that isn't a message closes the connection" with scenarios {
  with_server(() => {
    line = each("hello", `{"type":"audit","audit":"art"}`, `{"type":"fetch"}`, response(1, 7), "")
    reply = write_bytes("office", "{line}\n", 1s)
    expect reply.bytes().starts_with(`{"type":"error","reason":"bad_message","detail":`)
    expect reply.is_closed()
  })
}

test "half a surrogate pair in a page ends no audit" with scenarios {
  with_server(() => {
    _ = send("office", audit("art", "/art/"))
    _ = send("office", audit("law", "/law/"))
    line = `{"type":"page","request":1,"status":200,"html":"<p>caf\udce9</p><a href=gone>x</a>"}`
    expect gist(send("office", line)) == ["fetch 3 uni.edu/art/gone"]
    expect gist(send("office", page(2, "<p>Law"))) == ["done law complete"]
    expect gist(send("office", response(3, 404)))
      == ["broken art gone http_error", "done art complete"]
  })
}

test "a script's text is no link, even after an SVG that wasn't closed" with scenarios {
  with_server(() => {
    _ = send("office", audit("art", "/art/"))
    html = `<div><svg><path d="M0 0"></div><script>s="<a href=nope>"</script><a href=gone>x</a>`
    expect gist(send("office", page(1, html))) == ["fetch 2 uni.edu/art/gone"]
    expect gist(send("office", response(2, 404)))
      == ["broken art gone http_error", "done art complete"]
  })
}

test "a shutdown doesn't wait for a running audit, and tells its caller" with scenarios {
  with_server(() => {
    _ = send("office", audit("art"))
    since = checkpoint()
    send_sigterm()
    expect since.exit_codes() == [0]
    expect checkpoint().at - since.at < 1000
    expect gist(receive("office")) == ["error shutting_down"]
  })
}

const calendar = `"match":"uni.edu/art/cal?*"`
const no_days = `{` + calendar + `,"max_pages":0}`

// A department with an endless calendar.
fn calendar_site(request: Int, place: Str) -> Text? {
  match place {
    "/art/" => links(request, "cal?d=1 staff")
    "/art/staff" => links(request, "typo cal?d=1 cal?d=9")
    "/art/old" => response(request, 301, "cal?d=1")
    else => links(request, "?d={(try (try place.strip_prefix("/art/cal?d=")).to_int()) + 1} gone")
  }
}

test "a part with no pages is left out, even by an audit that has spent its own" with scenarios {
  with_server(() => {
    told = told_of(audit("art", "/art/", no_days, more: each("", `"max_pages":3`)), calendar_site)
    expect told.requested == ["/art/", "/art/staff", "/art/typo"]
    expect told.reports == ["art: /art/ /art/staff has typo"]
    expect told.done["art"]
      == `"complete","pages":3,"site_pages":2,"broken":1,"unchecked":0,`
        + `"parts":[{"match":"uni.edu/art/cal?*","pages":0,"skipped":3}]}`
  })
}

test "a part without links has its pages checked, but not entered" with scenarios {
  with_server(() => {
    told = told_of(audit("art", "/art/", `{` + calendar + `,"links":false}`), calendar_site)
    expect told.requested == ["/art/", "/art/cal?d=1", "/art/staff", "/art/typo", "/art/cal?d=9"]
    expect told.reports == ["art: /art/ /art/staff has typo"]
    expect told.done["art"] == ended("complete", 5, 2, 1, 0, [(calendar, 2, 0)])
  })
}

test "a part with links takes in pages outside the site's folder" with scenarios {
  with_server(() => {
    www = `"match":"https://www.uni.edu/art/*"`
    call = audit("art", "/art/", `{` + www + `,"links":true}`)
    told = told_of(call, (request, place) => match place {
      "/art/" => links(request, "https://www.uni.edu/art/a /law/")
      "https://www.uni.edu/art/a" | "/law/" => links(request, "gone")
      else => none
    })

    expect told.reports == ["art: /art/ https://www.uni.edu/art/a has gone"]
    expect told.done["art"] == ended("complete", 4, 2, 1, 0, [(www, 2, 0)])
  })
}

test "a page is in the site or not by where its redirects end" with scenarios {
  with_server(() => {
    (pattern, site_pages) = each((`"match":"*/old"`, 2), (calendar, 1))
    call = audit("art", "/art/", `{` + pattern + `,"links":false}`)
    told = told_of(call, (request, place) => match place {
      "/art/" => links(request, "old")
      "/art/old" => calendar_site(request, place)
      else => links(request, "")
    })

    expect told.done["art"] == ended("complete", 3, site_pages, 0, 0, [(pattern, 1, 0)])
  })
}

test "a single page is rechecked by a part that has everything else" with scenarios {
  with_server(() => {
    call = audit("art", "/art/staff", `{"match":"*","links":false}`, more: `"fresh":true`)
    told = told_of(call, calendar_site)
    expect told.reports == ["art: /art/staff has typo"]
    expect told.done["art"] == ended("complete", 4, 1, 1, 0, [(`"match":"*"`, 3, 0)])
  })
}

test "only a site's internal links are checked if everything else has no pages" with scenarios {
  with_server(() => {
    call = audit("art", "/art/", `{"match":"uni.edu/art/*"},{"match":"*","max_pages":0}`)
    told = told_of(call, (request, place) => match place {
      "/art/" => links(request, "typo /law/ //lib.edu")
      else => none
    })

    expect told.requested == ["/art/", "/art/typo"] and told.reports == ["art: /art/ has typo"]
    expect told.done["art"]
      == ended("complete", 2, 1, 1, 0, [(`"match":"uni.edu/art/*"`, 1, 0), (`"match":"*"`, 0, 2)])
  })
}

test "a calendar gets just its ration, in whatever order the answers come" with scenarios {
  with_server(() => {
    var told = Told {}
    told.after(audit("art", "/art/", `{` + calendar + `,"max_pages":3}`))
    while not told.open.is_empty() { told.answer(each(0..told.open.size), calendar_site) }

    days = told.requested.filter(place => place.starts_with("/art/cal?"))
    expect days.size == 3 and told.reports.has("art: /art/ /art/staff has typo")
    expect days.all(day => told.reports.any(report => report.ends_with("{day} has gone")))
    expect told.done["art"] == ended("complete", 7, 5, 4, 0, [(calendar, 3, 2)])
  })
}

test "what one audit skips is checked for another, and requested once" with scenarios {
  with_server(() => {
    var calls = [audit("one", "/art/", no_days), audit("two", "/art/", more: `"max_clicks":2`)]
    if each(false, true) { calls.reverse() }

    var told = Told {}
    told.after(calls[0])
    if each(false, true) {
      while told.open.find_where(request => request.1 != "/art/typo") is some(position) {
        told.answer(position, calendar_site)
      }
    }

    told.after(calls[1])
    while not told.open.is_empty() { told.answer(0, calendar_site) }

    expect told.requested.size == 7 and Set.of(told.requested).size == 7
    expect told.reports.sorted() == [
      "one: /art/ /art/staff has typo",
      "two: /art/ /art/cal?d=1 has gone",
      "two: /art/ /art/staff has typo",
    ]
    expect told.done["one"] == ended("complete", 3, 2, 1, 0, [(calendar, 0, 3)])
    expect told.done["two"] == `"out_of_clicks","pages":7,"site_pages":3,"broken":2,"unchecked":0}`
  })
}

test "a link that's redirected into a full part is skipped" with scenarios {
  with_server(() => {
    told = told_of(audit("art", "/art/", no_days), (request, place) => match place {
      "/art/old" => calendar_site(request, place)
      else => links(request, "old")
    })

    expect told.requested == ["/art/", "/art/old"] and told.reports == []
    expect told.done["art"] == ended("complete", 2, 1, 0, 0, [(calendar, 0, 1)])
  })
}

test "where a home redirects to is in no part" with scenarios {
  with_server(() => {
    told = told_of(audit("art", "/art/old", no_days), calendar_site)
    expect told.requested == ["/art/old", "/art/cal?d=1", "/art/gone"]
    expect told.reports == ["art: /art/cal?d=1 has gone"]
    expect told.done["art"] == ended("complete", 3, 1, 1, 0, [(calendar, 0, 1)])
  })
}

test "a part with only a match is an exception to later ones" with scenarios {
  with_server(() => {
    parts = `{"match":"*d=9"},{"match":"*/cal?*","max_pages":0}`
    told = told_of(audit("art", "/art/", parts), calendar_site)
    expect told.requested.filter(place => place.contains("cal")) == ["/art/cal?d=9"]
    expect told.reports
      == ["art: /art/ /art/staff has typo", "art: /art/ /art/staff /art/cal?d=9 has gone"]
    expect told.done["art"]
      == ended("complete", 5, 3, 2, 0, [(`"match":"*d=9"`, 1, 0), (`"match":"*/cal?*"`, 0, 3)])
  })
}

test "an audit's parts are counted however it ends, and an empty list has no counts"
    with scenarios {
  with_server(() => {
    (parts, counts) = each(
      (`{"match":"http://*"}`, `,"parts":[{"match":"http://*","pages":0,"skipped":0}]`),
      ("", ""),
    )
    _ = send("office", audit("art", "/art/", parts))
    [done] = send("office", each(cancel("art"), response(1, 404))) else panic("one line")
    expect done.ends_with(`"unchecked":0` + counts + "}")
  })
}

test "bad parts refuse just their call, and a pattern of many stars is quick" with scenarios {
  with_server(() => {
    for parts in [
      `{"match":""}`,
      `{"match":"https://"}`,
      `{"match":"/art/cal*"}`,
      `{"match":"*#top"}`,
      `{"match":"*/café"}`,
      `{"match":"*","max_pages":-1}`,
      `{"match":"*"},{"match":"*","max_pages":100001}`,
      List.filled(101, no_days).join(","),
    ] {
      expect gist(send("office", audit("art", "/art/", parts))) == ["refused art bad_parts"]
    }

    stars = "\"match\":\"{"*a".repeat(200)}*b\""
    name = "a".repeat(8000)
    call = audit("art", "/art/", "\{{stars},\"max_pages\":0}")
    told = told_of(call, (request, place) => match place {
      "/art/" => links(request, name)
      else => none
    })

    expect told.requested == ["/art/", "/art/{name}"]
    expect told.done["art"] == ended("complete", 2, 1, 1, 0, [(stars, 0, 0)])
  })
}

test "a call may have 100 parts of 100,000 pages" with scenarios {
  with_server(() => {
    parts = List.filled(100, `{"match":"*","max_pages":100000}`).join(",")
    expect gist(send("office", audit("art", "/art/", parts))) == ["fetch 1 uni.edu/art/"]
  })
}

test "the older refusals come before bad parts" with scenarios {
  with_server(() => {
    _ = send("office", audit("law"))
    (call, refusal) = each(
      (audit("law", "/art/", `{"match":""}`), "law name_in_use"),
      (audit("art", "/art/", `{"match":""}`, more: `"max_pages":0`), "art bad_budget"),
      (audit("art", ":port/", `{"match":""}`), "art bad_home"),
      (audit("art", "/art/", `{"match":""}`, more: `"site":"/"`), "art bad_site"),
    )
    expect gist(send("office", call)) == ["refused {refusal}"]
  })
}

test "a part with a wrong type or an unknown field is a bad message" with scenarios {
  with_server(() => {
    part = each(
      `"*"`,
      `{}`,
      `{"match":1}`,
      `{"pattern":"*"}`,
      `{"match":"*","max_pages":"1"}`,
      `{"match":"*","max_pages":1.5}`,
      `{"match":"*","links":"false"}`,
      `{"match":"*","max_clicks":1}`,
    )
    expect gist(send("office", audit("art", "/art/", part))) == ["error bad_message"]
  })
}

const with_assets = `"assets":true`
const assets_call = audit("art", "/art/", more: with_assets)
const plain_call = audit("art", "/art/")

// A site whose menu script and dean's photo are gone.
fn art_site(request: Int, place: Str) -> Text? {
  match place {
    "/art/" => page(
      request,
      "<link rel=stylesheet href='/site.css'><script src=menu.js></script><img src=logo.png>"
        + "<a href=staff>Staff</a>",
    )
    "/art/staff" => page(request, "<img src=logo.png><img src=dean.jpg>")
    "/site.css" | "/art/logo.png" => response(request, 200)
    else => none
  }
}

// A site whose only page is /art/, which has this HTML. The places in `files` are there too.
fn one_page_site(request: Int, place: Str, html: Str, files: [Text] = []) -> Text? {
  if place == "/art/" { return page(request, html) }
  if files.has(place) { response(request, 200) } else { none }
}

const art_places: List<Text> = [
  "/art/", "/art/dean.jpg", "/art/logo.png", "/art/menu.js", "/art/staff", "/site.css",
]

const missing_assets: List<Text> = ["art: /art/ has menu.js", "art: /art/ /art/staff has dean.jpg"]

test "an audit with assets reports a missing script and picture" with scenarios {
  with_server(() => {
    told = told_of(assets_call, art_site)
    expect told.requested.sorted() == art_places and told.reports == missing_assets
    expect told.faults
      == ["broken http_error 404: /art/menu.js", "broken http_error 404: /art/dean.jpg"]
    expect told.done["art"] == ended("complete", 6, 2, 2, 0)
  })
}

test "an audit checks no assets unless it's asked to" with scenarios {
  with_server(() => {
    told = told_of(audit("art", "/art/", more: each("", `"assets":false`)), art_site)
    expect told.requested == ["/art/", "/art/staff"] and told.reports == []
    expect told.done["art"] == ended("complete", 2, 2, 0, 0)
  })
}

test "a wrong type for assets is a bad message" with scenarios {
  with_server(() => {
    call = audit("art", "/art/", more: `"assets":` + each(`"yes"`, "1", "null", "[]"))
    expect gist(send("office", call)) == ["error bad_message"]
  })
}

test "audits with and without assets share pages, and each ends as it would alone" with scenarios {
  with_server(() => {
    var calls = [assets_call, audit("plain", "/art/")], told = Told {}
    if each(false, true) { calls.reverse() }
    told.after(calls[0])
    told.answer(0, art_site)
    told.after(calls[1])
    while not told.open.is_empty() { told.answer(each(0..told.open.size), art_site) }

    expect told.requested.sorted() == art_places
    expect told.reports.sorted() == missing_assets.sorted()
    expect told.done["art"] == ended("complete", 6, 2, 2, 0)
    expect told.done["plain"] == ended("complete", 2, 2, 0, 0)
  })
}

test "an asset is followed through redirects, and reported on each page that has it"
    with scenarios {
  with_server(() => {
    told = told_of(assets_call, (request, place) => match place {
      "/art/logo.png" => response(request, 301, "/img/logo.png")
      "/img/logo.png" => failed(request, "timeout")
      else => art_site(request, place)
    })

    expect told.reports
      == missing_assets + ["art: /art/ has logo.png", "art: /art/ /art/staff has logo.png"]
    expect told.faults[2..]
      == List<Text>.filled(2, "unchecked timeout: /art/logo.png /img/logo.png")
    expect told.done["art"] == ended("complete", 7, 2, 2, 2)
  })
}

test "a full part skips an asset on each page that has it" with scenarios {
  with_server(() => {
    call = audit("art", "/art/", `{"match":"*.png","max_pages":0}`, more: with_assets)
    told = told_of(call, art_site)
    expect not told.requested.has("/art/logo.png") and told.reports == missing_assets
    expect told.done["art"] == ended("complete", 5, 2, 2, 0, [(`"match":"*.png"`, 0, 2)])
  })
}

test "assets that are past the budget of pages are unchecked" with scenarios {
  with_server(() => {
    told = told_of(audit("art", "/art/", more: with_assets + `,"max_pages":1`), art_site)
    expect told.reports
      == ["staff", "/site.css", "menu.js", "logo.png"].map(href => "art: /art/ has {href}")
    expect told.faults.all(fault => fault.starts_with("unchecked out_of_pages:"))
    expect told.done["art"] == ended("out_of_pages", 1, 1, 0, 4)
  })
}

test "a page that's too deep doesn't have its assets checked, and the outcome says so"
    with scenarios {
  with_server(() => {
    told = told_of(audit("art", "/art/", more: with_assets + `,"max_clicks":1`), art_site)
    expect not told.requested.has("/art/dean.jpg") and told.reports == ["art: /art/ has menu.js"]
    expect told.done["art"] == ended("out_of_clicks", 5, 1, 1, 0)
  })
}

test "assets on a page that's too deep don't matter to an audit without them" with scenarios {
  with_server(() => {
    told = told_of(audit("art", "/art/", more: `"max_clicks":1`), art_site)
    expect told.done["art"] == ended("complete", 2, 1, 0, 0)
  })
}

test "an address is reported once whichever elements have it, and not all are assets"
    with scenarios {
  with_server(() => {
    html = `<a href="big.jpg"><img src="big.jpg"></a>`
      + `<LINK REL="Alternate StyleSheet" HREF="dark.css">`
      + `<img src="C:\me.jpg"><img src=" "><img src="data:,x"><img srcset="a.png 2x">`
      + `<link rel="preconnect" href="https://fonts.example">`
      + `<template><img src="t.png"></template>`
    told = told_of(assets_call, (request, place) => one_page_site(request, place, html))
    expect told.requested == ["/art/", "/art/big.jpg", "/art/dark.css"]
    expect told.reports == [`C:\me.jpg`, "big.jpg", "dark.css"].map(href => "art: /art/ has {href}")
    expect told.faults == [
      "broken bad_address: ",
      "broken http_error 404: /art/big.jpg",
      "broken http_error 404: /art/dark.css",
    ]
    expect told.done["art"] == ended("complete", 3, 1, 3, 0)
  })
}

test "another site's assets aren't checked" with scenarios {
  with_server(() => {
    told = told_of(assets_call, (request, place) => match place {
      "/art/" => links(request, "/law/")
      "/law/" => page(request, "<img src=gone.png>")
      else => none
    })

    expect told.requested == ["/art/", "/law/"] and told.reports == []
    expect told.done["art"] == ended("complete", 2, 1, 0, 0)
  })
}

// What a caller does about a request, as soon as it has read it.
table Conduct | html_size: Int? {
  silent      | none
  small_page  | 10
  medium_page | 40_000
  large_page  | 300_000
}

type Seconds = Int where 0 <= it <= 20

// Work takes no time in a scene, so the server is frozen instead.
test "however long the server is busy, just the requests that weren't answered expire" (
  conducts: [Conduct; 4],
  busy_after: Seconds,
  busy_for: Seconds,
) with scenarios {
  with_server(options: "--timeout 5s", () => {
    expect send("a", numbered(4, i => audit("o{i}") + "\n").trim()).size == 4
    wait(Duration.from_ms(100 * busy_after))
    main_host().pause(Duration.from_seconds(busy_for))

    var answers = "", expected = List<Text>()
    for i, conduct in conducts {
      if conduct.html_size is some(size) {
        answers.add(page(i + 1, "x".repeat(size)) + "\n")
        expected.push("done o{i} complete")
      } else {
        expected += ["expired {i + 1}", "done o{i} no_home timeout"]
      }
    }

    heard = write_bytes_until("a", answers, Duration.from_seconds(busy_for + 6), _ => false)
    expect gist(lines_in(heard)).sorted() == expected.sorted()
  })
}

test "an answer that trickles in to a quiet server expires on time" with scenarios {
  with_server(options: "--timeout 1s", () => {
    piece = "x".repeat(each(1, 1000, 64_000))
    start = checkpoint().at
    _ = send("a", audit("art", "/art/"))
    var heard = write_bytes("a", `{"type":"page","request":1,"status":200,"html":"`, 0s).bytes()
    while heard.is_empty() and checkpoint().at - start < 3000 {
      heard = write_bytes("a", piece, 100ms).bytes()
    }

    expect heard.starts_with(`{"type":"expired","request":1}`)
    expect 1000 <= checkpoint().at - start <= 1300
  })
}

// Calls the audit, answers its home page with these links, and stops reading.
fn paused_after(call: Str, hrefs: Str) -> Caller {
  var caller = Caller()
  caller.say(call)
  _ = caller.next_line()
  caller.say(links(1, hrefs))
  wait(1s)
  caller
}

const simulated_socket_size = 64 << 10

type PerHost = Int where 1 <= it <= 4
type LinkCount = Int where 0 <= it <= 12
type HundredsOfSections = Int where 0 <= it <= 12

// What the paused caller does before it stops reading. Long addresses let its socket fill up among
// its requests, and not just among its reports.
data Pausing {
  links: LinkCount,
  has_long_addresses: Bool,
  sections: HundredsOfSections,
  has_sections_first: Bool,
  finds_host_full: Bool,
}

test "a caller that pauses keeps another waiting for no longer than the timeout" (
  pausing: Pausing,
  per_host: PerHost,
) with scenarios {
  with_server(options: "--timeout 5s --per-host {per_host}", () => {
    padding = if pausing.has_long_addresses { "x".repeat(8000) } else { "" }
    addresses = numbered(pausing.links, i => "//uni.edu/x{i}{padding} ")
    sections = numbered(100 * pausing.sections, i => "#s{i} ")
    hrefs = if pausing.has_sections_first { sections + addresses } else { addresses + sections }
    law_home = links(1, numbered(12, i => "p{i} ") + "/x0{padding}")

    var reading = Caller()
    reading.say(audit("law", "/law/"))
    _ = reading.next_line()
    if pausing.finds_host_full { reading.say(law_home) }
    var paused = paused_after(audit("art"), hrefs)
    if not pausing.finds_host_full { reading.say(law_home) }

    law = reading.play()
    expect reading.longest_wait <= 5100ms and law.last() == "done law complete"
    expect not law.any(line => line.starts_with("expired"))

    // Each URL is requested once, and only a request that expired leaves its link unchecked.
    art = paused.play()
    expect art.last() == "done art complete"
    expect art.count(line => line.starts_with("broken")) == 100 * pausing.sections
    expect art.count(line => line.starts_with("unchecked"))
      == art.count(line => line.starts_with("expired"))
    urls = (art + law)
      .filter(line => line.starts_with("fetch"))
      .map(line => copy line.cut_last(' ').1 else "")
    expect Set.of(urls).size == urls.size

    // A request that the socket had no room for hasn't expired.
    var position = 0
    for at in 1..art.size {
      if art[at].starts_with("fetch") and position >= simulated_socket_size {
        expect not art.has("expired {art[at].words().get(1) else ""}")
      }

      position += paused.lines[at].size + 1
    }
  })
}

test "requests that don't fit in the socket go out in their order once the caller reads"
    with scenarios {
  with_server(options: "--per-host 20", () => {
    places = List.filled_by(30, i => "uni.edu/{i}/{"x".repeat(8000)}")
    var paused = paused_after(audit("art"), numbered(30, i => "//{places[i]} "))
    wait(40s)

    // Nine lines had begun to go out.
    art = paused.play()
    expect art.filter(line => line.starts_with("fetch"))[1..]
      == List.filled_by(30, i => "fetch {i + 2} {places[i]}")
    expect art.filter(line => line.starts_with("expired"))
      == List.filled_by(9, i => "expired {i + 2}")
  })
}

test "a request whose line was cut short doesn't expire while the server is too busy to finish it"
    with scenarios {
  with_server(options: "--timeout 5s", () => {
    var caller = paused_after(audit("art"), numbered(30, i => "//{i}.edu/{"x".repeat(8000)} "))
    main_host().pause(10s)
    lines = caller.play()
    expect lines.size == 32 and lines.last() == "done art complete"
  })
}

// The caller has a request for lib.edu, and more reports than its socket holds.
fn paused_with_a_request() -> Caller {
  paused_after(audit("art"), "//lib.edu " + numbered(1000, i => "#s{i} "))
}

test "an answer counts at once, even from a caller that isn't reading" with scenarios {
  with_server(options: "--timeout 5s", () => {
    paused = paused_with_a_request()
    expect send("b", audit("lib")) == []
    paused.say(links(2, ""))
    expect gist(receive("b")) == ["done lib complete"]
  })
}

test "a caller that isn't reading holds nothing while it waits to be told of a bad line"
    with scenarios {
  with_server(options: "--timeout 30s", () => {
    var paused = paused_with_a_request()
    expect send("b", audit("lib")) == []
    paused.say("hello")
    expect gist(receive("b")) == ["fetch 1 lib.edu/"]
    expect paused.play().last() == "error bad_message"
  })
}

test "a shutdown ends with whole lines, for a caller that was behind with its reading"
    with scenarios {
  with_server(options: "--timeout 30s", () => {
    var paused = paused_with_a_request()
    (lines, _) = tasks.all(() => {
      _ = tasks.sleep(500ms)
      paused.play()
    }, send_sigterm)

    expect lines.last() == "error shutting_down"
  })
}

test "a caller whose request expires doesn't get that place again ahead of one that's waiting"
    with scenarios {
  with_server(options: "--per-host 1", () => {
    _ = send("a", audit("art"))
    expect gist(send("a", links(1, "//law.edu/1 //law.edu/2"))) == ["fetch 2 law.edu/1"]
    expect send("b", audit("law")) == []
    wait(29s)
    expect gist(receive("b")) == ["fetch 1 law.edu/"]
  })
}

// A site whose home page has these links, where each staff page links to `gone`.
fn staff_site(request: Int, place: Str, hrefs: Str) -> Text? {
  if place.ends_with("/") { return links(request, hrefs) }
  if place.ends_with("staff") { links(request, "gone") } else { none }
}

test "a page is in the site however it escapes the folder's name" with scenarios {
  with_server(() => {
    (home, requested, folder) = each(
      ("/künste/", "/k%C3%BCnste/", "/k%c3%bcnste/"),
      ("/~art/", "/~art/", "/%7Eart/"),
      ("/%7eart/", "/%7eart/", "/~art/"),
    )
    hrefs = "{folder}staff"
    told = told_of(audit("art", home), (request, place) => staff_site(request, place, hrefs))
    expect told.requested == [requested, "{folder}staff", "{folder}gone"]
    expect told.reports == ["art: {requested} {folder}staff has gone"]
    expect told.faults == ["broken http_error 404: {folder}gone"]
    expect told.done["art"] == ended("complete", 3, 2, 1, 0)
  })
}

test "a folder in another case is another folder, and an escaped slash is no slash" with scenarios {
  with_server(() => {
    hrefs = "/Art/staff /art%2Fstaff"
    told = told_of(audit("art", "/art/"), (request, place) => staff_site(request, place, hrefs))
    expect told.done["art"] == ended("complete", 3, 1, 0, 0)
  })
}

test "an asset that comes before the base starts from the page's own URL" with scenarios {
  with_server(() => {
    html = "<link rel=stylesheet href=s.css><script src=m.js></script><img src=q>"
      + "<base href=/law/><img src=p.png><img src=m.js><a href=q>"
    files: List<Text> = ["/art/s.css", "/law/p.png", "/law/q"]
    told = told_of(assets_call, (request, place) => one_page_site(request, place, html, files))
    expect told.requested.sorted() == ["/art/", "/art/m.js", "/art/s.css", "/law/p.png", "/law/q"]
    expect told.reports == ["art: /art/ has m.js"]
    expect told.faults == ["broken http_error 404: /art/m.js"]
    expect told.done["art"] == ended("complete", 5, 1, 1, 0)

    plain = told_of(plain_call, (request, place) => one_page_site(request, place, html, files))
    expect plain.requested == ["/art/", "/law/q"] and plain.reports == []
  })
}

test "an image is a picture, unless it's SVG's" with scenarios {
  with_server(() => {
    html = "<image src=old.gif><svg><image src=in.gif /></svg>"
    told = told_of(assets_call, (request, place) => one_page_site(request, place, html))
    expect told.requested == ["/art/", "/art/old.gif"]
    expect told.reports == ["art: /art/ has old.gif"]
    expect told.faults == ["broken http_error 404: /art/old.gif"]
    expect told.done["art"] == ended("complete", 2, 1, 1, 0)
    plain = told_of(plain_call, (request, place) => one_page_site(request, place, html))
    expect plain.requested == ["/art/"]
  })
}
