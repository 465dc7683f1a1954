// Which links an audit finds, and what it says of them.
import server/scenarios
import ../main { with_server }
import ./callers { send, told_of }
import ./messages { audit, ended, failed, gist, links, page, response }

const refresh_to_new = `<meta http-equiv="Refresh" content="0; URL='new/'">`

test "a host that can't be reached is broken, and what wasn't tried is unchecked" with scenarios {
  with_server(() => {
    _ = send("office", audit("art"))
    expect gist(send("office", links(1, "//gone.org //shy.org //münchen.de")))
      == ["unchecked art //münchen.de unsupported_address", "fetch 2 gone.org/", "fetch 3 shy.org/"]
    expect gist(send("office", failed(2, "unreachable"))) == ["broken art //gone.org unreachable"]
    expect gist(send("office", failed(3, "declined")))
      == ["unchecked art //shy.org declined", "done art complete"]
  })
}

test "a link to a file is broken, and one with an unknown scheme is unchecked" with scenarios {
  with_server(() => {
    _ = send("office", audit("art", "/art/"))
    hrefs = `FILE:///C:/cv.pdf C:\cv.pdf htp://uni.edu/law/ ftp://uni.edu/pub`
    lines = send("office", links(1, "{hrefs} mailto:art@uni.edu javascript://"))
    expect gist(lines) == [
      "broken art FILE:///C:/cv.pdf bad_address",
      `broken art C:\cv.pdf bad_address`,
      "unchecked art htp://uni.edu/law/ unsupported_address",
      "unchecked art ftp://uni.edu/pub unsupported_address",
      "done art complete",
    ]
    expect lines[..4].all(line => line.contains(`"trail":[]`))
    expect lines[4].ends_with(`"broken":2,"unchecked":2}`)
  })
}

test "a refresh and a frame are links of one click each" with scenarios {
  with_server(() => {
    _ = send("office", audit("art", "/art/"))
    expect gist(send("office", page(1, refresh_to_new))) == ["fetch 2 uni.edu/art/new/"]
    expect gist(send("office", page(2, "<frameset><frame src=menu.html></frameset>")))
      == ["fetch 3 uni.edu/art/new/menu.html"]
    expect gist(send("office", page(3, "<meta http-equiv=refresh content=30><a href=gone>x</a>")))
      == ["fetch 4 uni.edu/art/new/gone"]

    lines = send("office", response(4, 404))
    expect gist(lines) == ["broken art gone http_error", "done art complete"]
    expect lines[0].replace("https://uni.edu", "")
      .ends_with(`"path":["/art/","/art/new/","/art/new/menu.html"]}`)
    expect lines[1].contains(`"pages":4,"site_pages":3,`)
  })
}

test "a refresh that leads nowhere is reported by its address" with scenarios {
  with_server(() => {
    _ = send("office", audit("art", "/art/"))
    _ = send("office", page(1, refresh_to_new))
    lines = send("office", response(2, 404))
    expect gist(lines) == ["broken art new/ http_error", "done art complete"]
    expect lines[0].contains(`"page":"https://uni.edu/art/",`)
  })
}

test "a script's text is no link, even after an SVG that wasn't closed" with scenarios {
  with_server(() => {
    _ = send("office", audit("art", "/art/"))
    html = `<div><svg><path d="M0 0"></div><script>s="<a href=nope>"</script><a href=gone>x</a>`
    expect gist(send("office", page(1, html))) == ["fetch 2 uni.edu/art/gone"]
    expect gist(send("office", response(2, 404)))
      == ["broken art gone http_error", "done art complete"]
  })
}

test "a script that's closed as in XHTML hides what follows it" with scenarios {
  with_server(() => {
    _ = send("office", audit("art", "/art/"))
    [done] =
      send("office", page(1, `<script src="/m.js"/><a href="gone">x</a>`)) else panic("one line")
    expect done.ends_with(ended("complete", 1, 1, 0, 0))

    _ = send("office", audit("art", "/art/"))
    expect gist(send("office", page(2, `<script src="/m.js"></script><a href="gone">x</a>`)))
      == ["fetch 3 uni.edu/art/gone"]
    expect gist(send("office", response(3, 404)))
      == ["broken art gone http_error", "done art complete"]
  })
}

test "a section behind a redirect to a sign-in page is broken, and behind a 401 it's unchecked"
    with scenarios {
  with_server(() => {
    (status, location, fault) = each(
      (302, some("https://login.uni.edu/"), "broken missing_section: /hr/ https://login.uni.edu/"),
      (401, none, "unchecked unclear_status 401: /hr/"),
    )
    told = told_of(audit("art", "/art/"), (request, place) => match place {
      "/art/" => links(request, "/hr/#leave")
      "/hr/" => response(request, status, location)
      "https://login.uni.edu/" => page(request, "<form>")
      else => none
    })

    expect told.reports == ["art: /art/ has /hr/#leave"] and told.faults == [fault]
  })
}

test "a refresh is only followed from a page of the site" with scenarios {
  with_server(() => {
    told = told_of(audit("art", "/art/"), (request, place) => match place {
      "/art/" => links(request, "/law/old old")
      "/law/old" | "/art/old" => page(request, `<meta http-equiv=refresh content="0;url=gone">`)
      else => none
    })

    expect told.requested == ["/art/", "/law/old", "/art/old", "/art/gone"]
    expect told.reports == ["art: /art/ /art/old has gone"]
    expect told.done["art"] == ended("complete", 4, 2, 1, 0)
  })
}
