// Parts, which leave out, ration or take in some of the web.
import server/scenarios
import ../main { with_server }
import ./callers { Told, send, told_of }
import ./messages { audit, cancel, ended, gist, links, page, response }

const calendar = `"match":"uni.edu/art/cal?*"`
const no_days = `{` + calendar + `,"max_pages":0}`

// A department with an endless calendar.
fn calendar_site(request: Int, place: Str) -> Text? {
  match place {
    "/art/" => links(request, "cal?d=1 staff")
    "/art/staff" => links(request, "typo cal?d=1 cal?d=9")
    "/art/old" => response(request, 301, "cal?d=1")
    else => links(request, "?d={(try (try place.strip_prefix("/art/cal?d=")).to_int()) + 1} gone")
  }
}

test "a part with no pages is left out, even by an audit that has spent its own" with scenarios {
  with_server(() => {
    told = told_of(audit("art", "/art/", no_days, more: each("", `"max_pages":3`)), calendar_site)
    expect told.requested == ["/art/", "/art/staff", "/art/typo"]
    expect told.reports == ["art: /art/ /art/staff has typo"]
    expect told.done["art"]
      == `"complete","pages":3,"site_pages":2,"broken":1,"unchecked":0,`
        + `"parts":[{"match":"uni.edu/art/cal?*","pages":0,"skipped":3}]}`
  })
}

test "a part without links has its pages checked, but not entered" with scenarios {
  with_server(() => {
    told = told_of(audit("art", "/art/", `{` + calendar + `,"links":false}`), calendar_site)
    expect told.requested == ["/art/", "/art/cal?d=1", "/art/staff", "/art/typo", "/art/cal?d=9"]
    expect told.reports == ["art: /art/ /art/staff has typo"]
    expect told.done["art"] == ended("complete", 5, 2, 1, 0, [(calendar, 2, 0)])
  })
}

test "a part with links takes in pages outside the site's folder" with scenarios {
  with_server(() => {
    www = `"match":"https://www.uni.edu/art/*"`
    call = audit("art", "/art/", `{` + www + `,"links":true}`)
    told = told_of(call, (request, place) => match place {
      "/art/" => links(request, "https://www.uni.edu/art/a /law/")
      "https://www.uni.edu/art/a" | "/law/" => links(request, "gone")
      else => none
    })

    expect told.reports == ["art: /art/ https://www.uni.edu/art/a has gone"]
    expect told.done["art"] == ended("complete", 4, 2, 1, 0, [(www, 2, 0)])
  })
}

test "a page is in the site or not by where its redirects end" with scenarios {
  with_server(() => {
    (pattern, site_pages) = each((`"match":"*/old"`, 2), (calendar, 1))
    call = audit("art", "/art/", `{` + pattern + `,"links":false}`)
    told = told_of(call, (request, place) => match place {
      "/art/" => links(request, "old")
      "/art/old" => calendar_site(request, place)
      else => links(request, "")
    })

    expect told.done["art"] == ended("complete", 3, site_pages, 0, 0, [(pattern, 1, 0)])
  })
}

test "a single page is rechecked by a part that has everything else" with scenarios {
  with_server(() => {
    call = audit("art", "/art/staff", `{"match":"*","links":false}`, more: `"fresh":true`)
    told = told_of(call, calendar_site)
    expect told.reports == ["art: /art/staff has typo"]
    expect told.done["art"] == ended("complete", 4, 1, 1, 0, [(`"match":"*"`, 3, 0)])
  })
}

test "only a site's internal links are checked if everything else has no pages" with scenarios {
  with_server(() => {
    call = audit("art", "/art/", `{"match":"uni.edu/art/*"},{"match":"*","max_pages":0}`)
    told = told_of(call, (request, place) => match place {
      "/art/" => links(request, "typo /law/ //lib.edu")
      else => none
    })

    expect told.requested == ["/art/", "/art/typo"] and told.reports == ["art: /art/ has typo"]
    expect told.done["art"]
      == ended("complete", 2, 1, 1, 0, [(`"match":"uni.edu/art/*"`, 1, 0), (`"match":"*"`, 0, 2)])
  })
}

test "a calendar gets just its ration, in whatever order the answers come" with scenarios {
  with_server(() => {
    var told = Told {}
    told.after(audit("art", "/art/", `{` + calendar + `,"max_pages":3}`))
    while not told.open.is_empty() { told.answer(each(0..told.open.size), calendar_site) }

    days = told.requested.filter(place => place.starts_with("/art/cal?"))
    expect days.size == 3 and told.reports.has("art: /art/ /art/staff has typo")
    expect days.all(day => told.reports.any(report => report.ends_with("{day} has gone")))
    expect told.done["art"] == ended("complete", 7, 5, 4, 0, [(calendar, 3, 2)])
  })
}

test "what one audit skips is checked for another, and requested once" with scenarios {
  with_server(() => {
    var calls = [audit("one", "/art/", no_days), audit("two", "/art/", more: `"max_clicks":2`)]
    if each(false, true) { calls.reverse() }

    var told = Told {}
    told.after(calls[0])
    if each(false, true) {
      while told.open.find_where(request => request.1 != "/art/typo") is some(position) {
        told.answer(position, calendar_site)
      }
    }

    told.after(calls[1])
    while not told.open.is_empty() { told.answer(0, calendar_site) }

    expect told.requested.size == 7 and Set.of(told.requested).size == 7
    expect told.reports.sorted() == [
      "one: /art/ /art/staff has typo",
      "two: /art/ /art/cal?d=1 has gone",
      "two: /art/ /art/staff has typo",
    ]
    expect told.done["one"] == ended("complete", 3, 2, 1, 0, [(calendar, 0, 3)])
    expect told.done["two"] == `"out_of_clicks","pages":7,"site_pages":3,"broken":2,"unchecked":0}`
  })
}

test "a link that's redirected into a full part is skipped" with scenarios {
  with_server(() => {
    told = told_of(audit("art", "/art/", no_days), (request, place) => match place {
      "/art/old" => calendar_site(request, place)
      else => links(request, "old")
    })

    expect told.requested == ["/art/", "/art/old"] and told.reports == []
    expect told.done["art"] == ended("complete", 2, 1, 0, 0, [(calendar, 0, 1)])
  })
}

test "where a home redirects to is in no part" with scenarios {
  with_server(() => {
    told = told_of(audit("art", "/art/old", no_days), calendar_site)
    expect told.requested == ["/art/old", "/art/cal?d=1", "/art/gone"]
    expect told.reports == ["art: /art/cal?d=1 has gone"]
    expect told.done["art"] == ended("complete", 3, 1, 1, 0, [(calendar, 0, 1)])
  })
}

test "a part with only a match is an exception to later ones" with scenarios {
  with_server(() => {
    parts = `{"match":"*d=9"},{"match":"*/cal?*","max_pages":0}`
    told = told_of(audit("art", "/art/", parts), calendar_site)
    expect told.requested.filter(place => place.contains("cal")) == ["/art/cal?d=9"]
    expect told.reports
      == ["art: /art/ /art/staff has typo", "art: /art/ /art/staff /art/cal?d=9 has gone"]
    expect told.done["art"]
      == ended("complete", 5, 3, 2, 0, [(`"match":"*d=9"`, 1, 0), (`"match":"*/cal?*"`, 0, 3)])
  })
}

test "an audit's parts are counted however it ends, and an empty list has no counts"
    with scenarios {
  with_server(() => {
    (parts, counts) = each(
      (`{"match":"http://*"}`, `,"parts":[{"match":"http://*","pages":0,"skipped":0}]`),
      ("", ""),
    )
    _ = send("office", audit("art", "/art/", parts))
    [done] = send("office", each(cancel("art"), response(1, 404))) else panic("one line")
    expect done.ends_with(`"unchecked":0` + counts + "}")
  })
}

test "bad parts refuse just their call, and a pattern of many stars is quick" with scenarios {
  with_server(() => {
    for parts in [
      `{"match":""}`,
      `{"match":"https://"}`,
      `{"match":"/art/cal*"}`,
      `{"match":"*#top"}`,
      `{"match":"*/café"}`,
      `{"match":"*","max_pages":-1}`,
      `{"match":"*"},{"match":"*","max_pages":100001}`,
      List.filled(101, no_days).join(","),
    ] {
      expect gist(send("office", audit("art", "/art/", parts))) == ["refused art bad_parts"]
    }

    stars = "\"match\":\"{"*a".repeat(200)}*b\""
    name = "a".repeat(8000)
    call = audit("art", "/art/", "\{{stars},\"max_pages\":0}")
    told = told_of(call, (request, place) => match place {
      "/art/" => links(request, name)
      else => none
    })

    expect told.requested == ["/art/", "/art/{name}"]
    expect told.done["art"] == ended("complete", 2, 1, 1, 0, [(stars, 0, 0)])
  })
}

test "a call may have 100 parts of 100,000 pages" with scenarios {
  with_server(() => {
    parts = List.filled(100, `{"match":"*","max_pages":100000}`).join(",")
    expect gist(send("office", audit("art", "/art/", parts))) == ["fetch 1 uni.edu/art/"]
  })
}

test "the older refusals come before bad parts" with scenarios {
  with_server(() => {
    _ = send("office", audit("law"))
    (call, refusal) = each(
      (audit("law", "/art/", `{"match":""}`), "law name_in_use"),
      (audit("art", "/art/", `{"match":""}`, more: `"max_pages":0`), "art bad_budget"),
      (audit("art", ":port/", `{"match":""}`), "art bad_home"),
      (audit("art", "/art/", `{"match":""}`, more: `"site":"/"`), "art bad_site"),
    )
    expect gist(send("office", call)) == ["refused {refusal}"]
  })
}

test "a part with a wrong type or an unknown field is a bad message" with scenarios {
  with_server(() => {
    part = each(
      `"*"`,
      `{}`,
      `{"match":1}`,
      `{"pattern":"*"}`,
      `{"match":"*","max_pages":"1"}`,
      `{"match":"*","max_pages":1.5}`,
      `{"match":"*","links":"false"}`,
      `{"match":"*","max_clicks":1}`,
    )
    expect gist(send("office", audit("art", "/art/", part))) == ["error bad_message"]
  })
}

test "a pattern only fits a URL that's escaped as the pattern is" with scenarios {
  with_server(() => {
    folder = `"match":"uni.edu/~art/*"`
    call = audit("art", "/~art/", `{` + folder + `,"max_pages":0}`)
    told = told_of(call, (request, place) => match place {
      "/~art/" => links(request, "/~art/a /%7Eart/a /%7eart/a")
      else => page(request, "<p>")
    })

    expect told.requested == ["/~art/", "/%7Eart/a", "/%7eart/a"]
    expect told.done["art"] == ended("complete", 3, 3, 0, 0, [(folder, 0, 1)])
  })
}

test "a part's null is the same as a field that's left out" with scenarios {
  with_server(() => {
    call = audit("art", "/art/", `{"match":"*","max_pages":null,"links":null}`)
    told = told_of(call, (request, place) => match place {
      "/art/" => links(request, "b")
      "/art/b" => links(request, "gone")
      else => none
    })

    expect told.done["art"] == ended("complete", 3, 2, 1, 0, [(`"match":"*"`, 2, 0)])
  })
}
