// Pictures, stylesheets and scripts.
import server/scenarios
import ../main { with_server }
import ./callers { Told, send, told_of }
import ./messages { audit, ended, failed, gist, links, page, response }

const with_assets = `"assets":true`
const assets_call = audit("art", "/art/", more: with_assets)
const plain_call = audit("art", "/art/")

// A site whose menu script and dean's photo are gone.
fn art_site(request: Int, place: Str) -> Text? {
  match place {
    "/art/" => page(
      request,
      "<link rel=stylesheet href='/site.css'><script src=menu.js></script><img src=logo.png>"
        + "<a href=staff>Staff</a>",
    )
    "/art/staff" => page(request, "<img src=logo.png><img src=dean.jpg>")
    "/site.css" | "/art/logo.png" => response(request, 200)
    else => none
  }
}

// A site whose only page is /art/, which has this HTML. The places in `files` are there too.
fn one_page_site(request: Int, place: Str, html: Str, files: [Text] = []) -> Text? {
  if place == "/art/" { return page(request, html) }
  if files.has(place) { response(request, 200) } else { none }
}

const art_places: List<Text> = [
  "/art/", "/art/dean.jpg", "/art/logo.png", "/art/menu.js", "/art/staff", "/site.css",
]

const missing_assets: List<Text> = ["art: /art/ has menu.js", "art: /art/ /art/staff has dean.jpg"]

test "an audit with assets reports a missing script and picture" with scenarios {
  with_server(() => {
    told = told_of(assets_call, art_site)
    expect told.requested.sorted() == art_places and told.reports == missing_assets
    expect told.faults
      == ["broken http_error 404: /art/menu.js", "broken http_error 404: /art/dean.jpg"]
    expect told.done["art"] == ended("complete", 6, 2, 2, 0)
  })
}

test "an audit checks no assets unless it's asked to" with scenarios {
  with_server(() => {
    told = told_of(audit("art", "/art/", more: each("", `"assets":false`)), art_site)
    expect told.requested == ["/art/", "/art/staff"] and told.reports == []
    expect told.done["art"] == ended("complete", 2, 2, 0, 0)
  })
}

test "a wrong type for assets is a bad message" with scenarios {
  with_server(() => {
    call = audit("art", "/art/", more: `"assets":` + each(`"yes"`, "1", "null", "[]"))
    expect gist(send("office", call)) == ["error bad_message"]
  })
}

test "audits with and without assets share pages, and each ends as it would alone" with scenarios {
  with_server(() => {
    var calls = [assets_call, audit("plain", "/art/")], told = Told {}
    if each(false, true) { calls.reverse() }
    told.after(calls[0])
    told.answer(0, art_site)
    told.after(calls[1])
    while not told.open.is_empty() { told.answer(each(0..told.open.size), art_site) }

    expect told.requested.sorted() == art_places
    expect told.reports.sorted() == missing_assets.sorted()
    expect told.done["art"] == ended("complete", 6, 2, 2, 0)
    expect told.done["plain"] == ended("complete", 2, 2, 0, 0)
  })
}

test "an asset is followed through redirects, and reported on each page that has it"
    with scenarios {
  with_server(() => {
    told = told_of(assets_call, (request, place) => match place {
      "/art/logo.png" => response(request, 301, "/img/logo.png")
      "/img/logo.png" => failed(request, "timeout")
      else => art_site(request, place)
    })

    expect told.reports
      == missing_assets + ["art: /art/ has logo.png", "art: /art/ /art/staff has logo.png"]
    expect told.faults[2..]
      == List<Text>.filled(2, "unchecked timeout: /art/logo.png /img/logo.png")
    expect told.done["art"] == ended("complete", 7, 2, 2, 2)
  })
}

test "a full part skips an asset on each page that has it" with scenarios {
  with_server(() => {
    call = audit("art", "/art/", `{"match":"*.png","max_pages":0}`, more: with_assets)
    told = told_of(call, art_site)
    expect not told.requested.has("/art/logo.png") and told.reports == missing_assets
    expect told.done["art"] == ended("complete", 5, 2, 2, 0, [(`"match":"*.png"`, 0, 2)])
  })
}

test "assets that are past the budget of pages are unchecked" with scenarios {
  with_server(() => {
    told = told_of(audit("art", "/art/", more: with_assets + `,"max_pages":1`), art_site)
    expect told.reports
      == ["staff", "/site.css", "menu.js", "logo.png"].map(href => "art: /art/ has {href}")
    expect told.faults.all(fault => fault.starts_with("unchecked out_of_pages:"))
    expect told.done["art"] == ended("out_of_pages", 1, 1, 0, 4)
  })
}

test "a page that's too deep doesn't have its assets checked, and the outcome says so"
    with scenarios {
  with_server(() => {
    told = told_of(audit("art", "/art/", more: with_assets + `,"max_clicks":1`), art_site)
    expect not told.requested.has("/art/dean.jpg") and told.reports == ["art: /art/ has menu.js"]
    expect told.done["art"] == ended("out_of_clicks", 5, 1, 1, 0)
  })
}

test "assets on a page that's too deep don't matter to an audit without them" with scenarios {
  with_server(() => {
    told = told_of(audit("art", "/art/", more: `"max_clicks":1`), art_site)
    expect told.done["art"] == ended("complete", 2, 1, 0, 0)
  })
}

test "an address is reported once whichever elements have it, and not all are assets"
    with scenarios {
  with_server(() => {
    html = `<a href="big.jpg"><img src="big.jpg"></a>`
      + `<LINK REL="Alternate StyleSheet" HREF="dark.css">`
      + `<img src="C:\me.jpg"><img src=" "><img src="data:,x"><img srcset="a.png 2x">`
      + `<link rel="preconnect" href="https://fonts.example">`
      + `<template><img src="t.png"></template>`
    told = told_of(assets_call, (request, place) => one_page_site(request, place, html))
    expect told.requested == ["/art/", "/art/big.jpg", "/art/dark.css"]
    expect told.reports == [`C:\me.jpg`, "big.jpg", "dark.css"].map(href => "art: /art/ has {href}")
    expect told.faults == [
      "broken bad_address: ",
      "broken http_error 404: /art/big.jpg",
      "broken http_error 404: /art/dark.css",
    ]
    expect told.done["art"] == ended("complete", 3, 1, 3, 0)
  })
}

test "another site's assets aren't checked" with scenarios {
  with_server(() => {
    told = told_of(assets_call, (request, place) => match place {
      "/art/" => links(request, "/law/")
      "/law/" => page(request, "<img src=gone.png>")
      else => none
    })

    expect told.requested == ["/art/", "/law/"] and told.reports == []
    expect told.done["art"] == ended("complete", 2, 1, 0, 0)
  })
}

test "an asset that comes before the base starts from the page's own URL" with scenarios {
  with_server(() => {
    html = "<link rel=stylesheet href=s.css><script src=m.js></script><img src=q>"
      + "<base href=/law/><img src=p.png><img src=m.js><a href=q>"
    files: List<Text> = ["/art/s.css", "/law/p.png", "/law/q"]
    told = told_of(assets_call, (request, place) => one_page_site(request, place, html, files))
    expect told.requested.sorted() == ["/art/", "/art/m.js", "/art/s.css", "/law/p.png", "/law/q"]
    expect told.reports == ["art: /art/ has m.js"]
    expect told.faults == ["broken http_error 404: /art/m.js"]
    expect told.done["art"] == ended("complete", 5, 1, 1, 0)

    plain = told_of(plain_call, (request, place) => one_page_site(request, place, html, files))
    expect plain.requested == ["/art/", "/law/q"] and plain.reports == []
  })
}

test "an image is a picture, unless it's SVG's" with scenarios {
  with_server(() => {
    html = "<image src=old.gif><svg><image src=in.gif /></svg>"
    told = told_of(assets_call, (request, place) => one_page_site(request, place, html))
    expect told.requested == ["/art/", "/art/old.gif"]
    expect told.reports == ["art: /art/ has old.gif"]
    expect told.faults == ["broken http_error 404: /art/old.gif"]
    expect told.done["art"] == ended("complete", 2, 1, 1, 0)
    plain = told_of(plain_call, (request, place) => one_page_site(request, place, html))
    expect plain.requested == ["/art/"]
  })
}

test "a base that's a local file leaves unchecked just the addresses that start from it"
    with scenarios {
  with_server(() => {
    html = `<img src=p.png><base href="file:///C:/site/"><img src=q.png><a href=b>`
      + `<a href=https://uni.edu/law/>`
    told = told_of(assets_call, (request, place) => match place {
      "/art/" => page(request, html)
      "/law/" => page(request, "<p>")
      else => none
    })

    expect told.reports == ["b", "q.png", "p.png"].map(href => "art: /art/ has {href}")
    expect told.faults == [
      "unchecked unsupported_address: ",
      "unchecked unsupported_address: ",
      "broken http_error 404: /art/p.png",
    ]
    expect told.done["art"] == ended("complete", 3, 1, 1, 2)
  })
}
