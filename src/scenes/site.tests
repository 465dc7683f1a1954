// An audit's home page, and which other pages are in its site.
import server/scenarios
import ../main { with_server }
import ./callers { send, told_of }
import ./messages { audit, ended, links, response }

// A site whose home page has these links, where each staff page links to `gone`.
fn staff_site(request: Int, place: Str, hrefs: Str) -> Text? {
  if place.ends_with("/") { return links(request, hrefs) }
  if place.ends_with("staff") { links(request, "gone") } else { none }
}

test "a missing home page ends the audit, and says why" with scenarios {
  with_server(() => {
    _ = send("office", audit("art"))
    expect send("office", response(1, 404)) == [
      `{"type":"done","audit":"art","outcome":"no_home","reason":"http_error","status":404,`
        + `"pages":1,"site_pages":0,"broken":0,"unchecked":0}`,
    ]
  })
}

test "an audit that only reaches a sign-in page counts one page of the site" with scenarios {
  with_server(() => {
    _ = send("office", audit("art", "/art/"))
    _ = send("office", response(1, 302, "https://sso.uni.edu/login"))
    expect send("office", links(2, "")) == [
      `{"type":"done","audit":"art","outcome":"complete","pages":2,"site_pages":1,`
        + `"broken":0,"unchecked":0}`,
    ]
  })
}

test "a page is in the site however it escapes the folder's name" with scenarios {
  with_server(() => {
    (home, requested, folder) = each(
      ("/künste/", "/k%C3%BCnste/", "/k%c3%bcnste/"),
      ("/~art/", "/~art/", "/%7Eart/"),
      ("/%7eart/", "/%7eart/", "/~art/"),
    )
    hrefs = "{folder}staff"
    told = told_of(audit("art", home), (request, place) => staff_site(request, place, hrefs))
    expect told.requested == [requested, "{folder}staff", "{folder}gone"]
    expect told.reports == ["art: {requested} {folder}staff has gone"]
    expect told.faults == ["broken http_error 404: {folder}gone"]
    expect told.done["art"] == ended("complete", 3, 2, 1, 0)
  })
}

test "a folder in another case is another folder, and an escaped slash is no slash" with scenarios {
  with_server(() => {
    hrefs = "/Art/staff /art%2Fstaff"
    told = told_of(audit("art", "/art/"), (request, place) => staff_site(request, place, hrefs))
    expect told.done["art"] == ended("complete", 3, 1, 0, 0)
  })
}

test "a home is only a page in its folder if it has a known ending, or else needs a site"
    with scenarios {
  with_server(() => {
    (home, more, is_in_site) = each(
      ("/art/index.CFM", "", true),
      ("/art/index.phtml", "", false),
      ("/art/index.phtml", `"site":"https://uni.edu/art/"`, true),
    )
    told = told_of(audit("art", home, more: more), (request, place) => match place {
      _ if place == home => links(request, "b")
      "/art/b" => links(request, "gone")
      else => none
    })

    if is_in_site {
      expect told.faults == ["broken http_error 404: /art/gone"]
      expect told.done["art"] == ended("complete", 3, 2, 1, 0)
    } else {
      expect told.done["art"] == ended("complete", 2, 1, 0, 0)
    }
  })
}
