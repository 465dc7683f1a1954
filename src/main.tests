// A scene runs the real main on a simulated network and clock, and plays its callers. This one
// shows a whole audit, and the rest are in scenes/, in a file for each subject.
import server/scenarios
import ./scenes/callers { send }
import ./scenes/messages { failed, gist, links, response }

pub fn with_server(options: Str = "--per-host 2 --per-caller 4", scenario: fn()) {
  scenarios.run(main, settings: "--listen 127.0.0.1:8090 {options}".words().list(), scenario)
}

test "an audit asks for pages, and streams what's wrong with their links" with scenarios {
  with_server(() => {
    expect send("office", `{"type":"audit","audit":"art","home":"HTTPS://Art.edu"}`)
      == [`{"type":"fetch","request":1,"url":"https://art.edu/"}`]
    expect gist(send("office", links(1, "staff //slow.org")))
      == ["fetch 2 art.edu/staff", "fetch 3 slow.org/"]
    expect gist(send("office", links(2, "old"))) == ["fetch 4 art.edu/old"]
    expect gist(send("office", response(4, 301, "/new"))) == ["fetch 5 art.edu/new"]
    expect send("office", response(5, 404)) == [
      `{"type":"broken","audit":"art","page":"https://art.edu/staff","href":"old",`
        + `"reason":"http_error","status":404,"trail":["https://art.edu/old","https://art.edu/new"],`
        + `"path":["https://art.edu/","https://art.edu/staff"]}`,
    ]
    expect send("office", failed(3, "timeout")) == [
      `{"type":"unchecked","audit":"art","page":"https://art.edu/","href":"//slow.org",`
        + `"reason":"timeout","trail":["https://slow.org/"],"path":["https://art.edu/"]}`,
      `{"type":"done","audit":"art","outcome":"complete","pages":5,"site_pages":2,`
        + `"broken":1,"unchecked":1}`,
    ]
  })
}
