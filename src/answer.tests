fn summary(status: Int, location: Text?) -> Text {
  match of_response("https://uni.edu/art/", status, location, none) {
    :page(_) => "page"
    :file => "file"
    :redirect(next) => "to {next.url}"
    :problem(problem) => {
      expect problem.status == status
      "{if problem.reason.is_broken { "broken" } else { "unchecked" }}: {problem.reason.name}"
    }
  }
}

test summary {
  200, none         => "file"
  201, "/elsewhere" => "file"
  301, "new/"       => "to https://uni.edu/art/new/"
  308, "//law.edu"  => "to https://law.edu/"
  302, none         => "broken: bad_redirect"
  307, "http://"    => "broken: bad_redirect"
  303, "mailto:a@b" => "unchecked: unsupported_address"
  302, "file:///a"  => "unchecked: unsupported_address"
  302, `C:\a`       => "unchecked: unsupported_address"
  302, "htp://a"    => "unchecked: unsupported_address"
  304, "new/"       => "unchecked: unclear_status"
  403, none         => "unchecked: unclear_status"
  404, none         => "broken: http_error"
  408, none         => "unchecked: timeout"
  410, none         => "broken: http_error"
  429, none         => "unchecked: unclear_status"
  500, none         => "broken: http_error"
  503, none         => "unchecked: unclear_status"
  504, none         => "unchecked: timeout"
  999, none         => "unchecked: unclear_status"
}

test "only a successful response is read as a page" {
  html = `<a href="a">`
  expect of_response("https://uni.edu/", 200, none, html) is :page(found) and found.hrefs == ["a"]
  expect of_response("https://uni.edu/", 404, none, html) is :problem(_)
}
