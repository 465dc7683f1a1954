import ./address
import ./answer

const site = "https://uni.edu/"

fn answers() -> Map<Text, Answer> {
  var known = Map<Text, Answer>()
  redirects = [
    ("old", "older"),
    ("older", "fees"),
    ("costs", "fees#tuition"),
    ("reset", "fees#"),
    ("moved", "gone"),
    ("stuck", "slow"),
    ("new", "unasked"),
    ("self", "self"),
    ("in", "ping"),
    ("ping", "pong"),
    ("pong", "ping"),
  ]
  for (from, to) in redirects { known[site + from] = answer.of_response(site, 301, to, none) }
  known[site + "fees"] = answer.of_response(site, 200, none, `<h2 id="tuition">`)
  known[site + "plan.pdf"] = :file
  known[site + "gone"] = answer.of_response(site, 404, none, none)
  known[site + "slow"] = answer.of_failure(:timeout)
  known
}

fn traced(href: Str) -> Text {
  :web(start) = address.resolve(site, href) else return "no address"
  trace = follow(answers(), start)
  verdict = match trace.verdict {
    :unanswered => "unanswered"
    :works => "works"
    :problem(problem) => problem.reason.name
  }

  "{(trace.via + [trace.url]).join(" ").replace(site, "")}: {verdict}"
}

test traced {
  "fees"            => "fees: works"
  "fees#tuition"    => "fees: works"
  "fees#rent"       => "fees: missing_section"
  "fees#/rent"      => "fees: unknown_section"
  "old#tuition"     => "old older fees: works"
  "old#rent"        => "old older fees: missing_section"
  "costs#rent"      => "costs fees: works"
  "reset#rent"      => "reset fees: works"
  "plan.pdf"        => "plan.pdf: works"
  "plan.pdf#page=2" => "plan.pdf: unknown_section"
  "moved#rent"      => "moved gone: http_error"
  "stuck#rent"      => "stuck slow: timeout"
  "new"             => "new unasked: unanswered"
  "self"            => "self self: redirect_loop"
  "in"              => "in ping pong ping: redirect_loop"
}

test "twenty redirects are followed, and no more" {
  var known = Map<Text, Answer>()
  for hop in 0..21 { known["{hop}"] = :redirect(Address { url: "{hop + 1}" }) }
  known["21"] = :file
  expect follow(known, Address { url: "1" }).verdict == :works
  expect follow(known, Address { url: "0" }).verdict == because(:too_many_redirects)
}
