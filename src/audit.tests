import random
import ./answer
import ./parts { Part, Tally }
import ./small_web { Place, Scope, home_of, place_at, url_of }

const art = "https://uni.edu/art/"
const roomy = Budget { pages: 100, clicks: 10 }

pub fn needed_urls(audit: Audit) -> List<Text> { audit.answers.keys() + audit.waiting.keys() }

fn linking(path: Str, hrefs: Str) -> Answer {
  answer.of_response(art + path, 200, none, hrefs.words().map(href => "<a href='{href}'>").join(""))
}

fn redirect(to: Str) -> Answer { answer.of_response(art, 302, to, none) }

fn not_found() -> Answer { answer.of_response(art, 404, none, none) }

// Runs the audit until it waits or ends, and describes what it did. URLs are relative to `art`.
fn Audit.run(edit self) -> List<Text> {
  var said = List<Text>()
  loop {
    match @step() {
      :need(url) => said.push("need {url}".replace(art, "./"))
      :found(finding) => {
        expect finding.path.last() == finding.page
        line = "{finding.path.join(" > ")} has {finding.href}: {finding.problem.reason.name}"
        said.push(line.replace(art, "./"))
      }
      :working => {}
      :waiting => return said
      :ended(ending) => return said + [copy ending.outcome.name]
    }
  }
}

fn Audit.after(edit self, path: Str, answer: Answer) -> List<Text> {
  @learn(art + path, answer)
  @run()
}

fn started(budget: Budget) -> Audit {
  var audit = Audit(art, none, budget)
  expect audit.run() == ["need ./"]
  audit
}

test "a broken link is reported at once, on each page that has it" {
  var audit = started(roomy)
  expect audit.after("", linking("", "a gone a#x mailto:b http://"))
    == ["need ./a", "need ./gone", "./ has http://: bad_address"]
  expect audit.after("gone", not_found()) == ["./ has gone: http_error"]
  expect audit.after("a", linking("a", "gone ./"))
    == ["./ has a#x: missing_section", "./ > ./a has gone: http_error", "complete"]
}

test "another site's page is checked, but its links aren't" {
  var audit = started(roomy)
  expect audit.after("", linking("", "/law/#fees")) == ["need https://uni.edu/law/"]
  audit.learn("https://uni.edu/law/", linking("", "gone"))
  expect audit.run() == ["./ has /law/#fees: missing_section", "complete"]
}

test "a slow answer holds up nothing else, and its shortcut is used from then on" {
  var audit = started(roomy)
  _ = audit.after("", linking("", "slow a"))
  _ = audit.after("a", linking("a", "b"))
  _ = audit.after("b", linking("b", "x y"))
  expect audit.after("x", not_found()) == ["./ > ./a > ./b has x: http_error"]

  audit.learn(art + "y", not_found())
  expect audit.after("slow", redirect("b")) == ["./ > ./b has y: http_error", "complete"]
}

test "an endless calendar ends with either budget" {
  (budget, last_words) = each(
    (Budget { pages: 3, clicks: 10 }, "./ > ./1 > ./2 has 3: out_of_pages, out_of_pages"),
    (Budget { pages: 100, clicks: 2 }, "out_of_clicks"),
  )
  var audit = started(budget)
  expect audit.after("", linking("", "1")) == ["need ./1"]
  expect audit.after("1", linking("1", "2")) == ["need ./2"]
  expect audit.after("2", linking("2", "3")).join(", ") == last_words
}

test "a page that was too deep is read once a shortcut to it turns up" {
  var audit = started(Budget { pages: 100, clicks: 2 })
  _ = audit.after("", linking("", "slow a"))
  _ = audit.after("a", linking("a", "b"))
  expect audit.after("b", linking("b", "c")) == []
  expect audit.after("slow", redirect("b")) == ["need ./c"]
  expect audit.after("c", :file) == ["complete"]
}

test "a stopped audit reports what it was waiting for, and needs nothing more" {
  var audit = started(roomy)
  _ = audit.after("", linking("", "slow a"))
  audit.learn(art + "a", linking("a", "b #x"))
  audit.stop(:time)
  expect audit.after("slow", not_found()) == [
    "./ has slow: out_of_time",
    "./ > ./a has b: out_of_time",
    "./ > ./a has #x: missing_section",
    "out_of_time",
  ]
}

test "an audit isn't complete if the server had no room for one of its pages" {
  var audit = started(roomy)
  _ = audit.after("", linking("", "a"))
  audit.stop(:memory)
  expect audit.run() == ["./ has a: out_of_memory", "out_of_memory"]
}

test "a home page that can't be read ends the audit, and isn't a broken link" {
  var audit = started(Budget { pages: 1, clicks: 1 })
  expect audit.after("", each(not_found(), :file, redirect("./"), redirect("a"))) == ["no_home"]
}

test "a home page is audited whatever section its redirect names" {
  var audit = started(roomy)
  _ = audit.after("", redirect(each("welcome#main", "welcome#/start")))
  expect audit.after("welcome", linking("welcome", "gone")) == ["need ./gone"]
  expect audit.after("gone", not_found()) == ["./welcome has gone: http_error", "complete"]
}

test "a home that just isn't HTML has no other fault, even if its redirect names a section" {
  var audit = started(roomy)
  _ = audit.after("", redirect("guide.pdf#page=2"))
  audit.learn(art + "guide.pdf", :file)
  _ = audit.run()
  expect audit.step() is :ended(Ending { outcome: :no_home, home_problem: none })
}

test "a site takes in where its home has moved to, unless the caller named it" {
  is_named = each(false, true)
  var audit = Audit(art, if is_named { art } else { none }, roomy)
  _ = audit.run()
  _ = audit.after("", redirect("https://art.edu/"))
  audit.learn("https://art.edu/", linking("", "https://art.edu/a"))
  _ = audit.run()
  audit.learn("https://art.edu/a", linking("", "b"))
  expect audit.run() == [if is_named { "complete" } else { "need ./b" }]
}

// The audit has one part, which is the URLs that begin with `cal`.
fn rationed(max_pages: Int, budget: Budget = roomy) -> Audit {
  parts = Parts.of([Part { pattern: art + "cal*", max_pages }]) else panic("the part is valid")
  var audit = Audit(art, none, budget, parts)
  expect audit.run() == ["need ./"]
  audit
}

test "a full part still has the links to the URLs that it allowed checked" {
  var audit = rationed(1)
  expect audit.after("", linking("", "cal1 cal2 cal1#x cal2#x cal2 a"))
    == ["need ./cal1", "need ./a"]
  expect audit.after("cal1", linking("cal1", "")) == ["./ has cal1#x: missing_section"]
  expect audit.after("a", linking("a", "cal1#y cal2"))
    == ["./ > ./a has cal1#y: missing_section", "complete"]
  expect audit.parts.tallies == [Tally { pages: 1, skipped: 3 }]
}

test "each redirect inside a part spends one of its pages" {
  var audit = rationed(2)
  _ = audit.after("", linking("", "cal1"))
  expect audit.after("cal1", redirect("cal2")) == ["need ./cal2"]
  expect audit.after("cal2", redirect("cal3")) == ["complete"]
  expect audit.parts.tallies == [Tally { pages: 2, skipped: 1 }]
}

test "a stopped audit still skips the links of a full part" {
  cutoff = each(Cutoff.time, Cutoff.memory)
  var audit = rationed(1)
  _ = audit.after("", linking("", "cal1 a"))
  audit.learn(art + "a", linking("a", "cal2"))
  audit.stop(cutoff)
  expect audit.run() == ["./ has cal1: {cutoff.reason.name}", cutoff.outcome.name]
  expect audit.parts.tallies == [Tally { pages: 1, skipped: 1 }]
}

test "a part with room left spends none on a URL that the audit's budget refuses" {
  var audit = rationed(2, Budget { pages: 2, clicks: 10 })
  expect audit.after("", linking("", "cal1 cal2 cal3"))
    == ["need ./cal1", "./ has cal2: out_of_pages", "./ has cal3: out_of_pages"]
  expect audit.parts.tallies == [Tally { pages: 1, skipped: 0 }]
}

test "links to the home page and its redirects are checked, whatever part they match" {
  var audit = rationed(0)
  _ = audit.after("", redirect("cal1"))
  _ = audit.after("cal1", redirect("cal2"))
  expect audit.after("cal2", linking("cal2", "cal1#x cal2 cal3"))
    == ["./cal2 has cal1#x: missing_section", "complete"]
  expect audit.parts.tallies == [Tally { pages: 0, skipped: 1 }]
}

fn holding(html: Str) -> Answer { answer.of_response(art, 200, none, html) }

fn checking_assets(budget: Budget = roomy) -> Audit {
  var audit = Audit(art, none, budget, checks_assets: true)
  expect audit.run() == ["need ./"]
  audit
}

test "an asset that's a page of the site is judged as a link is, but isn't entered" {
  var audit = checking_assets()
  expect audit.after("", holding("<img src=a><img src=a#x>")) == ["need ./a"]
  expect audit.after("a", holding("<a href=b><img src=c>"))
    == ["./ has a#x: missing_section", "complete"]
  expect audit.site_pages() == 1
}

test "an asset is no shortcut to a page that links lead to" {
  var audit = checking_assets()
  expect audit.after("", holding("<img src=b><a href=a>")) == ["need ./a", "need ./b"]
  expect audit.after("b", holding("<img src=gone>")) == []
  expect audit.after("a", linking("a", "b")) == ["need ./gone"]
  expect audit.after("gone", not_found()) == ["./ > ./a > ./b has gone: http_error", "complete"]
}

test "an address that's an asset and also a link is a click, whichever comes first" {
  var audit = checking_assets()
  expect audit.after("", holding(each("<img src=a><a href=a>", "<a href=a><img src=a>")))
    == ["need ./a"]
  expect audit.after("a", linking("a", "b")) == ["need ./b"]
}

test "a page's links get the last of the budget before its assets do" {
  var audit = checking_assets(Budget { pages: 2, clicks: 10 })
  expect audit.after("", holding("<img src=a><a href=b>")) == ["need ./b", "./ has a: out_of_pages"]
}

test "a data: address counts on a page that's too deep as a link's does, and a blank one doesn't" {
  (html, outcome) = each(
    ("<a href=data:,x>", "out_of_clicks"),
    ("<img src=data:,x>", "out_of_clicks"),
    ("<img src=' '>", "complete"),
  )
  var audit = checking_assets(Budget { pages: 100, clicks: 1 })
  _ = audit.after("", linking("", "a"))
  expect audit.after("a", holding(html)) == [outcome]
}

test "each path is the shortest that the answers so far allow, in whatever order they come" (
  seed: u64,
  checks_assets: Bool,
) {
  var rng = random.new(seed), known = Map<Int, Place>(), needed = List<Text>()
  web = small_web.generate(edit rng)
  var audit = Audit(url_of(home_of(0)), none, roomy, checks_assets: checks_assets)
  loop {
    match audit.step() {
      :need(url) => needed.push(url)
      :found(finding) => {
        expect finding.path.size
          == small_web.known_from(known).clicks(Scope { site: 0 })[place_at(finding.page)] + 1
      }
      :working => {}
      :waiting => for _ in 0..rng.between(1, needed.size) {
        url = needed.swap_remove(rng.below(needed.size))
        place = place_at(url)
        known[place] = web.places[place]
        audit.learn(url, match web.places[place] {
          :html(links, has_section) =>
            answer.of_response(url, 200, none, small_web.html_of(place, links, has_section))
          :moved(to) => redirect(url_of(to))
          :gone => not_found()
          :slow => answer.of_failure(:timeout)
          :unknown | :skipped => panic("a generated web has no such place")
        })
      }
      :ended(_) => break
    }
  }
}
