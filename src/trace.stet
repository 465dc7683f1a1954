// Follows a link through the answers that have come so far, and says whether it works.
import ./address { Address }
import ./answer { Answer, Problem, Reason, is_failing }
import ./page { Page }

// Browsers give up after this many too.
const max_redirects = 20

// `via` has the URLs that redirected, in order, and `url` is where they led.
pub data Trace { via: List<Text>, url: Text, verdict: Verdict }

pub type Verdict =
  | unanswered  // The verdict depends on the answer for the trace's `url`.
  | works
  | problem(Problem)

pub spec fn redirects_to(answers: Map<Text, Answer>, from: Text, to: Text) -> Bool {
  answers.get(from) is some(:redirect(next)) and next.url == to
}

// Whether the URLs in `via` lead from `start` to `end`, one redirect at a time.
pub spec fn is_trail(answers: Map<Text, Answer>, start: Text, via: [Text], end: Text) -> Bool {
  if via.size == 0 { return start == end }
  via[0] == start
    and (every at in 1..via.size { redirects_to(answers, via[at - 1], via[at]) })
    and redirects_to(answers, via[via.size - 1], end)
}

// The first URL on the way from this one that isn't known to redirect. It's none if that's more
// than `hops` redirects away.
pub spec fn landing(answers: Map<Text, Answer>, url: Text, hops: Int) -> Text? {
  decreases hops

  some(:redirect(next)) = answers.get(url) else return url
  if hops <= 0 { none } else { landing(answers, next.url, hops - 1) }
}

// Whether `later` is `earlier`, with perhaps more answers.
pub spec fn extends(later: Map<Text, Answer>, earlier: Map<Text, Answer>) -> Bool {
  every url, _ in earlier { identical(later.get(url), earlier.get(url)) }
}

// Whether the answers show that a visitor who goes to this URL and section is let down: by an
// error, by a page without the section, or by more redirects than `hops`.
pub spec fn lets_down(answers: Map<Text, Answer>, url: Text, section: Text, hops: Int) -> Bool {
  decreases hops

  match answers.get(url) {
    none | some(:file) => false
    some(:page(page)) => section.size <= Size.max_items()
      and not page.has_section(section)
      and not (section.starts_with("/") or section.starts_with("!"))
    some(:problem(problem)) => is_failing(problem.reason)
    some(:redirect(next)) =>
      hops <= 0 or lets_down(answers, next.url, next.section else section, hops - 1)
  }
}

// More answers change nothing for a link, unless one is for where it had got to.
pub proof fn verdict_stays(
  earlier: Map<Text, Answer>,
  later: Map<Text, Answer>,
  url: Text,
  section: Text,
  hops: Int,
) {
  require extends(later, earlier)
  claim if landing(earlier, url, hops) is not some(end) or earlier.has(end) or not later.has(end) {
    landing(later, url, hops) == landing(earlier, url, hops)
      and lets_down(later, url, section, hops) == lets_down(earlier, url, section, hops)
  }

  decreases hops

  if hops > 0 and earlier.get(url) is some(:redirect(next)) {
    verdict_stays(earlier, later, next.url, next.section else section, hops - 1)
  }
}

pub fn follow(answers: Map<Text, Answer>, start: Address) -> Trace {
  claim terminates
  claim result.via.size <= 20 and is_trail(answers, start.url, result.via, result.url)
  claim (result.verdict is :unanswered) == not answers.has(result.url)

  // What went wrong at the end of the trail, such as a timeout, is passed on as it is.
  claim if answers.get(result.url) is some(:problem(problem)) {
    result.verdict == :problem(problem)
  }

  // A link never works because of a redirect alone, and a loop is only blamed if there is one.
  claim if result.verdict is :works { answers.get(result.url) is some(:page(_) | :file) }
  claim if answers.get(result.url) is some(:redirect(_)) {
    result.verdict
        == because(if result.via.has(result.url) { :redirect_loop } else { :too_many_redirects })
      and (result.via.has(result.url) or result.via.size == 20)
  }

  claim landing(answers, start.url, 20)
    == if answers.get(result.url) is some(:redirect(_)) { none } else { some(result.url) }

  // A link is called broken if it lets a visitor down, and only then.
  claim (result.verdict is :problem(problem) and is_failing(problem.reason))
    == lets_down(answers, start.url, start.section else "", 20)

  var via = List<Text>(), url = start.url, section = start.section else ""
  loop {
    decreases max_redirects - via.size
    invariant landing(answers, start.url, 20) == landing(answers, url, 20 - via.size)
    invariant lets_down(answers, start.url, start.section else "", 20)
      == lets_down(answers, url, section, 20 - via.size)

    if via.has(url) {
      proof a_loop_lets_down(answers, start.url, via, url, url, section, 20 - via.size)
    }

    answer = answers.get(url) else return Trace { via, url, verdict: :unanswered }
    verdict: Verdict = match answer {
      :page(page) => verdict_on_page(page, section)
      :file => if section.is_empty() { :works } else { because(:unknown_section) }
      :problem(problem) => :problem(problem)
      :redirect(_) if via.has(url) => because(:redirect_loop)
      :redirect(_) if via.size >= max_redirects => because(:too_many_redirects)
      :redirect(next) => {
        via.push(url)
        url = next.url

        // As in a browser, a link keeps its fragment unless the redirect has one of its own.
        if next.section is some(own) { section = own }
        continue
      }
    }

    return Trace { via, url, verdict }
  }
}

// Once a trail has come back on itself, no number of redirects gets a visitor out of it.
proof fn a_loop_lets_down(
  answers: Map<Text, Answer>,
  start: Text,
  via: [Text],
  end: Text,
  url: Text,
  section: Text,
  hops: Int,
) {
  require is_trail(answers, start, via, end) and via.has(end) and via.has(url)
  claim lets_down(answers, url, section, hops) and landing(answers, url, hops) is none
  decreases hops

  if hops > 0 and answers.get(url) is some(:redirect(next)) {
    a_loop_lets_down(answers, start, via, end, next.url, next.section else section, hops - 1)
  }
}

fn verdict_on_page(page: Page, section: Str) -> Verdict {
  if page.has_section(section) { return :works }

  // By convention these fragments are for the page's scripts, which aren't run here.
  is_route = section.starts_with("/") or section.starts_with("!")
  because(if is_route { :unknown_section } else { :missing_section })
}

fn because(reason: Reason) -> Verdict { :problem(Problem { reason }) }
