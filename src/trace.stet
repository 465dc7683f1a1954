// Follows a link through the answers that have come so far, and says whether it works.
import ./address { Address }
import ./answer { Answer, Problem, Reason }
import ./page { Page }

// Browsers give up after this many too.
const max_redirects = 20

// `via` has the URLs that redirected, in order, and `url` is where they led.
pub data Trace { via: List<Text>, url: Text, verdict: Verdict }

pub type Verdict =
  | unanswered  // The verdict depends on the answer for the trace's `url`.
  | works
  | problem(Problem)

pub fn follow(answers: Map<Text, Answer>, start: Address) -> Trace {
  var via = List<Text>(), url = start.url, section = start.section else ""
  loop {
    answer = answers.get(url) else return Trace { via, url, verdict: :unanswered }
    verdict: Verdict = match answer {
      :page(page) => verdict_on_page(page, section)
      :file => if section.is_empty() { :works } else { because(:unknown_section) }
      :problem(problem) => :problem(problem)
      :redirect(_) if via.has(url) => because(:redirect_loop)
      :redirect(_) if via.size >= max_redirects => because(:too_many_redirects)
      :redirect(next) => {
        via.push(url)
        url = next.url

        // As in a browser, a link keeps its fragment unless the redirect has one of its own.
        if next.section is some(own) { section = own }
        continue
      }
    }

    return Trace { via, url, verdict }
  }
}

fn verdict_on_page(page: Page, section: Str) -> Verdict {
  if page.has_section(section) { return :works }

  // By convention these fragments are for the page's scripts, which aren't run here.
  is_route = section.starts_with("/") or section.starts_with("!")
  because(if is_route { :unknown_section } else { :missing_section })
}

fn because(reason: Reason) -> Verdict { :problem(Problem { reason }) }
