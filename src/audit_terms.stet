// The terms that the claims about an Audit are written in.
part of audit

spec fn is_queued(pages: Map<Text, Bool>, check: Check) -> Bool {
  check is not :link(link) or (link.page < pages.size and pages.value_at(link.page))
}

// Whether the page at `from` has a link that leads to the page at `to`, after any redirects.
spec fn can_click(answers: Map<Text, Answer>, from: Text, to: Text) -> Bool {
  answers.get(from) is some(:page(contents))
    and answers.get(to) is some(:page(_))
    and any href in contents.hrefs {
      address.resolve(contents.base, href) is :web(start)
        and trace.landing(answers, start.url, 20) == to
    }
}

// Whether a visitor who goes to the home address can click through these pages.
spec fn Audit.is_click_path(self, path: [Text]) -> Bool {
  path.size > 0
    and trace.landing(@answers, @home, 20) == path[0]
    and every at in 1..path.size { can_click(@answers, path[at - 1], path[at]) }
}

spec fn Audit.has_needed(self, url: Text) -> Bool { @answers.has(url) or @waiting.has(url) }

// Whether the finding's page was answered with HTML that has the link, and a timeout at the end of
// its trail is reported as one.
spec fn Audit.bears_out(self, finding: Finding) -> Bool {
  @answers.get(finding.page) is some(:page(contents))
    and contents.hrefs.has(finding.href)
    and finding.path.last() == finding.page
    and if finding.trail.last() is some(end)
        and @answers.get(end) is some(last)
        and answer.is_timeout(last) {
          finding.problem.reason is :timeout
        }
}

// Whether the finding is about the address that its href names on its page, and is for a broken
// link just if that address is invalid or lets a visitor down.
spec fn Audit.judges_fairly(self, finding: Finding) -> Bool {
  some(:page(contents)) = @answers.get(finding.page) else return false
  is_broken = answer.is_failing(finding.problem.reason)
  match address.resolve(contents.base, finding.href) {
    :not_web => false
    :malformed => is_broken and finding.trail.is_empty()
    :unsupported => not is_broken and finding.trail.is_empty()
    :web(start) => finding.trail.last() is some(end)
      and trace.is_trail(@answers, start.url, finding.trail[..finding.trail.size - 1], end)
      and is_broken == trace.lets_down(@answers, start.url, start.section else "", 20)
  }
}
