// The terms that the claims about an Audit are written in.
part of audit

// The hrefs that an audit answers for on a page: its links, and its assets if they were asked for.
spec fn hrefs_for(contents: Page, checks_assets: Bool) -> [Text] {
  if checks_assets { contents.hrefs[..] } else { contents.hrefs[..contents.link_count] }
}

// Whether it's one of those hrefs, on a page that has been entered.
spec fn Audit.is_in_scope(self, check: Check) -> Bool {
  check is not :reference(reference)
    or (reference.page < @pages.size
      and @pages.value_at(reference.page).is_entered
      and @answers.get(@pages.key_at(reference.page)) is some(:page(contents))
      and reference.index < hrefs_for(contents, @checks_assets).size)
}

spec fn Audit.has_no_checks_left(self) -> Bool { @to_queue.is_empty() and @to_check.is_empty() }

// Whether the page at `from` has a link that leads to the page at `to`, after any redirects.
spec fn can_click(answers: Map<Text, Answer>, from: Text, to: Text) -> Bool {
  answers.get(from) is some(:page(contents))
    and any index in 0..contents.link_count { fate_of(answers, from, index).leads_to(to) }
}

// Whether the answers so far lead from the home address to a page of HTML.
spec fn Audit.has_home_page(self) -> Bool {
  trace.landing(@answers, @home, 20) is some(url) and @answers.get(url) is some(:page(_))
}

// Whether a visitor who goes to the home address can click through these pages.
spec fn Audit.is_click_path(self, path: [Text]) -> Bool {
  path.size > 0
    and trace.landing(@answers, @home, 20) == path[0]
    and every at in 1..path.size { can_click(@answers, path[at - 1], path[at]) }
}

spec fn Audit.has_needed(self, url: Text) -> Bool { @answers.has(url) or @waiting.has(url) }

// Whether the answers so far lead to this unanswered URL, from the home address or from an href
// that the audit is to check.
spec fn Audit.has_cause_to_need(self, url: Text) -> Bool {
  opaque

  trace.landing(@answers, @home, 20) == url or any reference: Reference {
    @is_in_scope(:reference(reference))
      and fate_of(@answers, @pages.key_at(reference.page), reference.index) == :awaits(url)
  }
}

// For a URL that has no answer yet. The URLs that the home address leads to are in no part.
spec fn Audit.is_in_part(self, url: Text, part: Int) -> Bool {
  trace.landing(@answers, @home, 20) != url and first_match(@parts.list, url) == part
}

// Whether a check took this step from `earlier`, and needed and counted just the URL that it names.
spec fn Audit.has_only_spent(self, earlier: Audit, step: Step) -> Bool {
  step is :need(_) | :working
    and (step is not :need(url) or earlier.has_cause_to_need(url))
    and @pages_needed() == earlier.pages_needed() + (if step is :need(_) { 1 } else { 0 })
    and (every url: Text {
      @has_needed(url) == (earlier.has_needed(url) or (step is :need(needed) and needed == url))
    })
    and @parts.list.size == earlier.parts.list.size
    and every part in 0..@parts.list.size {
      @parts.tallies[part].pages
        == earlier.parts.tallies[part].pages
          + if step is :need(url) and @is_in_part(url, part) { 1 } else { 0 }
    }
}

// Whether the finding's page was answered with HTML that has the link, or the asset if the audit
// checks those, and a timeout at the end of its trail is reported as one.
spec fn Audit.bears_out(self, finding: Finding) -> Bool {
  @answers.get(finding.page) is some(:page(contents))
    and hrefs_for(contents, @checks_assets).has(finding.href)
    and finding.path.last() == finding.page
    and if finding.trail.last() is some(end)
        and @answers.get(end) is some(last)
        and answer.is_timeout(last) {
          finding.problem.reason is :timeout
        }
}

// Whether the finding is about the address that its href names on its page, and is for a broken
// link just if that address is invalid, is a local file's or lets a visitor down.
spec fn Audit.judges_fairly(self, finding: Finding) -> Bool {
  some(:page(contents)) = @answers.get(finding.page) else return false
  is_broken = answer.is_failing(finding.problem.reason)
  match contents.resolve(finding.href) {
    :not_web => false
    :malformed | :local_file => is_broken and finding.trail.is_empty()
    :unsupported => not is_broken and finding.trail.is_empty()
    :web(start) => finding.trail.last() is some(end)
      and trace.is_trail(@answers, start.url, finding.trail[..finding.trail.size - 1], end)
      and is_broken == trace.lets_down(@answers, start.url, start.section else "", 20)
  }
}

// What the answers so far say of a reference. One that's broken or has timed out is to be reported.
// `to` is the HTML page that a click on it leads to, and so is none for an asset.
spec type Fate = awaits(Text) | to_report(href: Text, is_broken: Bool, to: Text?) | other(to: Text?)

spec fn Fate.leads_to(self, page: Text) -> Bool {
  self is :to_report(_, _, to) | :other(to) and to == page
}

// The fate of the reference at this position on this page.
spec fn fate_of(answers: Map<Text, Answer>, page: Text, index: Int) -> Fate {
  opaque

  claim if result is :awaits(url) { not answers.has(url) }

  some(:page(contents)) = answers.get(page) else return :other(none)
  href = contents.hrefs.get(index) else return :other(none)
  match contents.resolve(href) {
    :not_web | :unsupported => :other(none)
    :malformed | :local_file => :to_report(href, true, none)
    :web(start) => {
      end = trace.landing(answers, start.url, 20)
      if end is some(url) and not answers.has(url) { return :awaits(url) }
      is_to_page = end is some(url) and answers.get(url) is some(:page(_))
      to = if is_to_page and index < contents.link_count { end } else { none }
      if trace.lets_down(answers, start.url, start.section else "", 20) {
        :to_report(href, true, to)
      } else if end is some(url) and answers.get(url) is some(last) and answer.is_timeout(last) {
        :to_report(href, false, to)
      } else {
        :other(to)
      }
    }
  }
}

// Whether the audit has done all that it can for this reference, until more answers come.
spec fn Audit.has_seen_to(self, reference: Reference) -> Bool {
  page = @pages.key_at(reference.page)
  match fate_of(@answers, page, reference.index) {
    :awaits(url) => if @waiting.get(url) is some(held_up) {
      held_up.has(:reference(reference))
    } else {
      @parts.has_skipped(reference.page, reference.index, url)
        or ((@stopped_by is not none or @answers.size + @waiting.size >= @budget.pages)
          and @ending.outcome is not :complete)
    }
    :to_report(href, is_broken, to) => (@to_report.items().has(reference)
        or @reported.has((page, href, is_broken)))
      and @has_mapped(reference.page, to)
    :other(to) => @has_mapped(reference.page, to)
  }
}

// Whether the click map has this link, if it's to a page of the site.
spec fn Audit.has_mapped(self, from: Int, to: Text?) -> Bool {
  to is not some(url)
    or not is_on_site(@site, @parts.list, url)
    or (@pages.position(url) is some(number) and @clicks.has_link(from, number))
}

spec fn is_on_site(site: Site, list: [parts.Part], url: Text) -> Bool {
  opaque

  url.size <= Size.max_items() and (takes_in(list, url) else site.has(url))
}

// Whether the page has been entered, or has no hrefs that the audit would answer for.
spec fn Audit.is_entered_or_empty(self, page: Int) -> Bool {
  @pages.value_at(page).is_entered
    or (@answers.get(@pages.key_at(page)) is some(:page(contents))
      and hrefs_for(contents, @checks_assets).is_empty())
}

// Whether this is a click path that stays inside the site.
spec fn Audit.is_site_path(self, path: [Text]) -> Bool {
  @is_click_path(path) and every at in 1..path.size { is_on_site(@site, @parts.list, path[at]) }
}

// Whether no way of clicking to the page, by the answers so far, has fewer pages than this.
spec fn Audit.is_shortest(self, size: Int, page: Text) -> Bool {
  every other: List<Text> {
    if @is_site_path(other) and other[other.size - 1] == page { size <= other.size }
  }
}

spec fn Audit.has_entered_near_pages(self) -> Bool {
  every page in 0..@pages.size {
    if @clicks.clicks_to(page) < @budget.clicks { @pages.value_at(page).is_entered }
  }
}

// Whether each of the page's links, and each asset if the audit checks those, has been followed to
// its end, and reported if it's broken or has timed out, or else has been skipped.
spec fn Audit.has_covered(self, page: Text) -> Bool {
  @answers.get(page) is some(:page(contents))
    and every index in 0..hrefs_for(contents, @checks_assets).size {
      match fate_of(@answers, page, index) {
        :awaits(url) =>
          @pages.position(page) is some(number) and @parts.has_skipped(number, index, url)
        :to_report(href, is_broken, _) => @reported.has((page, href, is_broken))
        :other(_) => true
      }
    }
}

// Whether the audit has had a home page, and has covered every page that's linked from there.
spec fn Audit.has_covered_site(self) -> Bool {
  not @pages.is_empty() and every path: List<Text> {
    if @is_site_path(path) { @has_covered(path[path.size - 1]) }
  }
}

// What `Audit.reported` keeps of a finding: its page, its href and whether it says broken.
spec fn record_of(finding: Finding) -> (Text, Text, Bool) {
  (finding.page, finding.href, answer.is_failing(finding.problem.reason))
}
