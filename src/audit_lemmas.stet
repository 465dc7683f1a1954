// Why the claims about an Audit hold. Only the prover needs these.
part of audit

proof fn fate_stays(earlier: Map<Text, Answer>, later: Map<Text, Answer>, page: Text, index: Int) {
  require trace.extends(later, earlier)
  claim if earlier.has(page)
      and (fate_of(earlier, page, index) is not :awaits(url) or not later.has(url)) {
    fate_of(later, page, index) == fate_of(earlier, page, index)
  }

  if earlier.get(page) is some(:page(contents))
      and contents.hrefs.get(index) is some(href)
      and contents.resolve(href) is :web(start) {
    trace.verdict_stays(earlier, later, start.url, start.section else "", 20)
  }
}

// A new answer only changes the references that were waiting for it.
proof fn other_fates_stay(
  earlier: Map<Text, Answer>,
  later: Map<Text, Answer>,
  home: Text,
  url: Text,
) {
  require trace.extends(later, earlier)
    and every other, _ in later { other == url or earlier.has(other) }
  claim if trace.landing(earlier, home, 20) is some(end) and earlier.has(end) {
    trace.landing(later, home, 20) == end
  }

  claim every page: Text, index: Int {
    if earlier.has(page)
        and (fate_of(earlier, page, index) is not :awaits(awaited) or awaited != url) {
      fate_of(later, page, index) == fate_of(earlier, page, index)
    }
  } by {
    fate_stays(earlier, later, page, index)
  }

  trace.verdict_stays(earlier, later, home, "", 20)
}

// With nothing left to check, the map has each path through the pages that were entered.
proof fn path_is_mapped(audit: Audit, path: [Text]) {
  require audit.has_no_checks_left() and not audit.pages.is_empty() and audit.is_site_path(path)
  require every page in 0..audit.pages.size {
    if audit.clicks.clicks_to(page) < path.size - 1 { audit.is_entered_or_empty(page) }
  }

  claim audit.pages.position(path[path.size - 1]) is some(page)
    and audit.clicks.clicks_to(page) < path.size

  if path.size > 1 {
    path_is_mapped(audit, path[..path.size - 1])
    from = path[path.size - 2]
    to = path[path.size - 1]
    if audit.pages.position(from) is some(page)
        and audit.answers.get(from) is some(:page(contents)) {
      prove every index in 0..contents.link_count {
        if fate_of(audit.answers, from, index).leads_to(to) { audit.has_mapped(page, to) }
      } by {
        prove audit.has_seen_to(Reference { page, index })
      }
    }
  }
}

// Once an audit has nothing left to do, it has covered each page that it has read.
proof fn page_is_covered(audit: Audit, url: Text) {
  require audit.has_no_checks_left() and audit.to_report.is_empty() and audit.waiting.is_empty()
  require audit.ending.outcome is :complete
  require audit.pages.position(url) is some(page) and audit.is_entered_or_empty(page)
  claim audit.has_covered(url)
}

proof fn site_is_covered(audit: Audit) {
  require audit.has_no_checks_left() and audit.to_report.is_empty() and audit.waiting.is_empty()
  require audit.ending.outcome is :complete
  require every page in 0..audit.pages.size { audit.is_entered_or_empty(page) }
  claim audit.has_covered_site()

  prove every path: List<Text> {
    if audit.is_site_path(path) { audit.has_covered(path[path.size - 1]) }
  } by {
    path_is_mapped(audit, path)
    page_is_covered(audit, path[path.size - 1])
  }
}

// A shorter path would be within the budget of clicks, and so would be in the map.
proof fn no_path_is_shorter(audit: Audit, page: Size) {
  require audit.has_no_checks_left()
    and page < audit.pages.size
    and audit.pages.value_at(page).is_entered
  claim if audit.has_entered_near_pages() {
    audit.is_shortest(audit.clicks.clicks_to(page) + 1, audit.pages.key_at(page))
  }

  prove every path: List<Text> {
    if audit.has_entered_near_pages()
        and audit.is_site_path(path)
        and path[path.size - 1] == audit.pages.key_at(page)
        and path.size <= audit.budget.clicks {
      audit.clicks.clicks_to(page) < path.size
    }
  } by {
    path_is_mapped(audit, path)
  }
}
