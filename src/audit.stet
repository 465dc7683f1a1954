// One audit's crawl. It never waits: its owner calls `step` for what to do next, and gives it the
// answers that it needs, in any order.
part audit_terms, audit_lemmas

import json { Json }
import ./address { Address }
import ./answer { Answer, Problem, Reason }
import ./clicks { ClickMap }
import ./page { Page }
import ./parts { Parts, first_match, part_of, takes_in }
import ./site { Site }
import ./trace { Trace }

// `pages` counts every URL that the audit needs, including redirects and other sites' pages. Links
// are checked on the pages that are fewer than `clicks` clicks from home.
pub data Budget { pages: Size, clicks: Size }

// A link or an asset that's broken or unchecked.
pub data Finding {
  page: Text,
  href: Text,
  trail: List<Text>,  // the URL that it names, and then each one that it's redirected to
  problem: Problem,
  path: List<Text>,  // the pages from home to `page`
}

pub type Outcome =
  | complete
  | out_of_pages
  | out_of_clicks
  | out_of_time
  | out_of_memory
  | no_home
  | canceled

pub Outcome is Json

// Why an audit may need no more pages.
pub table Cutoff | reason: Reason | outcome: Outcome {
  pages          | :out_of_pages  | :out_of_pages
  time           | :out_of_time   | :out_of_time
  memory         | :out_of_memory | :out_of_memory
}

pub data Ending { outcome: Outcome, home_problem: Problem? = none }

pub type Step =
  | need(Text)  // The answer for this URL has to be passed to `learn`.
  | found(Finding)
  | working  // There's nothing to tell yet.
  | waiting  // Nothing more can happen before the next `learn`.
  | ended(Ending)

// The calls that can add to an audit's backlog.
pub type Work = learn(url: Str) | stop | step

// A link or an asset, by its page's number in the ClickMap and its position among that page's
// hrefs. Both are checked alike, but an asset is no click.
data Reference { page: Size, index: Size }
type Check = home | reference(Reference)

// A page is entered once it's known to be near enough to home. The audit then answers for its
// references, though they may not be in `to_check` yet.
data SitePage { is_entered: Bool = false }

pub type Audit {
  home: Text,
  site: Site,
  is_site_given: Bool,
  checks_assets: Bool,
  budget: Budget,
  pub readonly parts: Parts,
  answers: Map<Text, Answer> = Map(),
  waiting: Map<Text, List<Check>> = Map(),  // the URLs that are needed, and what each holds up
  pages: Map<Text, SitePage> = Map(),       // in the order of their numbers
  clicks: ClickMap = ClickMap(),
  to_queue: Deque<Size> = Deque(),  // entered pages whose references aren't in `to_check` yet
  to_check: Deque<Check>,
  to_report: Deque<Reference> = Deque(),
  stopped_by: Cutoff? = none,
  ending: Ending = Ending { outcome: :complete },
  reported: ProofOnly<List<(Text, Text, Bool)>> = proof_only([]),  // by `record_of`
}
  claim @answers.size + @waiting.size <= @budget.pages
  claim every url, _ in @waiting { not @answers.has(url) }
  claim every method { @budget == old @budget and @home == old @home }
  claim every method {
    @parts.list == old @parts.list and @checks_assets == old @checks_assets
  }
  claim every pub method except [step] { identical(@parts, old @parts) }

  // The click map starts where home leads, and has only links that are really on its pages.
  claim @clicks.size() == max(@pages.size, 1)
  claim @pages.is_empty()
    or (trace.landing(@answers, @home, 20) == @pages.key_at(0) and @answers.has(@pages.key_at(0)))
  claim every from: Size, to: Size {
    if @clicks.has_link(from, to) {
      from < @pages.size
        and to < @pages.size
        and can_click(@answers, @pages.key_at(from), @pages.key_at(to))
    }
  }

  // Only pages within the budget of clicks are entered, and only their references are checked.
  claim every page in 0..@pages.size {
    if @pages.value_at(page).is_entered { @clicks.clicks_to(page) < @budget.clicks }
  }
  claim every page in @to_queue { page < @pages.size and @pages.value_at(page).is_entered }
  claim every check in @to_check { @is_in_scope(check) }
  claim every _, held_up in @waiting {
    every check in held_up { @is_in_scope(check) }
  }
  claim every reference in @to_report { @is_in_scope(:reference(reference)) }

  // Every page within that budget has been entered. That starts out true, and only the
  // private methods see it otherwise.
  claim every pub method {
    if (old self).has_entered_near_pages() { @has_entered_near_pages() }
  }

  // No reference is forgotten, and nor is the home page.
  claim every url, _ in @pages { @answers.get(url) is some(:page(_)) }
  claim every reference: Reference {
    if @is_in_scope(:reference(reference)) {
      @to_queue.items().has(reference.page)
        or @to_check.items().has(:reference(reference))
        or @has_seen_to(reference)
    }
  }
  claim if @pages.is_empty() and @ending.outcome is :complete {
    @to_check.items().has(:home) or any _, held_up in @waiting { held_up.has(:home) }
  }
  claim every pub method except [step] { @reported == old @reported }

  // An audit never gives up on a home page that it has been given.
  claim every pub method {
    if @ending.outcome is :no_home and old @ending.outcome is not :no_home { not @has_home_page() }
  }

// Unless `site_url` is given, the site is the folder of `home` and that of where it redirects to.
pub fn Audit.new(
  home: Str,
  site_url: Text?,
  budget: Budget,
  take parts: Parts = Parts.empty(),
  checks_assets: Bool = false,
) -> Audit {
  claim result.home == home and result.budget == budget and result.pages_needed() == 0
  claim result.has_entered_near_pages() and result.reported.is_empty()
  claim identical(result.parts, old parts) and result.checks_assets == checks_assets

  site = Site(site_url else home)
  Audit {
    home,
    site,
    is_site_given: site_url is not none,
    checks_assets,
    budget,
    parts,
    to_check: Deque.of([:home]),
  }
}

// How much of `Budget.pages` has been spent.
pub fn Audit.pages_needed(self) -> Int { @answers.size + @waiting.size }

// How many pages have been entered.
pub fn Audit.site_pages(self) -> Int { @pages.count((_, page) => page.is_entered) }

// How many of a page's hrefs the audit checks, from the first on, if the page is in its site.
fn Audit.checks_on(self, contents: Page) -> Size {
  if @checks_assets { contents.hrefs.size } else { contents.link_count }
}

// How many references are queued, to be checked or reported.
pub fn Audit.backlog(self) -> Int { @to_check.size + @to_report.size }

// How many this call would add to that, so that the audit's owner can first see that there's room.
pub fn Audit.checks_queued_by(self, work: Work) -> Int {
  match work {
    :learn(url) => @waiting.get(url)?.size else 0
    :stop => {
      var count = 0
      for _, held_up in @waiting { count += held_up.size }
      count
    }
    :step => if @to_queue.first() is some(page) { @checks_on(@contents(page)) } else { 0 }
  }
}

// Does nothing unless the audit is waiting for this URL.
pub fn Audit.learn(edit self, url: Str, take answer: Answer) {
  claim @pages_needed() == old @pages_needed() and @stopped_by == old @stopped_by
  claim every other: Text { @has_needed(other) == (old self).has_needed(other) }
  claim every other: Text {
    identical(
      @answers.get(other),
      if other == url and (old @waiting).has(url) {
        some(old answer)
      } else {
        (old @answers).get(other)
      },
    )
  }

  held_up = @waiting.swap_remove(url) else return
  @answers[url] = answer
  proof other_fates_stay(old @answers, @answers, @home, url)

  for at, check in held_up {
    invariant @to_check.items() == (old @to_check).items() + held_up[..at]

    @to_check.push_back(check)
  }
}

// Gives up on the answers that haven't come. The audit then reports what it can, and ends.
pub fn Audit.stop(edit self, cutoff: Cutoff) {
  claim @pages_needed() == old @pages_needed() and @stopped_by is not none
  claim every url: Text { @has_needed(url) == (old self).has_needed(url) }

  // Giving up on an answer never makes a link broken.
  claim every url, given in @answers {
    identical((old @answers).get(url), some(given))
      or (given is :problem(_) and not answer.is_failure(given))
  }

  if @stopped_by is not none { return }
  @stopped_by = cutoff
  for url in @waiting.keys() {
    @ending.outcome = cutoff.outcome
    @learn(url, :problem(Problem { reason: cutoff.reason }))
  }
}

fn Audit.cutoff(self) -> Cutoff? {
  if @stopped_by is none and @pages_needed() >= @budget.pages { :pages } else { @stopped_by }
}

// Does one reference's worth of work. Checks come before reports, so that a report's path takes in
// everything that the audit has learned.
pub fn Audit.step(edit self) -> Step {
  // Each need is for a new URL and is counted, and a stopped audit has none.
  claim @pages_needed() == old @pages_needed() + if result is :need(_) { 1 } else { 0 }
  claim if result is :need(url) {
    @has_needed(url) and not (old self).has_needed(url) and @stopped_by is none
  }

  claim every url: Text {
    if (old self).has_needed(url) { @has_needed(url) }
  }

  // No page's references are queued unannounced.
  claim @backlog() <= (old self).backlog() + (old self).checks_queued_by(:step)

  // Nothing is needed without cause, so an asset costs nothing to an audit that doesn't check it.
  claim if result is :need(url) { (old self).has_cause_to_need(url) }

  // It's counted against its part too, unless the home address leads to it. `Parts` keeps that
  // count within the part's ration.
  claim every part in 0..@parts.list.size {
    @parts.tallies[part].pages
      == (old @parts).tallies[part].pages
        + if result is :need(url) and @is_in_part(url, part) { 1 } else { 0 }
  }

  claim @stopped_by == old @stopped_by and identical(@answers, old @answers)

  // A finding is true of its page, and its path is real, shortest and within the budget.
  claim if result is :found(finding) {
    @bears_out(finding) and @judges_fairly(finding) and @is_click_path(finding.path)
  }

  claim if result is :found(finding) and (old self).has_entered_near_pages() {
    @is_shortest(finding.path.size, finding.page)
  }

  claim if result is :found(finding) { finding.path.size <= @budget.clicks }

  claim before Audit.check_reference(audit, reference) {
    audit.clicks.clicks_to(reference.page) < audit.budget.clicks
  }

  claim if result is :ended(ending) and ending.outcome is :complete { @has_covered_site() }
  claim if result is :ended(ending) and ending.outcome is :no_home { @ending.outcome is :no_home }

  claim @reported
    == old @reported + if result is :found(finding) { [record_of(finding)] } else { [] }

  if @to_queue.first() is some(page) {
    @queue_references(page)
    _ = @to_queue.pop_front()
    return :working
  }

  // A check or a report leaves its queue last, so that the type's claims hold while it's worked on.
  if @to_check.first() is some(check) {
    step = match check {
      :home => @check_home()
      :reference(reference) => @check_reference(reference)
    }

    _ = @to_check.pop_front()
    return step
  }

  if @to_report.first() is some(reference) {
    finding = @finding_for(reference)
    @reported = proof_only(@reported + [record_of(finding)])
    _ = @to_report.pop_front()
    proof no_path_is_shorter(self, reference.page)
    return :found(finding)
  }

  if not @waiting.is_empty() { return :waiting }
  ending = @final_ending()
  if ending.outcome is :complete {
    proof site_is_covered(self)
  }

  :ended(ending)
}

fn Audit.check_home(edit self) -> Step {
  require @pages.is_empty()
  claim @has_only_spent(old self, result)
  claim if @has_home_page() { not @pages.is_empty() and @ending == old @ending }
  claim @has_entered_near_pages()
  claim identical(@to_check, old @to_check) and identical(@to_report, old @to_report)
  claim not @pages.is_empty()
    or @ending.outcome is not :complete
    or any _, held_up in @waiting { held_up.has(:home) }

  // The URLs on the way are in no part, and cost nothing later, since they've been needed by then.
  // A redirect may name a section, but all that matters of a home page is that it's there.
  found = trace.follow(@answers, Address { url: @home })
  if @is_page(found.url) {
    if not @is_site_given { @site.add_folder_of(found.url) }
    @pages[found.url] = SitePage {}
    @enter(0)
    return :working
  }

  home_problem: Problem? = match found.verdict {
    :unanswered => {
      cutoff = @refusal_of(found.url) else return @wait_for(found.url, :home)
      Problem { reason: cutoff.reason }
    }
    :problem(problem) if @answers[found.url] is not :file => problem
    else => none
  }

  @ending = if home_problem?.reason == :out_of_memory {
    Ending { outcome: :out_of_memory }  // The fault is the server's, and not the home page's.
  } else {
    Ending { outcome: :no_home, home_problem }
  }

  :working
}

fn Audit.check_reference(edit self, reference: Reference) -> Step {
  proved require @is_in_scope(:reference(reference))
  claim if (old self).has_entered_near_pages() { @has_entered_near_pages() }
  claim identical(@to_check, old @to_check) and @has_seen_to(reference)
  claim @to_report.size <= old @to_report.size + 1
  claim @has_only_spent(old self, result)
  claim if @ending.outcome is :no_home { old @ending.outcome is :no_home }

  match @target_of(reference) {
    :not_web => {}
    :malformed | :local_file | :unsupported => @to_report.push_back(reference)
    :web(start) => {
      found = trace.follow(@answers, start)
      spec fate = fate_of(@answers, @pages.key_at(reference.page), reference.index)
      spec to = if @is_page(found.url) and not @is_asset(reference) {
        some(found.url)
      } else {
        none
      }

      prove match fate {
        :awaits(url) => url == found.url and found.verdict is :unanswered
        :to_report(_, _, target) => target == to and found.verdict is :problem(_)
        :other(target) => target == to
      }

      if found.verdict is :unanswered {
        // A full part comes before the audit's own limits.
        part = @part_to_charge(found.url)
        if part is some(full) and @parts.is_full(full) {
          @parts.count_skip(full, reference.page, reference.index)
          return :working
        }

        check = Check.reference(reference)
        cutoff = @refusal_of(found.url) else return @wait_for(found.url, check, part)
        @ending.outcome = cutoff.outcome
      }

      // A link to a missing section still leads to its page, but nobody can click on an asset.
      if @is_page(found.url) and not @is_asset(reference) { @add_click(reference.page, found.url) }
      if found.verdict is not :works { @to_report.push_back(reference) }
    }
  }

  :working
}

// The part that this unanswered URL would be counted against. One that's awaited already has been.
fn Audit.part_to_charge(self, url: Str) -> Size? {
  if @waiting.has(url) { none } else { part_of(@parts.list, url) }
}

// Why the audit can't wait for this unanswered URL, if it can't.
fn Audit.refusal_of(self, url: Str) -> Cutoff? {
  cutoff = try @cutoff()
  if @waiting.has(url) { none } else { cutoff }
}

// Holds a check until the URL is answered. A URL that's new is counted against its `part`.
fn Audit.wait_for(edit self, url: Str, check: Check, part: Size? = none) -> Step {
  proved require not @answers.has(url) and @refusal_of(url) is none and @is_in_scope(check)
  proved require part is not some(open) or (open < @parts.list.size and not @parts.is_full(open))
  proved require @pages.is_empty() or @waiting.has(url) or part == first_match(@parts.list, url)

  if edit @waiting.get(url) is some(held_up) {
    held_up.push(check)
    return :working
  }

  @waiting[url] = [check]
  if part is some(open) { @parts.count_page(open) }
  :need(url)
}

fn Audit.add_click(edit self, from: Size, url: Str) {
  proved require from < @pages.size and can_click(@answers, @pages.key_at(from), url)
  proved require @pages.value_at(from).is_entered
  claim if (old self).has_entered_near_pages() { @has_entered_near_pages() }
  claim from < @pages.size and @pages.value_at(from).is_entered and @has_mapped(from, url)
  claim @pages.key_at(from) == (old @pages).key_at(from)
  claim identical(self, Audit { ..old self, pages: @pages, clicks: @clicks, to_queue: @to_queue })

  if @pages.position(url) is some(known) {
    closer = @clicks.add_link(from, known)
    for at, page in closer {
      invariant every each in 0..@pages.size {
        if (old self).has_entered_near_pages() and @clicks.clicks_to(each) < @budget.clicks {
          @pages.value_at(each).is_entered or closer[at..].has(each)
        }
      }

      @enter(page)
    }
  } else if takes_in(@parts.list, url) else @site.has(url) {
    @pages[url] = SitePage {}
    @enter(@clicks.add_page(from))
  }
}

// Takes on a page's references, the first time that it's near enough to home.
fn Audit.enter(edit self, page: Size) {
  claim identical(self, Audit { ..old self, pages: @pages, to_queue: @to_queue })
  claim @pages.size == old @pages.size
  claim every url: Text { @pages.position(url) == (old @pages).position(url) }
  claim every other in 0..@pages.size {
    @pages.key_at(other) == (old @pages).key_at(other)
      and @pages.value_at(other).is_entered
        == ((old @pages).value_at(other).is_entered
          or (other == page and @clicks.clicks_to(page) < @budget.clicks))
  }

  if @pages.value_at(page).is_entered or @clicks.clicks_to(page) >= @budget.clicks { return }
  @pages.value_at(page).is_entered = true
  @to_queue.push_back(page)
}

fn Audit.queue_references(edit self, page: Size) {
  proved require page < @pages.size and @pages.value_at(page).is_entered
  claim identical(self, Audit { ..old self, to_check: @to_check })
  claim @to_check.size == old @to_check.size + @checks_on(@contents(page))
  claim every reference: Reference {
    if reference.page == page and @is_in_scope(:reference(reference)) {
      @to_check.items().has(:reference(reference))
    }
  }

  count = @checks_on(@contents(page))
  for index in 0..count {
    invariant (old @to_check).items().is_prefix_of(@to_check.items())
    invariant every done in 0..index {
      @to_check.items().has(:reference(Reference { page, index: done }))
    }

    @to_check.push_back(:reference(Reference { page, index }))
  }

  // The page's references are all in the queue.
  prove every reference: Reference {
    if reference.page == page and reference.index < count {
      @to_check.items().has(:reference(reference))
    }
  }
}

// Traces the reference again, since a queue of whole findings could be far larger than their pages.
fn Audit.finding_for(self, reference: Reference) -> Finding {
  proved require @is_in_scope(:reference(reference))
  claim @bears_out(result) and @judges_fairly(result) and @is_click_path(result.path)
  claim result.page == @pages.key_at(reference.page)
  claim if fate_of(@answers, result.page, reference.index) is :to_report(href, is_broken, _) {
    record_of(result) == (result.page, href, is_broken)
  }

  claim result.path.size <= @clicks.clicks_to(reference.page) + 1

  var trail = List<Text>()
  problem = match @target_of(reference) {
    :malformed | :local_file => Problem { reason: :bad_address }
    :unsupported => Problem { reason: :unsupported_address }
    :not_web => panic("such a reference is never reported")
    :web(start) => {
      found = trace.follow(@answers, start)
      trail = found.via + [found.url]
      match found.verdict {
        :problem(cause) => cause
        :unanswered => Problem { reason: @cutoff()?.reason else panic("a cutoff is for good") }
        :works => panic("an answer never changes")
      }
    }
  }

  Finding {
    page: @pages.key_at(reference.page),
    href: @contents(reference.page).hrefs[reference.index],
    trail,
    problem,
    path: @clicks.path_to(reference.page).map(page => copy @pages.key_at(page)),
  }
}

fn Audit.final_ending(self) -> Ending {
  claim if result.outcome is :complete {
    @ending.outcome is :complete and every page in 0..@pages.size { @is_entered_or_empty(page) }
  }

  if @ending.outcome is not :complete { return @ending }
  for page in 0..@pages.size {
    is_cut_off = not @pages.value_at(page).is_entered and @checks_on(@contents(page)) > 0
    if is_cut_off { return Ending { outcome: :out_of_clicks } }
  }

  @ending
}

fn Audit.target_of(self, reference: Reference) -> address.Target {
  contents = @contents(reference.page)
  contents.resolve(contents.hrefs[reference.index])
}

fn Audit.is_asset(self, reference: Reference) -> Bool {
  reference.index >= @contents(reference.page).link_count
}

fn Audit.is_page(self, url: Str) -> Bool { @answers.get(url) is some(:page(_)) }

fn Audit.contents(self, page: Size) -> read Page {
  :page(contents) = @answers[@pages.key_at(page)] else panic("only HTML pages get a number")
  contents.value
}
