// Random small webs, and a plain model of what an audit should find in them. The model works on
// numbers, and calls nothing of the server's.
import random

pub const site_count = 3
const places_per_site = 6
pub const place_count = site_count * places_per_site

// How a page names an address. All but an anchor are assets.
pub type Element = anchor | picture | script | stylesheet

// Every page that has a section calls it "fees".
pub data Link { to: Int, is_to_section: Bool, element: Element = :anchor }

pub type Place =
  | html(links: List<Link>, has_section: Bool)
  | moved(to: Int)
  | gone
  | slow
  | unknown  // An audit has had no answer for it.
  | skipped  // An audit may not ask for it, since its part is full.

pub data Web { places: List<Place> }

// The places that a part's pattern fits.
pub type Region = place(Int) | site(Int) | host(Text) | everywhere

pub data Part { region: Region, max_pages: Int?, links: Bool? }

// What an audit is to cover. Unless its site is given, that takes in where its home redirects to.
pub data Scope {
  site: Int,
  is_site_given: Bool = false,
  parts: List<Part> = [],
  has_assets: Bool = false,
}

pub fn home_of(site: Int) -> Int { site * places_per_site }

pub fn site_of(place: Int) -> Int { place / places_per_site }

// The first two sites share a host.
pub fn host_of(place: Int) -> Text {
  if site_of(place) < 2 { "uni.edu" } else { "lib.edu" }
}

pub fn url_of(place: Int) -> Text { "https://{host_of(place)}/site{site_of(place)}/{place}.html" }

pub fn place_at(url: Str) -> Int {
  List.filled_by(place_count, url_of).find(url) else panic("{url} isn't on this web")
}

pub table pattern_of(region: Region) -> Text {
  :place(place) => "*/{place}.html"
  :site(site)   => "*.edu/site{site}/*"
  :host(host)   => "http://{host}/*"
  :everywhere   => "*"
}

table is_in(region: Region, place: Int) -> Bool {
  :place(only) | _ => place == only
  :site(site)  | _ => site_of(place) == site
  :host(host)  | _ => host_of(place) == host
  :everywhere  | _ => true
}

pub fn href_of(from: Int, link: Link) -> Text {
  url = if site_of(from) == site_of(link.to) { "{link.to}.html" } else { url_of(link.to) }
  if link.is_to_section { "{url}#fees" } else { url }
}

table tag_of(element: Element, href: Str) -> Text {
  :anchor     | _ => "<a href='{href}'>more</a>"
  :picture    | _ => "<img src='{href}'>"
  :script     | _ => "<script src='{href}'></script>"
  :stylesheet | _ => "<link rel=stylesheet href='{href}'>"
}

pub fn html_of(place: Int, links: [Link], has_section: Bool) -> Text {
  tags = links.map(link => tag_of(link.element, href_of(place, link))).join(" ")
  if has_section { "<h2 id=fees>Fees</h2>{tags}" } else { tags }
}

pub fn generate(edit rng: random.Rng) -> Web {
  Web { places: List.filled_by(place_count, place => generate_place(edit rng, place)) }
}

pub fn generate_place(edit rng: random.Rng, place: Int) -> Place {
  var kind = rng.below(10)

  // A home that doesn't redirect is usually a page, or few audits would get anywhere.
  if place == home_of(site_of(place)) and kind > 2 and rng.chance(0.7) { kind = 9 }
  match kind {
    0 | 1 | 2 => :moved(near(edit rng, place))
    3 => :gone
    4 => :slow
    else => {
      var links = List<Link>()
      for _ in 0..if rng.chance(0.1) { 0 } else { rng.between(1, 4) } {
        links.push(generate_link(edit rng, place, :anchor))
      }

      for element in [Element.picture, Element.script, Element.stylesheet] {
        if rng.chance(0.4) { links.push(generate_link(edit rng, place, element)) }
      }

      rng.shuffle(edit links)
      :html(links, rng.chance(0.5))
    }
  }
}

fn generate_link(edit rng: random.Rng, place: Int, element: Element) -> Link {
  Link { to: near(edit rng, place), is_to_section: rng.chance(0.3), element }
}

pub fn generate_part(edit rng: random.Rng, site: Int) -> Part {
  place = near(edit rng, home_of(site))
  regions: List<Region> = [:place(place), :site(site_of(place)), :host(host_of(place)), :everywhere]
  Part {
    region: regions[rng.below(regions.size)],
    max_pages: if rng.chance(0.7) { rng.below(4) } else { none },
    links: if rng.chance(0.5) { rng.chance(0.7) } else { none },
  }
}

fn near(edit rng: random.Rng, place: Int) -> Int {
  if rng.chance(0.25) { return rng.below(place_count) }
  home_of(site_of(place)) + rng.below(places_per_site)
}

// The web, to someone who has only had these answers.
pub fn known_from(answers: Map<Int, Place>) -> Web {
  Web { places: List.filled_by(place_count, at => answers.get(at) else :unknown) }
}

// The places that a visitor passes through, up to the first that's repeated.
fn Web.trail(self, start: Int) -> List<Int> {
  var trail = List<Int>(), place = start
  while @places[place] is :moved(to) and not trail.has(place) {
    trail.push(place)
    place = to
  }

  trail + [place]
}

// Where a visitor ends up. It's none in a loop.
fn Web.landing(self, start: Int) -> Int? {
  place = try @trail(start).last()
  if @places[place] is :moved(_) { none } else { place }
}

fn Web.links_on(self, place: Int) -> List<Link> {
  if @places[place] is :html(links, _) { links } else { [] }
}

// The links and assets that an audit checks, if it checks this page.
fn Web.checks_on(self, scope: Scope, place: Int) -> List<Link> {
  @links_on(place).filter(link => link.element is :anchor or scope.has_assets)
}

pub fn Web.can_click(self, from: Int, to: Int) -> Bool {
  @links_on(from).any(link => link.element is :anchor and @landing(link.to) == to)
}

// The page that a site's home address leads to, if any.
pub fn Web.home_page(self, site: Int) -> Int? {
  place = try @landing(home_of(site))
  if @places[place] is :html(_, _) { place } else { none }
}

// Why a site has no home page.
fn Web.home_fault(self, site: Int) -> Text? {
  (try @fault_in(Link { to: home_of(site), is_to_section: false })).1
}

// The position of the part that a place is in.
fn Web.part_of(self, scope: Scope, place: Int) -> Int? {
  if @trail(home_of(scope.site)).has(place) { return none }
  scope.parts.find_where(part => is_in(part.region, place))
}

// How many of the places that an audit has needed are in this part.
pub fn Web.pages_in(self, scope: Scope, part: Int, needs: Set<Int>) -> Int {
  needs.count(place => @part_of(scope, place) == part)
}

// The web, to an audit that has needed these places.
pub fn Web.rationed(self, scope: Scope, needs: Set<Int>) -> Web {
  places = List.filled_by(place_count, place => {
    is_skipped = not needs.has(place)
      and @part_of(scope, place) is some(part)
      and scope.parts[part].max_pages == @pages_in(scope, part, needs)
    if is_skipped { :skipped } else { @places[place] }
  })

  Web { places }
}

// How many links this part stops.
pub fn Web.skipped_by(self, scope: Scope, max_clicks: Int, part: Int) -> Int {
  stopped = @links_to_check(scope, max_clicks).filter(
    ((_, link)) => @landing(link.to) is some(end)
      and @places[end] is :skipped
      and @part_of(scope, end) == part
  )
  Set.of(stopped.map(((page, link)) => (page, href_of(page, link)))).size
}

// The fewest clicks to each of a site's pages, without leaving the site.
pub fn Web.clicks(self, scope: Scope) -> Map<Int, Int> {
  home = @home_page(scope.site) else return Map()
  var clicks = Map.of_pairs([(home, 0)])
  for round in 0..place_count {
    for from in clicks.filter((_, count) => count == round).keys() {
      for to in 0..place_count {
        var is_in_site =
          site_of(to) == scope.site or (site_of(to) == site_of(home) and not scope.is_site_given)
        if @part_of(scope, to) is some(part) and scope.parts[part].links is some(links) {
          is_in_site = links
        }

        if is_in_site
            and @places[to] is :html(_, _)
            and not clicks.has(to)
            and @can_click(from, to) {
          clicks[to] = round + 1
        }
      }
    }
  }

  clicks
}

pub fn Web.pages_to_check(self, scope: Scope, max_clicks: Int) -> List<Int> {
  @clicks(scope).filter((_, clicks) => clicks < max_clicks).keys()
}

fn Web.links_to_check(self, scope: Scope, max_clicks: Int) -> List<(Int, Link)> {
  pages = @pages_to_check(scope, max_clicks)
  pages.flat_map(page => @checks_on(scope, page).map(link => (page, link)))
}

// What an audit should report, each as "KIND PAGE HREF REASON TRAIL".
pub fn Web.reports(self, scope: Scope, max_clicks: Int) -> Set<Text> {
  var reports = Set<Text>()
  for (page, link) in @links_to_check(scope, max_clicks) {
    (kind, reason) = @fault_in(link) else continue
    trail = @trail(link.to).map(url_of)
    reports.add("{kind} {url_of(page)} {href_of(page, link)} {reason} {trail}")
  }

  reports
}

// The places that an audit has a reason to ask for.
pub fn Web.wanted(self, scope: Scope, max_clicks: Int) -> Set<Int> {
  starts = @links_to_check(scope, max_clicks).map(((_, link)) => link.to) + [home_of(scope.site)]
  Set.of(starts.flat_map(start => @trail(start)))
}

// How an audit that knows just this much should end.
pub fn Web.outcome(self, scope: Scope, max_clicks: Int) -> Text {
  if @home_fault(scope.site) is some(reason) { return "no_home {reason}" }
  if @wanted(scope, max_clicks).any(place => @places[place] is :unknown) { return "cut_off" }
  too_deep = @clicks(scope).filter((_, clicks) => clicks >= max_clicks).keys()
  if too_deep.all(page => @checks_on(scope, page).is_empty()) {
    "complete"
  } else {
    "out_of_clicks"
  }
}

fn Web.fault_in(self, link: Link) -> (Text, Text)? {
  match @places[@landing(link.to) else return ("broken", "redirect_loop")] {
    :gone => ("broken", "http_error")
    :slow => ("unchecked", "timeout")
    :unknown => ("unchecked", "cut_off")
    :html(_, false) if link.is_to_section => ("broken", "missing_section")
    else => none
  }
}
