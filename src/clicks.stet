// The shortest click paths from a home page, kept up to date as links are found in any order.
// Pages are numbered as they're added, and the home page is 0.

// `came_from` is the page before this one on its shortest path.
data Stop { clicks: Size, came_from: Size, links: List<Size> = [] }

pub type ClickMap { stops: List<Stop> }

pub fn ClickMap.new() -> ClickMap { ClickMap { stops: [Stop { clicks: 0, came_from: 0 }] } }

pub fn ClickMap.size(self) -> Size { @stops.size }

pub fn ClickMap.clicks_to(self, page: Size) -> Size { @stops[page].clicks }

// Adds a page that `from` links to, and returns its number.
pub fn ClickMap.add_page(edit self, from: Size) -> Size {
  page = @stops.size
  @stops.push(Stop { clicks: @stops[from].clicks + 1, came_from: from })
  @stops[from].links.push(page)
  page
}

// Adds a link between two known pages, and returns the pages that it brings closer to home.
pub fn ClickMap.add_link(edit self, from: Size, to: Size) -> List<Size> {
  @stops[from].links.push(to)
  var closer = List<Size>()
  if shorten(edit @stops, from, to) { closer.push(to) }

  var next = 0
  while next < closer.size {
    page = closer[next]
    for target in copy @stops[page].links {
      if shorten(edit @stops, page, target) { closer.push(target) }
    }

    next += 1
  }

  closer
}

// Sends the path to `to` through `from` if that's shorter, and returns whether it was.
fn shorten(edit stops: List<Stop>, from: Size, to: Size) -> Bool {
  clicks = stops[from].clicks + 1
  if clicks >= stops[to].clicks { return false }
  stops[to].clicks = clicks
  stops[to].came_from = from
  true
}

// Returns the pages from the home page to this one, including both.
pub fn ClickMap.path_to(self, page: Size) -> List<Size> {
  var path: List<Size> = [page]
  while path[0] != 0 { path.insert(0, @stops[path[0]].came_from) }
  path
}
