// The shortest click paths from a home page, kept up to date as links are found in any order.
// Pages are numbered as they're added, and the home page is 0.

// `came_from` is the page before this one on its shortest path.
data Stop { clicks: Size, came_from: Size, links: List<Size> = [] }

pub type ClickMap { stops: List<Stop> }
  claim has_paths(@stops)
  claim every page in 0..@stops.size { has_no_shortcut(@stops, page) }

// Each page but home is linked from its `came_from`, which is nearer to home.
spec fn has_paths(stops: [Stop]) -> Bool {
  stops.size > 0
    and stops[0].clicks == 0
    and (every stop in stops {
      every to in stop.links { to < stops.size }
    })
    and every page in 1..stops.size {
      stops[page].came_from < stops.size
        and stops[stops[page].came_from].links.has(page)
        and stops[stops[page].came_from].clicks < stops[page].clicks
    }
}

spec fn has_no_shortcut(stops: [Stop], page: Int) -> Bool {
  every to in stops[page].links {
    to < stops.size and stops[to].clicks <= stops[page].clicks + 1
  }
}

pub spec fn ClickMap.has_link(self, from: Int, to: Int) -> Bool {
  0 <= from < @stops.size and @stops[from].links.any(target => target == to)
}

// Whether a visitor can click through these pages, starting at home.
pub spec fn ClickMap.is_path(self, path: [Size]) -> Bool {
  path.size > 0 and path[0] == 0 and every at in 1..path.size { @has_link(path[at - 1], path[at]) }
}

pub fn ClickMap.new() -> ClickMap { ClickMap { stops: [Stop { clicks: 0, came_from: 0 }] } }

pub fn ClickMap.size(self) -> Size { @stops.size }

pub fn ClickMap.clicks_to(self, page: Size) -> Size { @stops[page].clicks }

// Adds a page that `from` links to, and returns its number.
pub fn ClickMap.add_page(edit self, from: Size) -> Size {
  require from < @stops.size
  claim result == old @stops.size and @stops.size == result + 1
  claim @clicks_to(result) == (old self).clicks_to(from) + 1
  claim every page in 0..result { @clicks_to(page) == (old self).clicks_to(page) }
  claim every a: Size, b: Size {
    @has_link(a, b) == ((old self).has_link(a, b) or (a == from and b == result))
  }

  page = @stops.size
  @stops.push(Stop { clicks: @stops[from].clicks + 1, came_from: from })
  @stops[from].links.push(page)
  page
}

// Adds a link between two known pages, and returns the pages that it brings closer to home.
pub fn ClickMap.add_link(edit self, from: Size, to: Size) -> List<Size> {
  require from < @stops.size and to < @stops.size
  claim @stops.size == old @stops.size
  claim every page in 0..@stops.size {
    @clicks_to(page) == (old self).clicks_to(page)
      or (@clicks_to(page) < (old self).clicks_to(page) and result.has(page))
  }

  claim every a: Size, b: Size {
    @has_link(a, b) == ((old self).has_link(a, b) or (a == from and b == to))
  }

  @stops[from].links.push(to)
  spec linked = @stops
  var closer = List<Size>()
  if shorten(edit @stops, from, to) { closer.push(to) }

  var next = 0
  while next < closer.size {
    invariant has_paths(@stops) and has_same_links(@stops, linked)
    invariant every each in 0..@stops.size {
      has_no_shortcut(@stops, each) or closer[next..].has(each)
    }

    invariant every each in 0..@stops.size {
      @stops[each].clicks == linked[each].clicks
        or (@stops[each].clicks < linked[each].clicks and closer.has(each))
    }

    page = closer[next]
    targets = copy @stops[page].links
    for at, target in targets {
      invariant has_paths(@stops) and has_same_links(@stops, linked)
      invariant every each in 0..@stops.size {
        each == page or has_no_shortcut(@stops, each) or closer[next + 1..].has(each)
      }

      invariant every done in targets[..at] { @stops[done].clicks <= @stops[page].clicks + 1 }

      if shorten(edit @stops, page, target) { closer.push(target) }
    }

    next += 1
  }

  closer
}

spec fn has_same_links(a: [Stop], b: [Stop]) -> Bool {
  a.size == b.size and every page in 0..a.size { a[page].links == b[page].links }
}

// Sends the path to `to` through `from` if that's shorter, and returns whether it was.
fn shorten(edit stops: List<Stop>, from: Size, to: Size) -> Bool {
  clicks = stops[from].clicks + 1
  if clicks >= stops[to].clicks { return false }
  stops[to].clicks = clicks
  stops[to].came_from = from
  true
}

// Returns the pages from the home page to this one, including both.
pub fn ClickMap.path_to(self, page: Size) -> List<Size> {
  require page < @stops.size
  claim @is_path(result) and result[result.size - 1] == page
  claim result.size <= @stops[page].clicks + 1

  var path: List<Size> = [page]
  while path[0] != 0 {
    invariant path.size + @stops[path[0]].clicks <= @stops[page].clicks + 1

    path.insert(0, @stops[path[0]].came_from)
  }

  path
}

// No way of clicking to a page is shorter than the one that `path_to` gives.
pub proof fn path_is_shortest(map: ClickMap, other: [Size], page: Size) {
  require map.is_path(other) and other[other.size - 1] == page and page < map.size()
  claim map.path_to(page).size <= other.size

  clicks_are_fewest(map, other)
}

proof fn clicks_are_fewest(map: ClickMap, path: [Size]) {
  require map.is_path(path)
  claim path[path.size - 1] < map.stops.size and map.stops[path[path.size - 1]].clicks < path.size

  if path.size > 1 { clicks_are_fewest(map, path[..path.size - 1]) }
}
