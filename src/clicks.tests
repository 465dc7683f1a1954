test "a shortcut also shortens the paths that go on from it" {
  var map = ClickMap()
  for page in 0..4 { expect map.add_page(page) == page + 1 }
  expect map.path_to(4) == [0, 1, 2, 3, 4]

  expect map.add_link(0, 3) == [3, 4]
  expect map.path_to(4) == [0, 3, 4] and map.clicks_to(4) == 2
  expect map.add_link(4, 0) == [] and map.add_link(1, 4) == []
  expect map.path_to(0) == [0]
}

// The fewest clicks to each page, found by trying every link again and again.
fn plain_clicks(page_count: Size, links: [(Size, Size)]) -> List<Int> {
  var clicks = List.filled(page_count, Int(page_count))
  clicks[0] = 0
  for _ in 0..page_count {
    for (from, to) in links { clicks[to] = min(clicks[to], clicks[from] + 1) }
  }

  clicks
}

type Step = page(from: u8) | page_after_last | link(from: u8, to: u8)

test "every path can be clicked, and is as short as a plain search's" (steps: List<Step>) {
  var map = ClickMap(), links = List<(Size, Size)>()
  for step in steps.first_items(60) {
    count = map.size()
    match step {
      :page(from) => links.push((from % count, map.add_page(from % count)))
      :page_after_last => links.push((count - 1, map.add_page(count - 1)))
      :link(from, to) => {
        before = plain_clicks(count, links)
        links.push((from % count, to % count))
        closer = map.add_link(from % count, to % count)
        for page, clicks in plain_clicks(count, links) {
          expect closer.has(page) == (clicks < before[page])
        }
      }
    }
  }

  for page, clicks in plain_clicks(map.size(), links) {
    path = map.path_to(page)
    expect path.first() == 0 and path.last() == page
    expect path.size == clicks + 1 and map.clicks_to(page) == clicks
    for at in 1..path.size { expect links.has((path[at - 1], path[at])) }
  }
}
