// The parts of the web that a call singles out, and what its audit has spent on each.
import json { Json }
import ./pattern

const max_parts = 100
const max_ration = 100_000

// As the call gives it. The ranges are checked later, so that a wrong one refuses just this audit.
// `links` says whether its pages are in the site.
pub data Part { pattern: Text, max_pages: Int? = none, links: Bool? = none }
pub Part is Json { pattern as "match" }

// How many of a part's URLs the audit has needed, and how many links the part has stopped.
pub data Tally { pages: Size = 0, skipped: Size = 0 }

// A link that a part stopped, by its page's number and its position on that page.
data Skip { part: Size, page: Size, index: Size }

pub type Parts {
  pub readonly list: List<Part>,
  pub readonly tallies: List<Tally>,
  skips: ProofOnly<List<Skip>> = proof_only([]),
}
  claim @tallies.size == @list.size
  claim every part in 0..@list.size {
    if @list[part].max_pages is some(ration) { @tallies[part].pages <= ration }
  }

  claim every part, tally in @tallies { tally.skipped == @skips.count(skip => skip.part == part) }

// The position of the first part whose pattern fits the URL.
pub spec fn first_match(list: [Part], url: Text) -> Int? {
  opaque

  claim if result is some(part) { 0 <= part < list.size }

  if url.size > Size.max_items() { return none }
  list.find_where(part => pattern.matches(part.pattern, url))
}

// Whether the URL's part has given out all of its pages, and has counted this link as skipped.
pub spec fn Parts.has_skipped(self, page: Size, index: Size, url: Text) -> Bool {
  first_match(@list, url) is some(part)
    and @list[part].max_pages == @tallies[part].pages
    and @skips.has(Skip { part, page, index })
}

pub fn Parts.empty() -> Parts { Parts { list: [], tallies: [] } }

// It's none if the call has to be refused.
pub fn Parts.of(list: [Part]) -> Parts? {
  claim if result is some(parts) {
    parts.list == list and every tally in parts.tallies { tally == Tally {} }
  }

  if list.size > max_parts or not list.all(is_valid) { return none }
  Parts { list, tallies: List.filled(list.size, Tally {}) }
}

fn is_valid(part: Part) -> Bool {
  pattern.is_valid(part.pattern)
    and (part.max_pages is not some(ration) or 0 <= ration <= max_ration)
}

// The position of the part that the URL is in.
pub fn part_of(list: [Part], url: Str) -> Size? {
  claim result == first_match(list, url)

  list.find_where(part => pattern.matches(part.pattern, url))
}

// Whether the page at this URL is in the site. It's none if that's left to the site's folder.
pub fn takes_in(list: [Part], url: Str) -> Bool? { list[try part_of(list, url)].links }

pub fn Parts.is_full(self, part: Size) -> Bool {
  @list[part].max_pages is some(ration) and @tallies[part].pages >= ration
}

pub fn Parts.count_page(edit self, part: Size) {
  proved require part < @list.size and not @is_full(part)

  @tallies[part].pages += 1
}

pub fn Parts.count_skip(edit self, part: Size, page: Size, index: Size) {
  @tallies[part].skipped += 1
  @skips = proof_only(@skips + [Skip { part, page, index }])
}
