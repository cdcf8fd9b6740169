import ../choices { Choices }
import ../summary { Summary }
import ./catalog { Addendum }
import ./pager { Chain }
import ./records { Key }

// The footprint of a catalog whose summary is empty, so that every author is only in the journal.
fn footprint_of(blocks: [Block], chosen: Choices = Choices.new()) -> Footprint {
  size = catalog.encode(Summary.new(), 0, Chain {}, 0, blocks, Addendum { chosen }).size
  Footprint.of(List.filled(size.ceil_div(payload_size), 4), size, 0, blocks)
}

test "there's room for each catalog in turn, as a long list of refusals grows" {
  authors = 20_000
  var chosen = Choices.new(), saved = footprint_of([])
  var free = saved.spare_pages(authors) - max_patched_blocks
  for refused in 1..=authors {
    chosen.set(u64(refused), :refused)
    if refused % 400 != 0 { continue }

    next = footprint_of([], chosen)
    expect next.pages.size <= free
    free += saved.pages.size - next.pages.size
    expect free + max_patched_blocks >= next.spare_pages(authors - refused)
    saved = next
  }
}

test "the limit on a catalog's size is the same for any block of one page" (
  one: (Key, Key, Size, Size),
  other: (Key, Key, Size, Size),
) {
  limits = [one, other].map(((first, last, size, page)) => {
    footprint_of([Block { first, last, size, chain: Chain { pages: [page] } }]).max_size
  })

  expect limits[0] == limits[1]
}
