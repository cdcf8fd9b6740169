import ../choices { Choices }
import ../summary { Summary }
import ./catalog
import ./dropped { Dropped }
import ./pager { Chain }
import ./records { Key, Record }

// The footprint of a catalog whose summary is empty, so that every author is only in the journal.
fn footprint_of(
  blocks: [Block],
  chosen: Choices = Choices.new(),
  dropped: Dropped = Dropped {},
) -> Footprint {
  size = catalog.encode(Summary.new(), 0, Chain {}, 0, blocks, chosen, dropped).size
  Footprint.of(List.filled(size.ceil_div(payload_size), 4), size, 0, blocks)
}

test "there's room for each catalog in turn, as a long list of refusals grows" {
  authors = 20_000
  highest = each(1, Int.max_value())
  var chosen = Choices.new(), dropped = Dropped {}, saved = footprint_of([])
  var free = saved.spare_pages(authors) - max_patched_blocks
  for refused in 1..=authors {
    chosen.set(u64(refused), :refused)
    dropped.retired.add(u64(refused), highest)
    if refused % 400 != 0 { continue }

    next = footprint_of([], chosen, dropped)
    expect next.pages.size <= free
    free += saved.pages.size - next.pages.size
    expect free + max_patched_blocks >= next.spare_pages(authors - refused)
    saved = next
  }
}

test "refusing the authors in a catalog's summary keeps it within its limit" {
  authors = u64(each(1, 2, 200))
  var holdings = Summary.new(), chosen = Choices.new(), dropped = Dropped {}
  for author in 0..authors {
    holdings.count([Record { key: Key { author, number: 1 }, body: "" }])
  }

  size = catalog.encode(holdings, 0, Chain {}, 0, []).size
  limit = Footprint.of([4], size, Size(authors), []).max_size

  // Each has the least that a summary can hold, and the largest number in the journal.
  for author in 0..authors {
    holdings.remove(author)
    chosen.set(author, :refused)
    dropped.retired.add(author, Int.max_value())
    expect catalog.encode(holdings, 0, Chain {}, 0, [], chosen, dropped).size <= limit
  }
}

test "the limit on a catalog's size is the same for any block of one page" (
  one: (Key, Key, Size, Size),
  other: (Key, Key, Size, Size),
) {
  limits = [one, other].map(((first, last, size, page)) => {
    footprint_of([Block { first, last, size, chain: Chain { pages: [page] } }]).max_size
  })

  expect limits[0] == limits[1]
}
