import ./catalog { Catalog }
import ./drafting { encode }
import ./pager { Chain }
import ./records { Key, Record }

test "there's room for each catalog in turn, as a long list of refusals grows" {
  // The catalog's summary is empty, so every author is only in the journal.
  authors = 20_000
  highest = each(1, Int.max_value())
  var listed = Catalog {}, saved = encode(listed).footprint
  var free = saved.spare_pages(authors) - max_patched_blocks
  for refused in 1..=authors {
    listed.choices.set(u64(refused), :refused)
    listed.dropped.retired.add(u64(refused), highest)
    if refused % 400 != 0 { continue }

    next = encode(listed).footprint
    expect next.pages <= free
    free += saved.pages - next.pages
    expect free + max_patched_blocks >= next.spare_pages(authors - refused)
    saved = next
  }
}

test "refusing the authors in a catalog's summary keeps it within its limit" {
  authors = u64(each(1, 2, 200))
  var listed = Catalog {}
  for author in 0..authors {
    listed.summary.count([Record { key: Key { author, number: 1 }, body: "" }])
  }

  limit = encode(listed).footprint.max_size

  // Each has the least that a summary can hold, and the largest number in the journal.
  for author in 0..authors {
    listed.summary.remove(author)
    listed.choices.set(author, :refused)
    listed.dropped.retired.add(author, Int.max_value())
    expect encode(listed).bytes.size <= limit
  }
}

test "the limit on a catalog's size is the same for any block of one page" (
  one: (Key, Key, Size, Size),
  other: (Key, Key, Size, Size),
) {
  limits = [one, other].map(((first, last, size, page)) => {
    block = Block { first, last, size, chain: Chain { pages: [page] } }
    encode(Catalog { blocks: [block] }).footprint.max_size
  })

  expect limits[0] == limits[1]
}
