// Works out how many free pages the file has to keep, so that any of its authors can be refused in
// turn without making it longer.
//
// A refusal writes a few blocks and a new catalog before it can free anything. It then frees at
// least as many blocks as it wrote (see patches.stet), and the old catalog. So only the catalog can
// use up room. A refusal changes the one that was saved, and doesn't count the journal in it, so
// that there's a limit on its size that no refusal raises.
//
// A repair can raise it, since the catalog gains the gaps and the retired numbers that lost entries
// leave. Those take no more bytes than the entries did, so a little more is kept for one worn page.
//
// The journal's and the backlog's pages come back only once all that's left in them is in the runs.
// So the file also keeps room for that second copy. changes/room.stet says which changes have to
// leave which of these pages free.

import ./pager { payload_size }
import ./records { Slot, varint_size }
import ./runs { Block }

// A refusal's patches may hold what's left at each end of the author's run, a block before those,
// and two after them. These pages are kept even if there are no runs, so that a few tips can be
// regrouped out of a journal that's mostly dropped.
pub const max_patched_blocks = 5

// The most that a refusal adds to the catalog: 8 bytes for the author, 1 for the choice and 9 for
// their retired number. If the author was in its summary, that loses at least 20.
const choice_size = 18

// The least of those bytes that the catalog has already, if the author has a retired number.
const min_retired_size = 10

// The first refusal may also start the addendum.
const empty_addendum_size = 4

// What an entry beside a gap usually adds to the catalog, and so to the room for the next one too.
const span_size = 2

const empty_catalog_size = 13
const max_varint_size = 9

// The room that the saved catalog takes, and what it lists.
pub type Footprint { pages: Size, max_size: Int, authors: Size, repair_growth: Int }

pub fn Footprint.of(size: Size, authors: Size, blocks: [Block]) -> Footprint {
  // A block that's been patched may take more bytes to describe than the one that it replaces.
  slack = blocks.sum(block => {
    numbers: [Int; 4] = [block.first.number, block.last.number, block.size, block.chain.link().page]
    numbers.sum(number => max_varint_size - varint_size(u64(number)))
  })

  Footprint {
    pages: size.ceil_div(payload_size),
    max_size: max(size, empty_catalog_size) + empty_addendum_size + slack,
    authors,
    repair_growth: min(blocks.sum(block => block.size), payload_size),
  }
}

// Returns the pages to keep for the refusals, and for repairing one page before them. The authors
// who are held include all of the catalog's, and any who are only in the journal.
pub fn Footprint.spare_pages(self, held_authors: Size) -> Size {
  @pages_to_grow(choice_size * (held_authors - @authors) + @repair_growth)
}

// Returns those for the refusals alone. That may be fewer if some of the authors who are only in
// the journal are known to have a retired number.
pub fn Footprint.refusal_pages(self, held_authors: Size, retired_in_journal: Size = 0) -> Size {
  @pages_to_grow(choice_size * (held_authors - @authors) - min_retired_size * retired_in_journal)
}

fn Footprint.pages_to_grow(self, growth: Int) -> Size {
  most = (@max_size + growth).ceil_div(payload_size)

  // The catalog may grow to that many pages, and then there still has to be room for the next one.
  max_patched_blocks + (most - @pages) + most
}

// Estimates the bytes that entries will take once they're regrouped, beyond their own. One that
// doesn't fit in the rest of a page wastes up to its own size there, and a larger one does so more
// often.
pub fn overhead_of(slots: [Slot]) -> Int {
  slots.sum(slot => {
    size = slot.end - slot.start
    2 * span_size + min(size, payload_size) * min(2 * size, payload_size) / payload_size
  })
}

// Estimates the free pages that regrouping takes, for entries that lie in so many. The extra
// quarter is for the catalog's list of blocks, and for the one that each step leaves partly empty.
pub fn regrouping_pages(pages: Size, overhead: Int) -> Size {
  (pages + overhead / payload_size) * 5 / 4
}
