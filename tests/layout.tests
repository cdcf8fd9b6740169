// Works out where a sound file keeps each tip, so that a test can wear a page and know its cost.

import tiplog { Entry }
import ../disk { SimulatedDisk }
import ../storage/catalog
import ../storage/pager { Link, Pager, payload_size }
import ../storage/records { Slot }
import ./helpers { Model, Phone, wear_page, worn_bit }

// Some pages in use, the tips that they hold, and where each one's body lies.
pub data Part { pages: List<Size>, entries: List<Entry>, slots: List<Slot> }

pub data Flip { page: Size, bit: Size = worn_bit }

pub data Layout {
  roots: [Size; 2],
  catalog: List<Size>,
  journal: Part,
  backlog: Part,
  blocks: List<Part>,
}

pub fn layout_of(disk: SimulatedDisk) -> Layout {
  var file = Pager.open(disk)
  (chain, bytes) = file.read(file.root.catalog)
  saved = catalog.decode(bytes)
  Layout {
    roots: if file.root.generation % 2 == 0 { [0, 1] } else { [2, 3] },
    catalog: chain.pages,
    journal: part_at(edit file, copy file.root.journal),
    backlog: part_at(edit file, saved.backlog_link),
    blocks: saved.blocks.map(block => part_at(edit file, block.chain.link())),
  }
}

fn part_at(edit file: Pager<SimulatedDisk>, last: Link) -> Part {
  (chain, bytes) = file.read(last)
  slots = records.decode(bytes)
  entries = slots.map(slot => Entry {
    author: slot.key.author,
    number: slot.key.number,
    body: bytes[slot.start..slot.end],
  })

  Part { pages: chain.pages, entries, slots }
}

pub fn Layout.run_pages(self) -> List<Size> { @blocks.flat_map(block => block.pages) }

pub fn Layout.pages_in_use(self) -> List<Size> {
  copy @roots[..] + @catalog + @journal.pages + @backlog.pages + @run_pages()
}

// Returns the pages of the block that holds a number.
pub fn Layout.pages_with(self, author: u64, number: Int) -> List<Size> {
  block = @blocks.first_where(block => {
    block.entries.any(each => each.author == author and each.number == number)
  })

  (block else panic("that number isn't in the runs")).pages
}

// Wears the first page of the block that holds a number.
pub fn wear_tip(edit phone: Phone, author: u64, number: Int) {
  wear_page(edit phone, layout_of(phone.disk()).pages_with(author, number)[0])
}

pub fn wear_catalog(edit phone: Phone) { wear_page(edit phone, layout_of(phone.disk()).catalog[0]) }

// Returns the tips that the store still has a good copy of, once these bits have flipped. The
// backlog keeps even those of its tips that are in the runs already.
pub fn Layout.readable(self, flips: [Flip]) -> Model {
  var model = Model {}
  model.add(@journal.entries + @backlog.entries)
  for block in @blocks {
    for at, slot in block.slots {
      // A tip is found from the sizes of those before it.
      start = block.slots.get(at - 1)?.end else 0
      if block.is_worn_between(start, slot.start, flips) { break }
      if not block.is_worn_between(start, slot.end, flips) { model.add([block.entries[at]]) }
    }
  }

  model
}

fn Part.is_worn_between(self, start: Int, end: Int, flips: [Flip]) -> Bool {
  for at in start / payload_size..=(end - 1) / payload_size {
    // Bits 64 to 127 of the next page are this one's checksum.
    spoils = flips.any(flip => {
      flip.page == @pages[at] or (flip.page == @pages.get(at + 1) and 64 <= flip.bit < 128)
    })

    if spoils { return true }
  }

  false
}
