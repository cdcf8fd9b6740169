// Works out where a sound file keeps each tip, so that a test can wear a page and know its cost.

import tiplog { Entry }
import ../disk { SimulatedDisk }
import ../storage/catalog
import ../storage/pager { Link, Pager }
import ../storage/records
import ./helpers { Model }

// Some pages in use, and the tips that they hold.
pub data Part { pages: List<Size>, entries: List<Entry> }

pub data Layout {
  roots: [Size; 2],
  catalog: List<Size>,
  journal: Part,
  backlog: Part,
  blocks: List<Part>,
}

pub fn layout_of(disk: SimulatedDisk) -> Layout {
  var file = Pager.open(disk)
  (chain, bytes) = file.read(file.root.catalog)
  saved = catalog.decode(bytes)
  Layout {
    roots: if file.root.generation % 2 == 0 { [0, 1] } else { [2, 3] },
    catalog: chain.pages,
    journal: part_at(edit file, copy file.root.journal),
    backlog: part_at(edit file, saved.backlog_link),
    blocks: saved.blocks.map(block => part_at(edit file, block.chain.link())),
  }
}

fn part_at(edit file: Pager<SimulatedDisk>, last: Link) -> Part {
  (chain, bytes) = file.read(last)
  entries = records.decode(bytes).map(slot => Entry {
    author: slot.key.author,
    number: slot.key.number,
    body: bytes[slot.start..slot.end],
  })

  Part { pages: chain.pages, entries }
}

pub fn Layout.run_pages(self) -> List<Size> { @blocks.flat_map(block => block.pages) }

pub fn Layout.pages_in_use(self) -> List<Size> {
  copy @roots[..] + @catalog + @journal.pages + @backlog.pages + @run_pages()
}

// Returns the pages of the block that holds a number.
pub fn Layout.pages_with(self, author: u64, number: Int) -> List<Size> {
  block = @blocks.first_where(block => {
    block.entries.any(each => each.author == author and each.number == number)
  })

  (block else panic("that number isn't in the runs")).pages
}

// Returns the tips that the store still has a good copy of, once these pages have worn. The backlog
// keeps even those of its tips that are in the runs already.
pub fn Layout.readable(self, worn: [Size]) -> Model {
  var model = Model {}
  model.add(@journal.entries + @backlog.entries)
  for block in @blocks {
    if not block.pages.any(page => worn.has(page)) { model.add(block.entries) }
  }

  model
}
