// What a store needs to open without reading its runs. Each step of regrouping writes a new one,
// and so does each choice.
//
//   the summary, as it's advertised
//   how many of the journal's bytes that summary has counted
//   the backlog's last page and checksum, and how many of its entries are done
//   a count of blocks, and for each, its first and last keys, size, page count, pages and checksum
//   the choices, as they're advertised, and the journal's and the backlog's cutoffs, unless those
//     and what follows are all empty
//   up to the end, each author who has a retired number, their choice's tag and that number
//
// Authors and checksums take 8 bytes, and the other numbers are varints. An author with a retired
// number is left out of the list of choices, since a refusal has room for their id only once (see
// spare.stet).

import cursor
import leb128
import ../choices { Choice, Choices }
import ../disk { Disk }
import ../ranges { Number }
import ../summary { Summary }
import ./cutoffs { Cutoffs }
import ./pager { Chain, FileError, Link, Pager }
import ./records { Key, Malformed }
import ./retired { Retired }
import ./runs { Block }
import ./spare { Footprint }

pub data Catalog {
  summary: Summary = Summary.new(),
  journal_bytes_counted: Size = 0,
  backlog_link: Link = Link {},
  backlog_done: Size = 0,
  blocks: List<Block> = [],
  addendum: Addendum = Addendum {},
}

// What choices and dropped tips add to a catalog.
pub data Addendum {
  chosen: Choices = Choices.new(),
  journal_cutoffs: Cutoffs = Cutoffs.new(),
  backlog_cutoffs: Cutoffs = Cutoffs.new(),
  retired: Retired = Retired.new(),
}

pub fn encode(
  holdings: Summary,
  journal_size: Size,
  backlog_chain: Chain,
  backlog_done: Size,
  blocks: [Block],
  addendum: Addendum = Addendum {},
) -> List<u8> {
  var out = List<u8>()
  holdings.encode(edit out)
  leb128.put(edit out, u64(journal_size))
  leb128.put(edit out, u64(backlog_chain.link().page))
  out.put_le64(backlog_chain.checksum)
  leb128.put(edit out, u64(backlog_done))
  leb128.put(edit out, u64(blocks.size))
  for block in blocks { put_block(edit out, block) }
  if addendum != Addendum {} { put_addendum(edit out, addendum) }
  out
}

// Returns the catalog that the newest root names, and the room that it takes.
pub fn load<D: Disk>(edit pages: Pager<D>) -> (Catalog, Footprint) {
  (chain, bytes) = pages.read(pages.root.catalog)
  found = decode(bytes) catch _ { fail FileError.damaged(pages.root.catalog.page) }
  footprint = Footprint.of(chain.pages, bytes.size, found.summary.author_count(), found.blocks)
  (found, footprint)
}

// A store that has never regrouped or chosen has no catalog, so no bytes stand for an empty one.
pub fn decode(bytes: [u8]) -> Catalog {
  if bytes.is_empty() { return Catalog {} }

  var input = cursor.new(bytes)
  var found = Catalog {
    summary: Summary.decode(edit input),
    journal_bytes_counted: input.varint_size(),
    backlog_link: Link { page: input.varint_size(), checksum: input.le64() },
    backlog_done: input.varint_size(),
  }

  for _ in 0..input.varint_size() { found.blocks.push(read_block(edit input)) }
  if not input.is_at_end() { found.addendum = read_addendum(edit input) }
  if not input.is_at_end() { fail Malformed {} }
  found
}

fn put_block(edit out: List<u8>, block: Block) {
  for key in [block.first, block.last] {
    out.put_le64(key.author)
    leb128.put(edit out, u64(key.number))
  }

  leb128.put(edit out, u64(block.size))
  leb128.put(edit out, u64(block.chain.pages.size))
  for page in block.chain.pages { leb128.put(edit out, u64(page)) }
  out.put_le64(block.chain.checksum)
}

fn read_block(edit input: cursor.Cursor) -> Block {
  first = read_key(edit input)
  last = read_key(edit input)
  size = input.varint_size()
  var pages = List<Size>()
  for _ in 0..input.varint_size() { pages.push(input.varint_size()) }
  Block { first, last, size, chain: Chain { pages, checksum: input.le64() } }
}

fn read_key(edit input: cursor.Cursor) -> Key {
  Key { author: input.le64(), number: Number.of(input.varint()) else fail Malformed {} }
}

fn put_addendum(edit out: List<u8>, addendum: Addendum) {
  var others = copy addendum.chosen
  for author, _ in addendum.retired.numbers { others.set(author, :ordinary) }
  others.encode(edit out)
  addendum.journal_cutoffs.encode(edit out)
  addendum.backlog_cutoffs.encode(edit out)
  for author, number in addendum.retired.numbers {
    out.put_le64(author)
    out.push(addendum.chosen.of(author).tag)
    leb128.put(edit out, u64(number))
  }
}

fn read_addendum(edit input: cursor.Cursor) -> Addendum {
  var found = Addendum {
    chosen: Choices.decode(edit input),
    journal_cutoffs: Cutoffs.decode(edit input),
    backlog_cutoffs: Cutoffs.decode(edit input),
  }

  while not input.is_at_end() {
    author = input.le64()
    found.chosen.set(author, Choice.decode(edit input))
    found.retired.add(author, Number.of(input.varint()) else fail Malformed {})
  }

  found
}
