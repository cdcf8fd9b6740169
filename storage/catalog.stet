// What a store needs to open without reading its runs. Each choice, repair and step of regrouping
// writes a new one.
//
//   the summary, as it's advertised
//   how many of the journal's bytes that summary has counted
//   the backlog's last page and checksum, and how many of its entries are done
//   a count of blocks, and for each, its first and last keys, size, page count, pages and checksum
//   an addendum, unless there are no choices and nothing to remember of dropped tips:
//     the choices, as they're advertised, and the journal's and the backlog's cutoffs
//     up to the end, each author who has a retired number, their choice's tag and that number
//
// Authors and checksums take 8 bytes, and the other numbers are varints. An author with a retired
// number is left out of the list of choices, since a refusal has room for their id only once (see
// spare.stet).

import cursor
import leb128
import ../choices { Choice, Choices }
import ../disk { Disk }
import ../ranges { Number }
import ../summary { Summary }
import ./cutoffs { Cutoffs }
import ./dropped { Dropped }
import ./pager { Chain, FileError, Link, Pager }
import ./records { Key, Malformed }
import ./runs { Block }
import ./spare { Footprint }

pub data Catalog {
  summary: Summary = Summary.new(),
  journal_bytes_counted: Size = 0,
  backlog_link: Link = Link {},
  backlog_done: Size = 0,
  blocks: List<Block> = [],
  choices: Choices = Choices.new(),
  dropped: Dropped = Dropped {},
}

// A catalog that's about to be written. It only borrows its parts, since some are large.
pub data Draft {
  summary: read Summary,
  journal_bytes_counted: Size,
  backlog_link: Link,
  backlog_done: Size,
  blocks: [Block],
  choices: read Choices,
  dropped: read Dropped,
}

// A draft's bytes. These borrow nothing, so the store that lent its parts can now write them.
pub data Encoded { bytes: List<u8>, journal_bytes_counted: Size, footprint: Footprint }

// What an open store remembers of the catalog that's in its file.
pub data SavedCatalog { chain: Chain, journal_bytes_counted: Size, footprint: Footprint }

pub fn Draft.encode(self) -> Encoded {
  var out = List<u8>()
  @summary.encode(edit out)
  leb128.put(edit out, u64(@journal_bytes_counted))
  leb128.put(edit out, u64(@backlog_link.page))
  out.put_le64(@backlog_link.checksum)
  leb128.put(edit out, u64(@backlog_done))
  leb128.put(edit out, u64(@blocks.size))
  for block in @blocks { put_block(edit out, block) }
  if not @choices.is_empty() or @dropped != Dropped {} {
    put_addendum(edit out, @choices, @dropped)
  }

  footprint = Footprint.of(out.size, @summary.author_count(), @blocks)
  Encoded { bytes: out, journal_bytes_counted: @journal_bytes_counted, footprint }
}

pub fn Encoded.write<D: Disk>(self, edit pages: Pager<D>) -> SavedCatalog {
  chain = pages.write(@bytes)
  SavedCatalog { chain, journal_bytes_counted: @journal_bytes_counted, footprint: @footprint }
}

// Returns the catalog that the newest root names.
pub fn load<D: Disk>(edit pages: Pager<D>) -> (Catalog, SavedCatalog) {
  (chain, bytes) = pages.read(pages.root.catalog)
  found = decode(bytes) catch _ { fail FileError.damaged(pages.root.catalog.page) }
  footprint = Footprint.of(bytes.size, found.summary.author_count(), found.blocks)
  saved = SavedCatalog { chain, journal_bytes_counted: found.journal_bytes_counted, footprint }
  (found, saved)
}

// A store that has never regrouped or chosen has no catalog, so no bytes stand for an empty one.
pub fn decode(bytes: [u8]) -> Catalog {
  if bytes.is_empty() { return Catalog {} }

  var input = cursor.new(bytes)
  var found = Catalog {
    summary: Summary.decode(edit input),
    journal_bytes_counted: input.varint_size(),
    backlog_link: Link { page: input.varint_size(), checksum: input.le64() },
    backlog_done: input.varint_size(),
  }

  for _ in 0..input.varint_size() { found.blocks.push(read_block(edit input)) }
  if not input.is_at_end() { read_addendum(edit input, edit found) }
  if not input.is_at_end() { fail Malformed {} }
  found
}

fn put_block(edit out: List<u8>, block: Block) {
  for key in [block.first, block.last] {
    out.put_le64(key.author)
    leb128.put(edit out, u64(key.number))
  }

  leb128.put(edit out, u64(block.size))
  leb128.put(edit out, u64(block.chain.pages.size))
  for page in block.chain.pages { leb128.put(edit out, u64(page)) }
  out.put_le64(block.chain.checksum)
}

fn read_block(edit input: cursor.Cursor) -> Block {
  first = read_key(edit input)
  last = read_key(edit input)
  size = input.varint_size()
  var pages = List<Size>()
  for _ in 0..input.varint_size() { pages.push(input.varint_size()) }
  Block { first, last, size, chain: Chain { pages, checksum: input.le64() } }
}

fn read_key(edit input: cursor.Cursor) -> Key {
  Key { author: input.le64(), number: Number.of(input.varint()) else fail Malformed {} }
}

fn put_addendum(edit out: List<u8>, chosen: Choices, dropped: Dropped) {
  var others = copy chosen
  for author, _ in dropped.retired.numbers { others.set(author, :ordinary) }
  others.encode(edit out)
  dropped.journal_cutoffs.encode(edit out)
  dropped.backlog_cutoffs.encode(edit out)
  for author, number in dropped.retired.numbers {
    out.put_le64(author)
    out.push(chosen.of(author).tag)
    leb128.put(edit out, u64(number))
  }
}

fn read_addendum(edit input: cursor.Cursor, edit found: Catalog) {
  found.choices = Choices.decode(edit input)
  found.dropped.journal_cutoffs = Cutoffs.decode(edit input)
  found.dropped.backlog_cutoffs = Cutoffs.decode(edit input)
  while not input.is_at_end() {
    author = input.le64()
    found.choices.set(author, Choice.decode(edit input))
    found.dropped.retired.add(author, Number.of(input.varint()) else fail Malformed {})
  }
}
