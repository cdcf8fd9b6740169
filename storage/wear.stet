// Finds the blocks of the runs that have worn, and replaces each with what's left of it.

import ../disk { Disk }
import ../summary { Summary }
import ./backlog { Backlog }
import ./pager { FileError, Pager, payload_size }
import ./records { Key, Sorted }
import ./runs { Block, Runs, read_block, write_blocks }

// What reading every block from the disk has found.
pub data Survey {
  // Counts the entries of the sound blocks, and those that are left of the worn ones.
  readable: Summary = Summary.new(),

  // What's left of each worn block, by its position in the runs.
  remains: Map<Size, Sorted> = Map(),

  // The first and last keys of each block that has lost an entry, in order.
  holes: List<(Key, Key)> = [],
}

pub fn survey<D: Disk>(edit pages: Pager<D>, stored: Runs, waiting: Backlog) -> Survey {
  var found = Survey {}
  for at, block in stored.blocks {
    entries = read_block(edit pages, block) catch FileError.damaged(_) {
      left = if stored.cached_block(at) is some(whole) {
        copy whole
      } else {
        salvage(edit pages, block, waiting)
      }

      if left.bytes.size < block.size { found.holes.push((block.first, block.last)) }
      found.remains[at] = left
      left
    }

    found.readable.count(entries.records())
  }

  found
}

// Returns a worn block's entries that are also in the backlog, or that lie in its sound pages.
fn salvage<D: Disk>(edit pages: Pager<D>, block: Block, waiting: Backlog) -> Sorted {
  (bytes, unsound) = pages.read_worn(block.chain)
  var entries = records.salvage(bytes[..block.size], (start, end) => {
    not unsound.any(at => start / payload_size <= at < end.ceil_div(payload_size))
  })

  // A stale or misplaced page can vouch for another that came with it.
  entries.retain(entry => block.first <= entry.key <= block.last)
  entries.append(waiting.regrouped_between(block.first, block.last))
  entries.sort_with((a, b) => a.key < b.key or (a.key == b.key and a.body < b.body))
  entries.dedup()
  var left = Sorted.new()
  left.extend(entries)
  left
}

// Adjacent blocks that are to be replaced, and the entries that are left of them.
pub data Patch { first_block: Size, end_block: Size, entries: Sorted }

// A block that's thin may have been worth a page only for a large entry beside it (see runs.stet).
fn is_thin(size: Size) -> Bool { 2 * size <= payload_size }

// Returns patches that cover the worn blocks. To keep the bound on page reads, a patch takes in a
// thin block that's beside a worn one, and goes on taking in blocks while it's thin itself.
pub fn plan_patches<D: Disk>(edit pages: Pager<D>, blocks: [Block], found: Survey) -> List<Patch> {
  var patches = List<Patch>(), first_block = 0, entries = Sorted.new()
  for at, block in blocks {
    is_beside_wear = (at > 0 and found.remains.has(at - 1)) or found.remains.has(at + 1)
    needs_more = not entries.bytes.is_empty() and is_thin(entries.bytes.size)
    if found.remains.get(at) is some(left) {
      entries.extend(left.records())
    } else if needs_more or (is_beside_wear and is_thin(block.size)) {
      entries.extend(read_block(edit pages, block).records())
    } else {
      if first_block < at {
        patches.push(Patch {
          first_block,
          end_block: at,
          entries: replace(edit entries, Sorted.new()),
        })
      }

      first_block = at + 1
    }
  }

  if first_block < blocks.size {
    patches.push(Patch { first_block, end_block: blocks.size, entries })
  }

  patches
}

// Writes each patch's entries, and returns the runs that have them in place of the old blocks.
pub fn mend<D: Disk>(
  edit pages: Pager<D>,
  blocks: [Block],
  patches: [Patch],
  edit replaced: List<Size>,
) -> Runs {
  var mended = List<Block>(), next = 0
  for patch in patches {
    mended.extend(blocks[next..patch.first_block])
    mended.append(write_blocks(edit pages, patch.entries.records()))
    for block in blocks[patch.first_block..patch.end_block] { replaced.extend(block.chain.pages) }
    next = patch.end_block
  }

  mended.extend(blocks[next..])
  Runs.new(mended)
}
