// Finds the blocks of the runs that have worn, and replaces each with what's left of it.

import ../disk { Disk }
import ../summary { Summary }
import ./backlog { Backlog }
import ./pager { Pager, payload_size }
import ./records { Sorted }
import ./runs { Block, Runs, read_block, write_blocks }

// What reading every block from the disk has found.
pub data Survey {
  // Counts the entries of the sound blocks, and those that are left of the worn ones.
  readable: Summary = Summary.new(),

  // What's left of each worn block, by its position in the runs.
  remains: Map<Size, Sorted> = Map(),
}

pub fn survey<D: Disk>(edit pages: Pager<D>, stored: Runs, waiting: Backlog) -> Survey {
  var found = Survey {}
  for at, block in stored.blocks {
    entries = read_block(edit pages, block) catch :damaged(_) {
      left = if stored.cached_block(at) is some(whole) {
        copy whole
      } else {
        salvage(edit pages, block, waiting)
      }

      found.remains[at] = left
      left
    }

    found.readable.count(entries.records())
  }

  found
}

// Returns a worn block's entries that are also in the backlog, or that lie in its sound pages.
fn salvage<D: Disk>(edit pages: Pager<D>, block: Block, waiting: Backlog) -> Sorted {
  (bytes, is_sound) = pages.read_worn(block.chain)
  var entries = records.salvage(bytes[..block.size], (start, end) => {
    not is_sound[start / payload_size..end.ceil_div(payload_size)].has(false)
  })

  entries.append(waiting.regrouped_between(block.first, block.last))
  entries.sort_with((a, b) => a.key < b.key or (a.key == b.key and a.body < b.body))
  entries.dedup()
  var left = Sorted.new()
  left.extend(entries)
  left
}

// Writes what's left of the worn blocks, and returns the new runs.
pub fn mend<D: Disk>(
  edit pages: Pager<D>,
  blocks: [Block],
  found: Survey,
  edit replaced: List<Size>,
) -> Runs {
  var mended = List<Block>()
  for at, block in blocks {
    if found.remains.get(at) is some(left) {
      mended.append(write_blocks(edit pages, left.records()))
      replaced.extend(block.chain.pages)
    } else {
      mended.push(block)
    }
  }

  Runs.new(mended)
}
