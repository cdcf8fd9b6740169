// Finds the blocks of the runs that have worn, and replaces each with what's left of it.

import ../disk { Disk }
import ../summary { Summary }
import ./backlog { Backlog }
import ./pager { Pager }
import ./records { Sorted }
import ./runs { Block, Runs, read_block, write_blocks }

// What reading every block from the disk has found.
pub data Survey {
  // Counts the entries of the sound blocks, and those that are left of the worn ones.
  readable: Summary = Summary.new(),

  // What's left of each worn block, by its position in the runs.
  remains: Map<Size, Sorted> = Map(),
}

pub fn survey<D: Disk>(edit pages: Pager<D>, stored: Runs, waiting: Backlog) -> Survey {
  var found = Survey {}
  for at, block in stored.blocks {
    entries = read_block(edit pages, block) catch :damaged(_) {
      var left = Sorted.new()
      left.extend(waiting.regrouped_between(block.first, block.last))
      found.remains[at] = left
      left
    }

    found.readable.count(entries.records())
  }

  found
}

// Writes what's left of the worn blocks, and returns the new runs.
pub fn mend<D: Disk>(
  edit pages: Pager<D>,
  blocks: [Block],
  found: Survey,
  edit replaced: List<Size>,
) -> Runs {
  var mended = List<Block>()
  for at, block in blocks {
    if found.remains.get(at) is some(left) {
      mended.append(write_blocks(edit pages, left.records()))
      replaced.extend(block.chain.pages)
    } else {
      mended.push(block)
    }
  }

  Runs.new(mended)
}
