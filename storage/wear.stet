// Finds the blocks of the runs that have worn, and what's left of each.

import ../disk { Disk }
import ../summary { Summary }
import ./backlog { Backlog }
import ./pager { FileError, Pager, payload_size }
import ./records { Key, Sorted }
import ./runs { Block, Runs, read_block }

// What reading every block from the disk has found.
pub data Survey {
  // Counts the entries of the sound blocks, and those that are left of the worn ones.
  readable: Summary = Summary.new(),

  // What's left of each worn block, by its position in the runs.
  remains: Map<Size, Sorted> = Map(),

  // The first and last keys of each block that has lost an entry, in order.
  holes: List<(Key, Key)> = [],
}

pub fn survey<D: Disk>(edit pages: Pager<D>, stored: Runs, waiting: Backlog) -> Survey {
  var found = Survey {}
  for at, block in stored.blocks {
    entries = read_block(edit pages, block) catch FileError.damaged(_) {
      left = if stored.cached_block(at) is some(whole) {
        copy whole
      } else {
        salvage(edit pages, block, waiting)
      }

      if left.bytes.size < block.size { found.holes.push((block.first, block.last)) }
      found.remains[at] = left
      left
    }

    found.readable.count(entries.records())
  }

  found
}

// Returns a worn block's entries that are also in the backlog, or that lie in its sound pages.
fn salvage<D: Disk>(edit pages: Pager<D>, block: Block, waiting: Backlog) -> Sorted {
  (bytes, unsound) = pages.read_worn(block.chain)
  var entries = records.salvage(bytes[..block.size], (start, end) => {
    not unsound.any(at => start / payload_size <= at < end.ceil_div(payload_size))
  })

  // A stale or misplaced page can vouch for another that came with it.
  entries.retain(entry => block.first <= entry.key <= block.last)
  entries.append(waiting.regrouped_between(block.first, block.last))
  entries.sort_with((a, b) => a.key < b.key or (a.key == b.key and a.body < b.body))
  entries.dedup()
  var left = Sorted.new()
  left.extend(entries)
  left
}
