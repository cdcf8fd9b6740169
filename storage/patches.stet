// Replaces blocks of the runs with what's left of them, once some of their entries have gone.

import ../disk { Disk }
import ./pager { Pager, payload_size }
import ./records { Key, Sorted }
import ./runs { Block, Runs, write_blocks }

// Adjacent blocks that are to be replaced, and the entries that are left of them.
pub data Patch { first_block: Size, end_block: Size, entries: Sorted }

// Returns what each block with an author's entries would have left without them, by its position.
// It reads only the blocks that have another author too, and there are at most two of those. One
// that has worn is left for a repair, and its first key is returned instead.
pub fn remains_without<D: Disk>(
  edit pages: Pager<D>,
  stored: Runs,
  author: u64,
) -> (Map<Size, Sorted>, List<Key>) {
  var remains = Map<Size, Sorted>(), worn = List<Key>()
  start = stored.blocks.partition_point(block => block.last.author < author)
  for at in start..stored.blocks.partition_point(block => block.first.author <= author) {
    block = stored.blocks[at]
    if block.first.author == block.last.author {
      remains[at] = Sorted.new()
      continue
    }

    var entries = stored.read_unless_worn(edit pages, at) else {
      worn.push(block.first)
      continue
    }

    if entries.slots.any(slot => slot.key.author == author) {
      entries.retain(slot => slot.key.author != author)
      remains[at] = entries
    }
  }

  (remains, worn)
}

// A block that's thin may have been worth a page only for a large entry beside it (see runs.stet).
fn is_thin(size: Size) -> Bool { 2 * size <= payload_size }

// Returns patches that cover the blocks whose remains are given, by their positions. To keep the
// bound on page reads, a patch takes in a thin block that's beside one of those, and goes on taking
// in blocks of one page while it's thin itself. It stops at one that has worn, since the repair of
// that will take in whatever is thin beside it.
//
// It ends as soon as it isn't thin. So if those blocks have left at most a page each, it holds at
// most a page and a half, and is never packed into more blocks than it replaces, or more than two.
pub fn plan<D: Disk>(
  edit pages: Pager<D>,
  stored: Runs,
  remains: Map<Size, Sorted>,
) -> List<Patch> {
  var planned = List<Patch>(), patch = empty_at(0)
  for at, block in stored.blocks {
    is_beside_loss = (at > 0 and remains.has(at - 1)) or remains.has(at + 1)
    needs_more = not patch.entries.bytes.is_empty() and block.size <= payload_size
    if remains.get(at) is some(left) {
      patch.take_in(left)
    } else if needs_more or (is_beside_loss and is_thin(block.size)) {
      if stored.read_unless_worn(edit pages, at) is some(entries) { patch.take_in(entries) }
    }

    if patch.end_block == at or not is_thin(patch.entries.bytes.size) {
      ended = replace(edit patch, empty_at(at + 1))
      if ended.first_block < ended.end_block { planned.push(ended) }
    }
  }

  if patch.first_block < patch.end_block { planned.push(patch) }
  planned
}

fn empty_at(block: Size) -> Patch {
  Patch { first_block: block, end_block: block, entries: Sorted.new() }
}

// Covers the next block too, and keeps these of its entries.
fn Patch.take_in(edit self, kept: Sorted) {
  @entries.extend(kept.records())
  @end_block += 1
}

// Writes each patch's entries, and returns the runs that have them in place of the old blocks.
pub fn mend<D: Disk>(
  edit pages: Pager<D>,
  blocks: [Block],
  planned: [Patch],
  edit replaced: List<Size>,
) -> Runs {
  var mended = List<Block>(), next = 0
  for patch in planned {
    mended.extend(blocks[next..patch.first_block])
    mended.append(write_blocks(edit pages, patch.entries.records()))
    for block in blocks[patch.first_block..patch.end_block] { replaced.extend(block.chain.pages) }
    next = patch.end_block
  }

  mended.extend(blocks[next..])
  Runs.new(mended)
}
