// The entries that have been regrouped: one sequence of blocks in order of author and number, in
// which each author's entries form a run. A block is one page, unless it holds a single number
// whose entries need more. Each block's first and last keys are kept in memory, so a lookup reads
// only the block that it needs.
//
// Blocks average over a quarter full, whatever order entries come in, which is what bounds a
// history's page reads. A block that's emptier than that is only made beside a large entry: with
// the entry before it, it fills over half a page, or with the one after it, over a whole page. It
// then gets each new key that falls between them, so the large entry stays next to it. A repair or
// a refusal keeps to that too, except that it may leave the last block nearly empty.

import ../disk { Disk }
import ./pager { Chain, FileError, Pager, payload_size }
import ./records { Key, Record, Sorted }

// All the versions of one number are in the same block. The size is in bytes.
pub data Block { first: Key, last: Key, size: Size, chain: Chain }

pub type Runs {
  pub readonly blocks: List<Block>,

  // The block that was read last, since the next lookup is usually for the next number.
  cached_at: Size? = none,
  cached: Sorted = Sorted.new(),
}

// A step of regrouping whose blocks have been read, and that has written nothing yet.
pub type Step {
  streaks: List<(Streak, List<Sorted>)>,  // each with the entries of its blocks
  pub readonly next: Size,                // the first of the pending records that it leaves
}

// Adjacent blocks, and the pending records that belong in them. They're repacked together, which
// leaves fuller pages than splitting each block alone would.
data Streak { first_block: Size, end_block: Size, first_record: Size, end_record: Size }

// Blocks that are to take the place of those from one position to another.
pub type Splice { first_block: Size, end_block: Size, blocks: List<Block> }

pub fn Splice.pages(self) -> List<Size> { @blocks.flat_map(block => block.chain.pages) }

pub fn Runs.new(take blocks: List<Block> = []) -> Runs { Runs { blocks } }

// Adds the body of each entry that has this key.
pub fn Runs.find<D: Disk>(edit self, edit pages: Pager<D>, key: Key, edit bodies: List<List<u8>>) {
  // A failed read leaves nothing behind to mislead the next lookup.
  claim if fails { identical(self, old self) and bodies == old bodies }

  at = @block_with(key) else return
  if @cached_at != at {
    @cached = read_block(edit pages, @blocks[at])
    @cached_at = at
  }

  @cached.find(key, edit bodies)
}

// Returns a block's entries, if they're in memory.
pub fn Runs.cached_block(self, at: Size) -> read Sorted? {
  if @cached_at == at { @cached } else { none }
}

// Returns a block's entries, or none if it has worn and they aren't in memory.
pub fn Runs.read_unless_worn<D: Disk>(self, edit pages: Pager<D>, at: Size) -> Sorted? {
  read_block(edit pages, @blocks[at]) catch FileError.damaged(_) { @cached_block(at) }
}

// Makes sure that the worn block with this key never matches its checksum again. If its page came
// back, so would any entries that have been dropped from it.
pub fn Runs.keep_worn(edit self, key: Key) {
  at = @block_with(key) else panic("the worn block is no longer in the runs")
  @blocks[at].chain.checksum = 0
}

// Reads the blocks that pending records belong in, starting at `from`, until merging them would
// write about `budget` pages.
pub fn Runs.plan_step<D: Disk>(
  self,
  edit pages: Pager<D>,
  pending: Sorted,
  from: Size,
  budget: Size,
) -> Step {
  var step = Step { streaks: [], next: from }, bytes_left = budget * payload_size
  while step.next < pending.slots.size and bytes_left > 0 {
    streak = @streak_from(pending, step.next, edit bytes_left)
    blocks = @blocks[streak.first_block..streak.end_block]
    step.streaks.push((streak, blocks.map(block => read_block(edit pages, block))))
    step.next = streak.end_record
  }

  step
}

// Merges a step's records into new copies of their blocks.
pub fn Step.write<D: Disk>(self, edit pages: Pager<D>, pending: Sorted) -> List<Splice> {
  @streaks.map(((streak, stored)) => Splice {
    first_block: streak.first_block,
    end_block: streak.end_block,
    blocks: write_blocks(edit pages, merge(streak, stored, pending)),
  })
}

// Makes splices that are in order, and returns those that would put the old blocks back.
pub fn Runs.splice(edit self, take splices: List<Splice>) -> List<Splice> {
  @cached_at = none

  // Working from the end moves each block just twice, however many splices there are.
  var pieces = List<(List<Block>, List<Block>, List<Block>)>(), undo = List<Splice>()
  while splices.pop() is some(each) {
    kept = @blocks.split_off(each.end_block)
    pieces.push((@blocks.split_off(each.first_block), take each.blocks, kept))
  }

  while pieces.pop() is some((removed, added, kept)) {
    first_block = @blocks.size
    undo.push(Splice { first_block, end_block: first_block + added.size, blocks: removed })
    @blocks.append(added)
    @blocks.append(kept)
  }

  undo
}

fn Runs.block_with(self, key: Key) -> Size? {
  if @cached_at is some(at) and @blocks[at].first <= key <= @blocks[at].last { return at }
  at = @blocks.partition_point(block => block.last < key)
  if at < @blocks.size and @blocks[at].first <= key { at } else { none }
}

// Returns the block that a new record belongs in, or 0 if there are none. A key that falls between
// two blocks goes in the emptier one. Otherwise a log that grew beside a full block would split a
// sliver off it each time.
fn Runs.home_of(self, key: Key) -> Size {
  at = @blocks.partition_point(block => block.last < key)
  if at == 0 { return 0 }
  if at == @blocks.size { return at - 1 }
  if key < @blocks[at].first and @blocks[at - 1].size <= @blocks[at].size { at - 1 } else { at }
}

// Returns the longest streak that starts at a record and stays about within the bytes that are
// left.
fn Runs.streak_from(self, pending: Sorted, first_record: Size, edit bytes_left: Int) -> Streak {
  first_block = @home_of(pending.slots[first_record].key)
  var end_block = first_block, end_record = first_record, previous: Key? = none
  while end_record < pending.slots.size {
    record = pending.record(end_record)

    // Stopping among a number's versions would have the next step rewrite the same block.
    if record.key != previous and bytes_left <= 0 { break }

    if end_block < @blocks.size and (previous is none or record.key > @blocks[end_block - 1].last) {
      home = @home_of(record.key)
      if home > end_block { break }
      if home == end_block {
        bytes_left -= @blocks[home].chain.pages.size * payload_size
        end_block += 1
      }
    }

    bytes_left -= records.encoded_size(record, previous)
    previous = record.key
    end_record += 1
  }

  Streak { first_block, end_block, first_record, end_record }
}

fn merge(streak: Streak, stored: [Sorted], pending: Sorted) -> List<Record> {
  var merged = List<Record>(), next = streak.first_record
  for block in stored {
    for at, slot in block.slots {
      while next < streak.end_record and pending.slots[next].key < slot.key {
        merged.push(pending.record(next))
        next += 1
      }

      merged.push(block.record(at))
    }
  }

  for at in next..streak.end_record { merged.push(pending.record(at)) }
  merged
}

pub fn read_block<D: Disk>(edit pages: Pager<D>, block: Block) -> Sorted {
  link = block.chain.link()
  (_, bytes) = pages.read(link)
  Sorted.decode(bytes) catch _ { fail FileError.damaged(link.page) }
}

// Spreads sorted records evenly over the fewest blocks. Filling each one in turn would leave a
// nearly empty block behind every time that a full one gained a record.
pub fn write_blocks<D: Disk>(edit pages: Pager<D>, sorted: [Record]) -> List<Block> {
  var blocks = List<Block>(), bytes = List<u8>(), start = 0, size_left = size_of(sorted, none)
  while start < sorted.size {
    // A block spells out its first key. If its share left that out, the last block would come up a
    // few bytes short, and each repacking would split off another page for those bytes.
    first = sorted[start]
    size_left += records.encoded_size(first, none)
      - records.encoded_size(first, sorted.get(start - 1)?.key)

    share = size_left.ceil_div(size_left.ceil_div(payload_size))
    end = start + block_length(sorted[start..], share)
    bytes.clear()
    records.encode(sorted[start..end], edit bytes)
    blocks.push(Block {
      first: first.key,
      last: sorted[end - 1].key,
      size: bytes.size,
      chain: pages.write(bytes),
    })

    size_left -= bytes.size
    start = end
  }

  blocks
}

// Returns how many of the records go in the next block, which aims for `share` bytes.
fn block_length(sorted: [Record], share: Int) -> Size {
  var length = 0, size = 0
  while length < sorted.size and size < share {
    var end = length + 1
    while end < sorted.size and sorted[end].key == sorted[length].key { end += 1 }
    added = size_of(sorted[length..end], sorted.get(length - 1)?.key)
    if length > 0 and size + added > payload_size { break }
    size += added
    length = end
  }

  length
}

fn size_of(sorted: [Record], before_first: Key?) -> Int {
  var size = 0, previous = before_first
  for record in sorted {
    size += records.encoded_size(record, previous)
    previous = record.key
  }

  size
}
