import random
import ../disk { SimulatedDisk }
import ./patches
import ./spare

type SmallNumber = Int where 1 <= it <= 12

table Body | size: Size {
  empty    | 0
  short    | 300
  long     | 2100
  huge     | 4100
}

data Sample { is_second_author: Bool, number: SmallNumber, body: Body }

fn Sample.key(self) -> Key { Key { author: u64(Int(@is_second_author)), number: @number } }

fn sorted_of(entries: [(Key, Size)]) -> Sorted {
  var bytes = List<u8>()
  for (key, size) in entries {
    records.encode([Record { key, body: List.filled(size, u8(7)) }], edit bytes)
  }

  Sorted.decode(bytes)
}

fn changing_pager() -> Pager<SimulatedDisk> {
  var pages = Pager.open(SimulatedDisk.new())
  pages.begin()
  pages
}

fn Runs.absorb_all(edit self, edit pages: Pager<SimulatedDisk>, pending: Sorted, budget: Size) {
  var next = 0
  while next < pending.slots.size {
    step = @plan_step(edit pages, pending, next, budget)
    _ = @splice(step.write(edit pages, pending))
    next = step.next
  }
}

fn short_entries(numbers: [Int]) -> Sorted {
  sorted_of(numbers.map(number => (Key { author: 1, number }, Size(100))))
}

test "runs stay in order, and find all that they absorb" (batches: List<List<Sample>>, budget: u8) {
  var pages = changing_pager(), runs = Runs.new(), all = List<Sample>()
  for batch in batches {
    pending = sorted_of(batch.map(sample => (sample.key(), sample.body.size)))
    runs.absorb_all(edit pages, pending, Int(budget) + 1)
    all.extend(batch)

    for at in 1..runs.blocks.size { expect runs.blocks[at - 1].last < runs.blocks[at].first }
    for sample in batch { expect runs.block_with(sample.key()) is not none }
  }

  for key in Set.of(all.map(sample => sample.key())) {
    var bodies = List<List<u8>>()
    runs.find(edit pages, key, edit bodies)
    expected = all.filter(sample => sample.key() == key).map(sample => sample.body.size)
    expect bodies.map(body => Size(body.size)).sorted() == expected.sorted()
  }
}

// Whether a block is over a quarter full, or is next to one that makes up for it.
fn Runs.is_worth_a_page(self, at: Size) -> Bool {
  size = @blocks[at].size
  before = @blocks.get(at - 1)?.size else 0
  after = @blocks.get(at + 1)?.size else 0
  4 * size > payload_size or 2 * (before + size) > payload_size or size + after > payload_size
}

// Entries of these sizes nearly fill a page, or a half or a quarter of one, or are tiny.
const awkward_sizes: List<Size> = [0, 0, 1, 5, 20, 100, 1000, 1020, 2020, 2040, 4040, 4060, 4100]

test "a nearly empty block is always next to a fuller one" (seed: u16) {
  var pages = changing_pager(), runs = Runs.new(), rng = random.new(seed)
  sizes = awkward_sizes[..rng.below(awkward_sizes.size) + 1]
  for _ in 0..100 {
    batch = List.filled_by(rng.below(6) + 1, _ => {
      (Key { author: u64(rng.below(2)), number: rng.below(500) + 1 }, sizes[rng.below(sizes.size)])
    })

    runs.absorb_all(edit pages, sorted_of(batch), rng.below(4) + 1)
    if runs.blocks.size == 1 { continue }
    for at, block in runs.blocks {
      expect runs.is_worth_a_page(at)
      expect block.chain.pages.size == 1 or block.first == block.last
    }
  }
}

// Replaces some blocks with just their first few entries, as a repair might.
fn Runs.wear_some(edit self, edit pages: Pager<SimulatedDisk>, edit rng: random.Rng) {
  var remains = Map<Size, Sorted>(), replaced = List<Size>()
  for at, block in @blocks {
    if rng.chance(0.7) { continue }
    var left = Sorted.new()
    left.extend(read_block(edit pages, block).records().first_items(rng.below(3)))
    remains[at] = left
  }

  planned = patches.plan(edit pages, self, remains)
  before = @blocks.size
  self = patches.mend(edit pages, @blocks, planned, edit replaced)
  if remains.all((_, left) => left.bytes.size <= payload_size) { expect @blocks.size <= before }
}

test "after repairs, a nearly empty block is the last or is next to a fuller one" (seed: u16) {
  var pages = changing_pager(), runs = Runs.new(), rng = random.new(seed)
  sizes = awkward_sizes[..rng.below(awkward_sizes.size) + 1]
  for _ in 0..100 {
    batch = List.filled_by(rng.below(20) + 1, _ => {
      (Key { author: u64(rng.below(2)), number: rng.below(500) + 1 }, sizes[rng.below(sizes.size)])
    })

    runs.absorb_all(edit pages, sorted_of(batch), rng.below(4) + 1)
    if rng.chance(0.1) { runs.wear_some(edit pages, edit rng) }
    for at in 1..runs.blocks.size {
      expect runs.is_worth_a_page(at - 1) and runs.blocks[at - 1].last < runs.blocks[at].first
    }
  }
}

fn Runs.refuse(edit self, edit pages: Pager<SimulatedDisk>, author: u64) {
  var replaced = List<Size>()
  (remains, _) = patches.remains_without(edit pages, self, author)
  planned = patches.plan(edit pages, self, remains)
  writes = pages.disk.page_writes
  self = patches.mend(edit pages, @blocks, planned, edit replaced)
  expect pages.disk.page_writes - writes <= min(replaced.size, spare.max_patched_blocks)
}

test "a refusal writes few pages, and leaves a nearly empty block only as a repair would" (
  seed: u16,
) {
  var pages = changing_pager(), runs = Runs.new(), rng = random.new(seed)
  sizes = awkward_sizes[..rng.below(awkward_sizes.size) + 1]
  for _ in 0..100 {
    batch = List.filled_by(rng.below(20) + 1, _ => {
      (Key { author: u64(rng.below(20)), number: rng.below(500) + 1 }, sizes[rng.below(sizes.size)])
    })

    runs.absorb_all(edit pages, sorted_of(batch), rng.below(4) + 1)
    runs.refuse(edit pages, u64(rng.below(20)))
    for at in 1..runs.blocks.size {
      expect runs.is_worth_a_page(at - 1) and runs.blocks[at - 1].last < runs.blocks[at].first
    }
  }
}

// Returns runs with a block for each list of sizes, whose entries are all by one author.
fn runs_of(edit pages: Pager<SimulatedDisk>, sizes: [List<Size>]) -> Runs {
  var blocks = List<Block>()
  for at, block in sizes {
    entries = sorted_of(List.filled_by(block.size, i => {
      (Key { author: 1, number: 10 * at + i + 1 }, block[i])
    }))

    blocks.append(write_blocks(edit pages, entries.records()))
  }

  Runs.new(blocks)
}

test "patching takes no more pages than it frees, however badly the entries pack together" {
  var pages = changing_pager(), remains = Map<Size, Sorted>(), replaced = List<Size>()
  runs = runs_of(edit pages, [[3100, 900], [3260], [1830]])
  for at, block in runs.blocks { remains[at] = read_block(edit pages, block) }
  planned = patches.plan(edit pages, runs, remains)
  expect patches.mend(edit pages, runs.blocks, planned, edit replaced).blocks.size == 3
}

test "a thin patch leaves a huge entry after it where it is" {
  var pages = changing_pager()
  runs = runs_of(edit pages, [[10], [3000], [50_000]])
  [patch] = patches.plan(edit pages, runs, Map.of_pairs([(Size(1), Sorted.new())])) else {
    panic("there should be one patch")
  }

  expect patch.first_block == 0 and patch.end_block == 2
}

test "one new record rewrites one block" {
  var pages = changing_pager(), runs = Runs.new()
  runs.absorb_all(edit pages, short_entries(List.filled_by(1000, i => 2 * i + 1)), 100)
  expect runs.blocks.size == 26

  expected = runs.blocks[runs.home_of(Key { author: 1, number: 1000 })].chain.pages
  pending = short_entries([1000])
  step = runs.plan_step(edit pages, pending, 0, 100)
  undo = runs.splice(step.write(edit pages, pending))
  expect undo.flat_map(splice => splice.pages()) == expected
}

test "a step can be undone" (earlier: List<Sample>, later: List<Sample>) {
  var pages = changing_pager(), runs = Runs.new()
  runs.absorb_all(edit pages, sorted_of(earlier.map(each => (each.key(), each.body.size))), 100)
  before = copy runs.blocks

  pending = sorted_of(later.map(each => (each.key(), each.body.size)))
  undo = runs.splice(runs.plan_step(edit pages, pending, 0, 100).write(edit pages, pending))
  _ = runs.splice(undo)
  expect runs.blocks == before
}

test "a step stops at its budget" {
  var pages = changing_pager(), runs = Runs.new()
  pending = short_entries(List.filled_by(1000, i => i + 1))
  step = runs.plan_step(edit pages, pending, 0, 3)
  _ = runs.splice(step.write(edit pages, pending))
  expect step.next == 120 and runs.blocks.size == 4
}

test "blocks stay half full when records arrive one at a time, in either direction" {
  var pages = changing_pager(), runs = Runs.new()
  is_rising = each(true, false)
  for i in 1..=200 {
    runs.absorb_all(edit pages, short_entries([if is_rising { i } else { 201 - i }]), 4)
  }

  for block in runs.blocks { expect block.last.number - block.first.number + 1 >= 19 }
}

test "a log that grows between two huge entries shares no page with them, and stays in one block" {
  var pages = changing_pager(), runs = Runs.new()
  huge = sorted_of([(Key { author: 0, number: 1 }, 50_000), (Key { author: 2, number: 1 }, 50_000)])
  runs.absorb_all(edit pages, huge, 100)
  is_rising = each(true, false)
  for i in 1..=30 {
    runs.absorb_all(edit pages, short_entries([if is_rising { i } else { 31 - i }]), 4)
  }

  expect runs.blocks.map(block => block.chain.pages.size) == [13, 1, 13]
}
