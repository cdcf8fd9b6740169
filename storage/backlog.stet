// A journal that has been closed to new entries, and is being regrouped in order of key. Its pages
// stay in the file until the last of its entries is in a run.

import ../choices { Choices }
import ./cutoffs { Cutoffs }
import ./pager { Chain, FileError }
import ./records { Key, Record, Sorted }
import ./spare

pub data Backlog {
  chain: Chain = Chain {},
  entries: Sorted = Sorted.new(),  // These leave out any that have been dropped.
  done: Size = 0,                  // how many of the entries are in the runs already

  // The bytes of the entries that aren't done, and what more they may take once they are.
  size_left: Int = 0,
  overhead_left: Int = 0,
}

pub fn Backlog.of(
  take chain: Chain,
  take bytes: List<u8>,
  cutoffs: Cutoffs,
  chosen: Choices,
  done: Size = 0,
) -> Backlog {
  page = chain.link().page
  var entries = Sorted.decode(bytes) catch _ { fail FileError.damaged(page) }
  entries.retain(slot => cutoffs.keeps(slot, chosen))
  if done > entries.slots.size { fail FileError.damaged(page) }
  var found = Backlog { chain, entries, done }
  found.measure()
  found
}

// Returns the backlog without an author's entries. If that finishes it, its pages are added to
// those that are replaced.
pub fn Backlog.without(self, author: u64, edit replaced: List<Size>) -> Backlog {
  var rest = copy self
  rest.done = @entries.slots[..@done].count(slot => slot.key.author != author)
  rest.entries.retain(slot => slot.key.author != author)
  rest.measure()
  if not rest.is_finished() { return rest }

  replaced.extend(@chain.pages)
  Backlog {}
}

fn Backlog.measure(edit self) {
  @size_left = @size_between(@done, @entries.slots.size)
  @overhead_left = spare.overhead_of(@entries.slots[@done..])
}

// Returns how many bytes the entries from one position to another take, if all are put in order.
fn Backlog.size_between(self, start: Size, end: Size) -> Int {
  var size = 0
  for at in start..end {
    size += records.encoded_size(@entries.record(at), @entries.slots.get(at - 1)?.key)
  }

  size
}

// Records that the entries before this one are in the runs.
pub fn Backlog.advance_to(edit self, next: Size) {
  @size_left -= @size_between(@done, next)
  @overhead_left -= spare.overhead_of(@entries.slots[@done..next])
  @done = next
}

// Returns the share of its pages that the entries which aren't done take.
pub fn Backlog.pages_left(self) -> Size {
  (@chain.pages.size * @size_left).ceil_div(@entries.bytes.size)
}

pub fn Backlog.is_finished(self) -> Bool { @done == @entries.slots.size }

// Whether less than part / whole of the entries have been regrouped.
pub fn Backlog.is_behind(self, part: Int, whole: Int) -> Bool {
  not @is_finished() and i128(@done) * whole < i128(@entries.slots.size) * part
}

// Adds the body of each entry that has this key and isn't in the runs yet.
pub fn Backlog.find(self, key: Key, edit bodies: List<List<u8>>) {
  @entries.find(key, edit bodies, skipped: @done)
}

// Returns the entries from one key to another that are in the runs already.
pub fn Backlog.regrouped_between(self, first: Key, last: Key) -> List<Record> {
  start = @entries.slots[..@done].partition_point(slot => slot.key < first)
  end = @entries.slots[..@done].partition_point(slot => slot.key <= last)
  List.filled_by(end - start, offset => @entries.record(start + offset))
}
