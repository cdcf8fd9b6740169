// The entries that arrived most recently, in the order that they were appended to the file. They're
// also kept in memory, so finding one reads no page.

import ../choices { Choices }
import ./backlog { Backlog }
import ./cutoffs { Cutoffs }
import ./pager { Chain, FileError }
import ./records { Key, Record, Slot }
import ./spare

pub type Journal {
  pub readonly chain: Chain = Chain {},
  pub readonly bytes: List<u8> = [],

  // What its entries may take beyond their own bytes, once they're regrouped.
  pub readonly overhead: Int = 0,

  // These leave out the entries that have been dropped.
  first_versions: Map<Key, Slot> = Map(),
  other_versions: Map<Key, List<Slot>> = Map(),
}

pub fn Journal.new() -> Journal { Journal {} }

pub fn Journal.of(chain: Chain, bytes: [u8], cutoffs: Cutoffs, chosen: Choices) -> Journal {
  slots = records.decode(bytes) catch _ { fail FileError.damaged(chain.link().page) }
  kept = slots.filter(slot => cutoffs.keeps(slot, chosen))
  var found = Journal {}
  found.extend(chain, bytes, kept)
  found
}

// Takes in pages that continue the journal's chain. The slots say where their records lie.
pub fn Journal.extend(edit self, more: Chain, bytes: [u8], slots: [Slot]) {
  for found in slots {
    slot = Slot { key: found.key, start: @bytes.size + found.start, end: @bytes.size + found.end }
    if @first_versions.get_or_insert(slot.key, slot) != slot {
      @other_versions.get_or_insert(slot.key, []).push(slot)
    }
  }

  @overhead += spare.overhead_of(slots)
  @bytes.extend(bytes)
  @chain.pages.extend(more.pages)
  @chain.checksum = more.checksum
}

// Records that the same bytes have been saved in other pages.
pub fn Journal.move_to(edit self, take chain: Chain) { @chain = chain }

// Returns the journal without an author's entries. If it has no others, its pages are added to
// those that are replaced.
pub fn Journal.without(self, author: u64, edit replaced: List<Size>) -> Journal {
  var rest = copy self
  rest.first_versions.retain((key, _) => key.author != author)
  rest.other_versions.retain((key, _) => key.author != author)
  if not rest.first_versions.is_empty() { return rest }

  replaced.extend(@chain.pages)
  Journal {}
}

pub fn Journal.as_backlog(self, cutoffs: Cutoffs, chosen: Choices) -> Backlog {
  Backlog.of(@chain, @bytes, cutoffs, chosen)
}

// Adds the body of each entry that has this key.
pub fn Journal.find(self, key: Key, edit bodies: List<List<u8>>) {
  first = @first_versions.get(key) else return
  bodies.push(@bytes[first.start..first.end])
  for slot in (@other_versions.get(key) else return) { bodies.push(@bytes[slot.start..slot.end]) }
}

// Returns the entries that lie between two places in the journal's bytes, in order of key.
pub fn Journal.records(self, from: Size, to: Size) -> List<Record> {
  var slots = @first_versions.values()
  for _, others in @other_versions { slots.extend(others) }
  var found = slots
    .filter(slot => from < slot.end <= to)
    .map(slot => Record { key: slot.key, body: @bytes[slot.start..slot.end] })
  found.sort_with((a, b) => a.key < b.key)
  found
}
