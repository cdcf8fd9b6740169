// Says which entries of a journal or a backlog have been dropped. Their pages aren't rewritten, so
// those entries are left out each time that the pages are read.
//
// A refused author's entries are all dropped, so refusing needs no cutoff. One is made when the
// refusal ends, to tell the dropped entries from those that come later.

import cursor
import leb128
import ../choices { Choices }
import ./records { Slot }

// For each such author, how many bytes had been written by then.
pub type Cutoffs { sizes: Map<u64, Size> = Map() }

pub Cutoffs is Equal

pub fn Cutoffs.new() -> Cutoffs { Cutoffs {} }

// Drops an author's entries that lie in the first `size` bytes.
pub fn Cutoffs.add(edit self, author: u64, size: Size) {
  if size > 0 { @sizes[author] = size }
}

pub fn Cutoffs.keeps(self, slot: Slot, chosen: Choices) -> Bool {
  author = slot.key.author
  chosen.of(author) != :refused and slot.end > (@sizes.get(author) else 0)
}

// Writes a varint count of authors, and then for each, its id (8 bytes) and a varint size.
pub fn Cutoffs.encode(self, edit out: List<u8>) {
  leb128.put(edit out, u64(@sizes.size))
  for author, size in @sizes {
    out.put_le64(author)
    leb128.put(edit out, u64(size))
  }
}

pub fn Cutoffs.decode(edit input: cursor.Cursor) -> Cutoffs {
  var found = Cutoffs {}
  for _ in 0..input.varint_size() { found.add(input.le64(), input.varint_size()) }
  found
}
