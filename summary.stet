// The list of what a phone holds, which it saves on its disk and advertises to its neighbors.

pub module

import cursor
import leb128
import xxh { xxh64 }
import ./ranges { Ranges, covers }
import ./storage/records { Malformed, Record }

// What a phone has of one author's log.
pub data Holding {
  held: Ranges = Ranges.new(),

  // The held numbers that have more than one version.
  forked: Ranges = Ranges.new(),

  // The sum of a hash of each entry, which doesn't depend on the order that they came in. It tells
  // apart two phones that hold the same numbers but different entries.
  digest: u64 = 0,
}

const nothing = Holding {}

pub type Summary { holdings: Map<u64, Holding> = Map() }

pub Summary is Equal

internal fn Summary.new() -> Summary { Summary {} }

// Returns the authors that have at least one entry, in increasing order.
pub fn Summary.authors(self) -> List<u64> {
  claim every author: u64 { result.has(author) or @of(author).held.spans.is_empty() }
  claim every i in 0..result.size {
    every j in 0..i { result[j] < result[i] }
  }

  @holdings.keys().sorted()
}

pub fn Summary.of(self, author: u64) -> read Holding { @holdings.get(author) else nothing }

pub spec fn Summary.holds(self, author: u64, number: Int) -> Bool {
  covers(@of(author).held.spans, number)
}

pub spec fn Summary.flags(self, author: u64, number: Int) -> Bool {
  covers(@of(author).forked.spans, number)
}

// Counts an entry that differs from every one counted so far. So if its number is already held, the
// number has forked.
internal fn Summary.count(edit self, record: Record) {
  claim every author: u64 {
    every number: Int {
      is_this = author == record.key.author and number == record.key.number
      was_held = (old self).holds(author, number)
      @holds(author, number) == (was_held or is_this)
        and @flags(author, number) == ((old self).flags(author, number) or (is_this and was_held))
    }
  }

  edit holding = @holdings.get_or_insert(record.key.author, Holding {})
  if not holding.held.add(record.key.number) { holding.forked.add(record.key.number) }
  holding.digest +%= xxh64(record.body, u64(record.key.number))
}

// Writes a varint count of authors, and then for each, its id (8 bytes), its held and its forked
// ranges, and its digest (8 bytes).
internal fn Summary.encode(self, edit out: List<u8>) {
  leb128.put(edit out, u64(@holdings.size))
  for author in @authors() {
    holding = @of(author)
    out.put_le64(author)
    holding.held.encode(edit out)
    holding.forked.encode(edit out)
    out.put_le64(holding.digest)
  }
}

internal fn Summary.decode(edit input: cursor.Cursor) -> Summary fails Malformed | cursor.Error {
  var holdings = Map<u64, Holding>()
  for _ in 0..input.varint_size() {
    author = input.le64()
    held = Ranges.decode(edit input)
    forked = Ranges.decode(edit input)
    if holdings.has(author) { fail Malformed {} }
    holdings[author] = Holding { held, forked, digest: input.le64() }
  }

  Summary { holdings }
}
