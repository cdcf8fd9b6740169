// The list of what a phone holds, which it saves on its disk and advertises to its neighbors.

pub module

import cursor
import leb128
import xxh { xxh64 }
import ./ranges { Ranges, covers }
import ./storage/records { Key, Malformed, Record }

// What a phone has of one author's log.
pub data Holding {
  held: Ranges = Ranges.new(),

  // The held numbers that have more than one version.
  forked: Ranges = Ranges.new(),

  // The sum of a hash of each entry, which doesn't depend on the order that they came in. It tells
  // apart two phones that hold the same numbers but different entries.
  digest: u64 = 0,
}

const nothing = Holding {}

pub type Summary { holdings: Map<u64, Holding> = Map() }

pub Summary is Equal

internal fn Summary.new() -> Summary { Summary {} }

// Returns the authors that have at least one entry, in increasing order.
pub fn Summary.authors(self) -> List<u64> {
  claim every author: u64 { result.has(author) or @of(author).held.spans.is_empty() }
  claim every i in 0..result.size {
    every j in 0..i { result[j] < result[i] }
  }

  @holdings.keys().sorted()
}

pub fn Summary.of(self, author: u64) -> read Holding { @holdings.get(author) else nothing }

// Whether an author has at least one entry.
internal fn Summary.has(self, author: u64) -> Bool { @holdings.has(author) }

internal fn Summary.author_count(self) -> Size { @holdings.size }

// Returns how many authors there would be with a batch that's in order of key.
internal fn Summary.author_count_with(self, batch: [Record]) -> Size {
  logs = batch.chunks_by(record => record.key.author)
  @holdings.size + logs.count(log => not @has(log[0].key.author))
}

// Forgets an author, as if none of their entries had been counted.
internal fn Summary.remove(edit self, author: u64) { @holdings.swap_remove(author) }

pub spec fn Summary.holds(self, author: u64, number: Int) -> Bool {
  covers(@of(author).held.spans, number)
}

pub spec fn Summary.flags(self, author: u64, number: Int) -> Bool {
  covers(@of(author).forked.spans, number)
}

// Counts entries that differ from each other, and from every one counted so far. So a number that's
// already held, or that comes twice, has forked. They're quickest to count in order of key.
internal fn Summary.count(edit self, batch: [Record]) {
  claim has_counted(old self, self, batch)

  var done = 0
  while done < batch.size {
    invariant 0 <= done <= batch.size and has_counted(old self, self, batch[..done])

    rest = batch[done..]
    author = rest[0].key.author
    length = rest.find_where(record => record.key.author != author) else rest.size
    @holdings.get_or_insert(author, Holding {}).count(rest[..length])
    done += length
  }
}

// Whether the later summary is the earlier one with just the batch's numbers added, and just the
// forks that they make flagged.
internal spec fn has_counted(earlier: Summary, later: Summary, batch: [Record]) -> Bool {
  every author: u64 {
    every number: Int {
      offered = batch.count(record => record.key.author == author and record.key.number == number)
      was_held = earlier.holds(author, number)
      is_fork = offered >= 2 or (offered == 1 and was_held)
      later.holds(author, number) == (was_held or offered >= 1)
        and later.flags(author, number) == (earlier.flags(author, number) or is_fork)
    }
  }
}

// Counts entries by one author.
fn Holding.count(edit self, run: [Record]) {
  claim every number: Int {
    offered = run.count(record => record.key.number == number)
    was_held = covers(old @held.spans, number)
    is_fork = offered >= 2 or (offered == 1 and was_held)
    covers(@held.spans, number) == (was_held or offered >= 1)
      and covers(@forked.spans, number) == (covers(old @forked.spans, number) or is_fork)
  }

  var gained = Ranges.new(), forks = Ranges.new()
  for at, record in run {
    invariant every number: Int {
      offered = run[..at].count(each => each.key.number == number)
      was_held = covers(@held.spans, number)
      covers(gained.spans, number) == (offered >= 1 and not was_held)
        and covers(forks.spans, number) == (offered >= 2 or (offered == 1 and was_held))
    }

    number = record.key.number
    if @held.has(number) or not gained.add(number) { forks.add(number) }
    @digest +%= xxh64(record.body, u64(number))
  }

  @held.add_all(gained)
  @forked.add_all(forks)
}

// Returns each author's numbers that have fewer versions in a summary of what's left. A summary
// doesn't say how many versions a fork has. So one that's still a fork is included if the author
// has lost anything, and it lies in a hole: a stretch of keys where entries were lost.
internal fn Summary.losses(self, left: Summary, holes: [(Key, Key)]) -> Map<u64, Ranges> {
  // Every number that's gone, or is no longer a fork, is reported. Any other that's reported was a
  // fork.
  claim every author: u64 {
    every number: Int {
      if has_lost(@of(author), left.of(author), number) { reports(result, author, number) }
    }
  }

  claim every author: u64 {
    every number: Int {
      if reports(result, author, number) {
        has_lost(@of(author), left.of(author), number) or @flags(author, number)
      }
    }
  }

  var lost = Map<u64, Ranges>()
  authors = @authors()
  for at, author in authors {
    invariant every other in authors[..at] {
      every number: Int {
        if has_lost(@of(other), left.of(other), number) { reports(lost, other, number) }
      }
    }

    invariant every other: u64 {
      every number: Int {
        if reports(lost, other, number) {
          has_lost(@of(other), left.of(other), number) or @flags(other, number)
        }
      }
    }

    numbers = @of(author).losses(left.of(author), author, holes)
    if not numbers.spans.is_empty() { lost[author] = numbers }
  }

  lost
}

fn Holding.losses(self, left: Holding, author: u64, holes: [(Key, Key)]) -> Ranges {
  claim every number: Int {
    if has_lost(self, left, number) { covers(result.spans, number) }
  }

  claim every number: Int {
    if covers(result.spans, number) {
      has_lost(self, left, number) or covers(@forked.spans, number)
    }
  }

  var lost = Ranges.new()
  if @digest != left.digest {
    for span in @forked.spans {
      for number in span.first..=span.last {
        if is_in(holes, Key { author, number }) { lost.add(number) }
      }
    }
  }

  lost.add_all(@held.without(left.held))
  lost.add_all(@forked.without(left.forked))
  lost
}

// The holes are in order.
fn is_in(holes: [(Key, Key)], key: Key) -> Bool {
  at = holes.partition_point(hole => hole.1 < key)
  at < holes.size and holes[at].0 <= key
}

spec fn reports(lost: Map<u64, Ranges>, author: u64, number: Int) -> Bool {
  lost.get(author) is some(numbers) and covers(numbers.spans, number)
}

// Whether a number is no longer held, or no longer forked.
spec fn has_lost(earlier: Holding, later: Holding, number: Int) -> Bool {
  (covers(earlier.held.spans, number) and not covers(later.held.spans, number))
    or (covers(earlier.forked.spans, number) and not covers(later.forked.spans, number))
}

// Writes a varint count of authors, and then for each, its id (8 bytes), its held and its forked
// ranges, and its digest (8 bytes).
internal fn Summary.encode(self, edit out: List<u8>) {
  leb128.put(edit out, u64(@holdings.size))
  for author in @authors() {
    holding = @of(author)
    out.put_le64(author)
    holding.held.encode(edit out)
    holding.forked.encode(edit out)
    out.put_le64(holding.digest)
  }
}

internal fn Summary.decode(edit input: cursor.Cursor) -> Summary fails Malformed | cursor.Error {
  var holdings = Map<u64, Holding>()
  for _ in 0..input.varint_size() {
    author = input.le64()
    held = Ranges.decode(edit input)
    forked = Ranges.decode(edit input)
    if holdings.has(author) { fail Malformed {} }
    holdings[author] = Holding { held, forked, digest: input.le64() }
  }

  Summary { holdings }
}
