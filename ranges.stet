// A set of entry numbers, kept as the fewest ranges that cover it.

pub module

import cursor
import leb128
import ./storage/records { Malformed }

// An entry's place in its author's log.
pub type Number = Int where it >= 1

// The numbers from first to last, including both.
pub data Span { first: Number, last: Number } where first <= last

pub type Ranges { pub readonly spans: List<Span> = [] }
  claim are_apart(@spans)

// The spans are in order, and at least one number is missing between any two of them.
spec fn are_apart(spans: [Span]) -> Bool {
  every i in 0..spans.size {
    every j in 0..i { spans[j].last + 1 < spans[i].first }
  }
}

pub spec fn covers(spans: [Span], number: Int) -> Bool {
  any span in spans { span.first <= number <= span.last }
}

pub fn Ranges.new() -> Ranges {
  claim result.spans.is_empty()

  Ranges {}
}

pub fn Ranges.has(self, number: Int) -> Bool {
  claim result == covers(@spans, number)

  at = @spans.partition_point(span => span.last < number)
  at < @spans.size and @spans[at].first <= number
}

// Returns false if the number was already in the set.
pub fn Ranges.add(edit self, number: Number) -> ignorable Bool {
  claim result == not covers(old @spans, number)
  claim every other: Int {
    covers(@spans, other) == (other == number or covers(old @spans, other))
  }

  at = @spans.partition_point(span => span.last < number)
  if at < @spans.size and @spans[at].first <= number { return false }

  joins_previous = at > 0 and @spans[at - 1].last == number - 1
  joins_next = at < @spans.size and @spans[at].first - 1 == number
  if joins_previous and joins_next {
    @spans[at - 1].last = @spans[at].last
    @spans.remove(at)
  } else if joins_previous {
    @spans[at - 1].last = number
  } else if joins_next {
    @spans[at].first = number
  } else {
    @spans.insert(at, Span { first: number, last: number })
  }

  true
}

// Adds another set's numbers in one pass. Adding them one by one could move all the later spans for
// each of them.
internal fn Ranges.add_all(edit self, other: Ranges) {
  claim every number: Int {
    covers(@spans, number) == (covers(old @spans, number) or covers(other.spans, number))
  }

  lowest = other.spans.first() else return
  if other.highest() == lowest.first {
    // A lone number is the usual case, and adding it often moves nothing.
    @add(lowest.first)
    return
  }

  later = @spans.split_off(@spans.partition_point(span => span.last < lowest.first))
  var mine = 0, theirs = 0
  while mine < later.size or theirs < other.spans.size {
    invariant every number: Int {
      (covers(@spans, number) or covers(later[mine..], number))
        == (covers(old @spans, number) or covers(other.spans[..theirs], number))
    }

    if theirs == other.spans.size
        or (mine < later.size and later[mine].first <= other.spans[theirs].first) {
      @push(later[mine])
      mine += 1
    } else {
      @push(other.spans[theirs])
      theirs += 1
    }
  }
}

// Adds a span that starts no earlier than any other.
fn Ranges.push(edit self, span: Span) {
  proved require every each in @spans { each.first <= span.first }
  claim every number: Int {
    covers(@spans, number) == (covers(old @spans, number) or span.first <= number <= span.last)
  }

  claim every each in @spans { each.first <= span.first }

  if edit @spans.last() is some(top) and top.last >= span.first - 1 {
    top.last = max(top.last, span.last)
  } else {
    @spans.push(span)
  }
}

// Returns the last number before the first gap, or 0 if number 1 is missing.
pub fn Ranges.unbroken_through(self) -> Int {
  claim result >= 0 and not covers(@spans, result + 1)
  claim every number in 1..=result { covers(@spans, number) }

  if @spans.first() is some(span) and span.first == 1 { span.last } else { 0 }
}

// Returns the highest number, or 0 if the set is empty.
pub fn Ranges.highest(self) -> Int {
  claim if @spans.is_empty() { result == 0 } else { covers(@spans, result) }
  claim every span in @spans { span.last <= result }

  if @spans.last() is some(span) { span.last } else { 0 }
}

// Returns the numbers that are missing below the highest one.
pub fn Ranges.gaps(self) -> Ranges {
  claim every number: Int {
    covers(result.spans, number) == (1 <= number < @highest() and not covers(@spans, number))
  }

  top = @spans.last() else return Ranges {}
  Ranges { spans: [Span { first: 1, last: top.last }] }.without(self)
}

// Returns the numbers that are in this set and not in the other, in one pass over both.
pub fn Ranges.without(self, other: Ranges) -> Ranges {
  claim every number: Int {
    covers(result.spans, number) == (covers(@spans, number) and not covers(other.spans, number))
  }

  var kept = List<Span>(), mine = 0, theirs = 0
  var done = 0  // Every number up to this one has been kept or dropped.
  while mine < @spans.size {
    invariant every i in 0..mine { @spans[i].last <= done }
    invariant every i in 0..theirs { other.spans[i].last <= done }
    invariant every each in kept { each.last <= done }
    invariant every each in kept { each.last < done or not covers(@spans, done + 1) }
    invariant every number: Int {
      covers(kept, number)
        == (number <= done and covers(@spans, number) and not covers(other.spans, number))
    }

    span = @spans[mine]
    if span.last <= done {
      mine += 1
      continue
    }

    first = max(span.first, done + 1)
    if theirs == other.spans.size or other.spans[theirs].first > span.last {
      kept.push(Span { first, last: span.last })
      done = span.last
      continue
    }

    cut = other.spans[theirs]
    if cut.first > first { kept.push(Span { first, last: cut.first - 1 }) }
    done = max(done, cut.last)
    theirs += 1
  }

  Ranges { spans: kept }
}

// Writes varints: how many spans there are, and then for each, how far it starts after the earliest
// number that it could, and how many numbers follow its first.
internal fn Ranges.encode(self, edit out: List<u8>) {
  leb128.put(edit out, u64(@spans.size))
  var previous = -1
  for span in @spans {
    leb128.put(edit out, u64(span.first - 2 - previous))
    leb128.put(edit out, u64(span.last - span.first))
    previous = span.last
  }
}

internal fn Ranges.decode(edit input: cursor.Cursor) -> Ranges fails Malformed | cursor.Error {
  var spans = List<Span>(), previous = -1
  for _ in 0..input.varint_size() {
    invariant previous >= -1 and are_apart(spans) and every span in spans { span.last <= previous }

    first = Number.of(i128(previous) + 2 + i128(input.varint())) else fail Malformed {}
    last = Number.of(i128(first) + i128(input.varint())) else fail Malformed {}
    spans.push(Span { first, last })
    previous = last
  }

  Ranges { spans }
}
