// Chooses what to send a neighbor, by comparing two summaries.

import ./ranges { Ranges, Span, covers }
import ./storage/records { Key }
import ./summary { Holding, Summary }

pub data Stretch { author: u64, span: Span }

// How far a handover has got: a stretch, and how many of its numbers have been sent.
pub data Position { stretch: Size = 0, sent: Size = 0 }

// The numbers to send to one neighbor, each with all its versions.
pub type Handover { stretches: List<Stretch>, internal position: Position = Position {} }

// What the neighbor is known to lack comes first, and an author's lowest numbers before the rest,
// so that a handover that's cut short has done the most to extend what they can read.
pub fn plan(ours: Summary, theirs: Summary) -> Handover {
  // Nothing that they lack is left out, and nothing that we lack is promised.
  claim every author: u64 {
    every number: Int {
      if ours.holds(author, number) and not theirs.holds(author, number) {
        includes(result.stretches, author, number)
      }
    }
  }

  claim is_held(result.stretches, ours)

  // They hear of every fork that we know of and they don't.
  claim every author: u64 {
    every number: Int {
      if ours.holds(author, number)
          and ours.flags(author, number)
          and not theirs.flags(author, number) {
        includes(result.stretches, author, number)
      }
    }
  }

  // Nothing else is sent, except a whole log that differs from theirs only in its digest.
  claim every author: u64 {
    every number: Int {
      includes(result.stretches, author, number) == is_owed(ours, theirs, author, number)
    }
  }

  // No number is sent twice, and each author's lowest go first.
  claim is_rising(result.stretches)

  authors = ours.authors()
  var needed = List<Stretch>(), suspect = List<Stretch>()
  for at, author in authors {
    invariant every other: u64 {
      every number: Int {
        (includes(needed, other, number) or includes(suspect, other, number))
          == (authors[..at].has(other) and is_owed(ours, theirs, other, number))
      }
    }

    invariant is_rising(needed + suspect)
    invariant every stretch in needed + suspect { authors[..at].has(stretch.author) }

    holding = ours.of(author)
    if hides_a_fork(holding, theirs.of(author)) {
      add_stretches(edit suspect, author, holding.held)
    } else {
      add_stretches(edit needed, author, lacking(holding, theirs.of(author)))
    }
  }

  Handover { stretches: needed + suspect }
}

fn add_stretches(edit stretches: List<Stretch>, author: u64, numbers: Ranges) {
  claim every other: u64 {
    every number: Int {
      includes(stretches, other, number)
        == (includes(old stretches, other, number)
          or (other == author and covers(numbers.spans, number)))
    }
  }

  claim stretches == old stretches + numbers.spans.map(span => Stretch { author, span })

  stretches.append(numbers.spans.map(span => Stretch { author, span }))
}

// Whether a handover is yet to start, and has just what's owed, once and in order.
internal spec fn Handover.is_planned_for(self, ours: Summary, theirs: Summary) -> Bool {
  @position == Position {} and is_rising(@stretches) and every author: u64 {
    every number: Int {
      includes(@stretches, author, number) == is_owed(ours, theirs, author, number)
    }
  }
}

spec fn is_owed(ours: Summary, theirs: Summary, author: u64, number: Int) -> Bool {
  mine = ours.of(author)
  yours = theirs.of(author)
  ours.holds(author, number)
    and (not theirs.holds(author, number)
      or (ours.flags(author, number) and not theirs.flags(author, number))
      or (mine.held == yours.held and mine.forked == yours.forked and mine.digest != yours.digest))
}

spec fn is_rising(stretches: [Stretch]) -> Bool {
  every i in 0..stretches.size {
    every j in 0..i {
      stretches[j].author != stretches[i].author or stretches[j].span.last < stretches[i].span.first
    }
  }
}

spec fn is_held(stretches: [Stretch], holder: Summary) -> Bool {
  every author: u64 {
    every number: Int {
      if includes(stretches, author, number) { holder.holds(author, number) }
    }
  }
}

spec fn includes(stretches: [Stretch], author: u64, number: Int) -> Bool {
  any stretch in stretches {
    stretch.author == author and stretch.span.first <= number <= stretch.span.last
  }
}

// Returns our numbers that they don't hold, or don't know to be forked.
fn lacking(ours: Holding, theirs: Holding) -> Ranges {
  claim every number: Int {
    is_news = not covers(theirs.held.spans, number)
      or (covers(ours.forked.spans, number) and not covers(theirs.forked.spans, number))
    covers(result.spans, number) == (covers(ours.held.spans, number) and is_news)
  }

  unflagged = ours.forked.without(theirs.forked)
  ours.held.without(theirs.held.without(unflagged))
}

// Whether two phones list the same numbers but hold different entries. Nothing says which, so the
// whole log has to be sent.
fn hides_a_fork(ours: Holding, theirs: Holding) -> Bool {
  ours.digest != theirs.digest and ours.held == theirs.held and ours.forked == theirs.forked
}

// Returns the number to send at a position, and the position after it, or none at the end.
internal fn Handover.key_at(self, position: Position) -> (Key, Position)? {
  stretch = try @stretches.get(position.stretch)
  key = Key { author: stretch.author, number: stretch.span.first + position.sent }
  if key.number == stretch.span.last { return (key, Position { stretch: position.stretch + 1 }) }
  (key, Position { ..position, sent: position.sent + 1 })
}
