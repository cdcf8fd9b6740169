// Chooses what to send a neighbor, by comparing two summaries.

import ./ranges { Ranges, Span, covers }
import ./storage/records { Key }
import ./summary { Holding, Summary }

pub data Stretch { author: u64, span: Span }

// How far a handover has got: a stretch, and how many of its numbers have been sent.
pub data Position { stretch: Size = 0, sent: Size = 0 }

// The numbers to send to one neighbor, each with all its versions.
pub type Handover { stretches: List<Stretch>, internal position: Position = Position {} }

// What the neighbor is known to lack comes first, and an author's lowest numbers before the rest,
// so that a handover that's cut short has done the most to extend what they can read.
pub fn plan(ours: Summary, theirs: Summary) -> Handover {
  // Nothing that they lack is left out, and nothing that we lack is promised.
  claim every author: u64 {
    every number: Int {
      if ours.holds(author, number) and not theirs.holds(author, number) {
        includes(result.stretches, author, number)
      }
    }
  }

  claim is_held(result.stretches, ours)

  authors = ours.authors()
  var needed = List<Stretch>(), suspect = List<Stretch>()
  for at, author in authors {
    invariant every done in authors[..at] {
      every number: Int {
        if ours.holds(done, number) and not theirs.holds(done, number) {
          includes(needed, done, number)
        }
      }
    }

    invariant is_held(needed, ours) and is_held(suspect, ours)

    holding = ours.of(author)
    if hides_a_fork(holding, theirs.of(author)) {
      add_stretches(edit suspect, author, holding.held)
    } else {
      add_stretches(edit needed, author, lacking(holding, theirs.of(author)))
    }
  }

  Handover { stretches: needed + suspect }
}

fn add_stretches(edit stretches: List<Stretch>, author: u64, numbers: Ranges) {
  claim every other: u64 {
    every number: Int {
      includes(stretches, other, number)
        == (includes(old stretches, other, number)
          or (other == author and covers(numbers.spans, number)))
    }
  }

  stretches.append(numbers.spans.map(span => Stretch { author, span }))
}

spec fn is_held(stretches: [Stretch], holder: Summary) -> Bool {
  every author: u64 {
    every number: Int {
      if includes(stretches, author, number) { holder.holds(author, number) }
    }
  }
}

spec fn includes(stretches: [Stretch], author: u64, number: Int) -> Bool {
  any stretch in stretches {
    stretch.author == author and stretch.span.first <= number <= stretch.span.last
  }
}

// Returns our numbers that they don't hold, or don't know to be forked.
fn lacking(ours: Holding, theirs: Holding) -> Ranges {
  claim every number: Int {
    is_news = not covers(theirs.held.spans, number)
      or (covers(ours.forked.spans, number) and not covers(theirs.forked.spans, number))
    covers(result.spans, number) == (covers(ours.held.spans, number) and is_news)
  }

  unflagged = ours.forked.without(theirs.forked)
  ours.held.without(theirs.held.without(unflagged))
}

// Whether two phones list the same numbers but hold different entries. Nothing says which, so the
// whole log has to be sent.
fn hides_a_fork(ours: Holding, theirs: Holding) -> Bool {
  ours.digest != theirs.digest and ours.held == theirs.held and ours.forked == theirs.forked
}

// Returns the number to send at a position, and the position after it, or none at the end.
internal fn Handover.key_at(self, position: Position) -> (Key, Position)? {
  stretch = try @stretches.get(position.stretch)
  key = Key { author: stretch.author, number: stretch.span.first + position.sent }
  if key.number == stretch.span.last { return (key, Position { stretch: position.stretch + 1 }) }
  (key, Position { ..position, sent: position.sent + 1 })
}
