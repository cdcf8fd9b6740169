// Chooses what to send a neighbor, by comparing two summaries.

import ./ranges { Ranges, Span }
import ./storage/records { Key }
import ./summary { Holding, Summary }

pub data Stretch { author: u64, span: Span }

// How far a handover has got: a stretch, and how many of its numbers have been sent.
pub data Position { stretch: Size = 0, sent: Size = 0 }

// The numbers to send to one neighbor, each with all its versions.
pub type Handover { stretches: List<Stretch>, internal position: Position = Position {} }

// What the neighbor is known to lack comes first, and an author's lowest numbers before the rest,
// so that a handover that's cut short has done the most to extend what they can read.
pub fn plan(ours: Summary, theirs: Summary) -> Handover {
  var needed = List<Stretch>(), suspect = List<Stretch>()
  for author in ours.authors() {
    holding = ours.of(author)
    if hides_a_fork(holding, theirs.of(author)) {
      for span in holding.held.spans { suspect.push(Stretch { author, span }) }
    } else {
      for span in lacking(holding, theirs.of(author)).spans {
        needed.push(Stretch { author, span })
      }
    }
  }

  Handover { stretches: needed + suspect }
}

// Returns our numbers that they don't hold, or don't know to be forked.
fn lacking(ours: Holding, theirs: Holding) -> Ranges {
  unflagged = ours.forked.without(theirs.forked)
  ours.held.without(theirs.held.without(unflagged))
}

// Whether two phones list the same numbers but hold different entries. Nothing says which, so the
// whole log has to be sent.
fn hides_a_fork(ours: Holding, theirs: Holding) -> Bool {
  ours.digest != theirs.digest and ours.held == theirs.held and ours.forked == theirs.forked
}

// Returns the number to send at a position, and the position after it, or none at the end.
internal fn Handover.key_at(self, position: Position) -> (Key, Position)? {
  stretch = try @stretches.get(position.stretch)
  key = Key { author: stretch.author, number: stretch.span.first + position.sent }
  if key.number == stretch.span.last { return (key, Position { stretch: position.stretch + 1 }) }
  (key, Position { ..position, sent: position.sent + 1 })
}
