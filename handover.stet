// Chooses what to send a neighbor, by comparing two summaries and going by the neighbor's choices.

import ./choices { Choices }
import ./ranges { Ranges, Span, covers }
import ./storage/records { Key }
import ./summary { Holding, Summary }

pub data Stretch { author: u64, span: Span }

// How far a handover has got: a stretch, and how many of its numbers have been sent.
pub data Position { stretch: Size = 0, sent: Size = 0 }

// The numbers to send to one neighbor, each with all its versions.
pub type Handover { stretches: List<Stretch>, internal position: Position = Position {} }

// An author's place in a handover. What the neighbor is known to lack comes before the whole logs
// that are sent to find a fork, and within each of those, the authors whom they follow come first.
data Turn { is_whole_log: Bool, is_unfollowed: Bool, author: u64 }

Turn is Ordered

// An author's lowest numbers come before the rest, so that a handover that's cut short has done the
// most to extend what the neighbor can read.
pub fn plan(ours: Summary, theirs: Summary, chosen: Choices) -> Handover {
  // It has just what's owed: what they want and lack, the forks that they don't know of, and each
  // whole log that differs from theirs only in its digest.
  claim every author: u64 {
    every number: Int {
      includes(result.stretches, author, number) == is_owed(ours, theirs, chosen, author, number)
    }
  }

  // No number is sent twice, and each author's lowest go first.
  claim is_rising(result.stretches)

  // It starts at its beginning, and the authors come in turn.
  claim result.position == Position {}
  claim is_in_turn(result.stretches, ours, theirs, chosen)

  // They're never sent a refused author, or with their switch on, one whom they don't follow.
  claim every stretch in result.stretches {
    choice = chosen.of(stretch.author)
    choice != :refused and (choice == :followed or not chosen.is_followed_only)
  }

  turns = turns_of(ours, theirs, chosen)
  var stretches = List<Stretch>()
  for at, turn in turns {
    invariant every author: u64 {
      every number: Int {
        includes(stretches, author, number)
          == (has_turn(turns[..at], author) and is_owed(ours, theirs, chosen, author, number))
      }
    }

    invariant is_rising(stretches) and is_in_turn(stretches, ours, theirs, chosen)
    invariant every stretch in stretches { has_turn(turns[..at], stretch.author) }

    holding = ours.of(turn.author)
    if turn.is_whole_log {
      add_stretches(edit stretches, turn.author, holding.held)
    } else {
      add_stretches(edit stretches, turn.author, lacking(holding, theirs.of(turn.author)))
    }
  }

  Handover { stretches }
}

// Returns a turn for each of our authors whom they want, in order.
fn turns_of(ours: Summary, theirs: Summary, chosen: Choices) -> List<Turn> {
  claim every author: u64 {
    has_turn(result, author) or not chosen.wants(author) or ours.of(author).held.spans.is_empty()
  }

  claim every turn in result {
    chosen.wants(turn.author)
      and turn.is_whole_log == differs_only_in_digest(ours.of(turn.author), theirs.of(turn.author))
  }

  claim every i in 0..result.size {
    every j in 0..i {
      goes_before(result[j].author, result[i].author, ours, theirs, chosen)
    }
  }

  var turns = ours.authors().filter(author => chosen.wants(author)).map(author => Turn {
    is_whole_log: hides_a_fork(ours.of(author), theirs.of(author)),
    is_unfollowed: chosen.of(author) != :followed,
    author,
  })

  turns.sort()
  turns
}

fn add_stretches(edit stretches: List<Stretch>, author: u64, numbers: Ranges) {
  claim every other: u64 {
    every number: Int {
      includes(stretches, other, number)
        == (includes(old stretches, other, number)
          or (other == author and covers(numbers.spans, number)))
    }
  }

  claim stretches == old stretches + numbers.spans.map(span => Stretch { author, span })

  stretches.append(numbers.spans.map(span => Stretch { author, span }))
}

// Whether a handover is yet to start, and has just what's owed, once and in order.
internal spec fn Handover.is_planned_for(
  self,
  ours: Summary,
  theirs: Summary,
  chosen: Choices,
) -> Bool {
  @position == Position {}
    and is_rising(@stretches)
    and is_in_turn(@stretches, ours, theirs, chosen)
    and every author: u64 {
      every number: Int {
        includes(@stretches, author, number) == is_owed(ours, theirs, chosen, author, number)
      }
    }
}

spec fn is_owed(ours: Summary, theirs: Summary, chosen: Choices, author: u64, number: Int) -> Bool {
  chosen.wants(author)
    and ours.holds(author, number)
    and (not theirs.holds(author, number)
      or (ours.flags(author, number) and not theirs.flags(author, number))
      or differs_only_in_digest(ours.of(author), theirs.of(author)))
}

spec fn differs_only_in_digest(mine: Holding, yours: Holding) -> Bool {
  mine.held == yours.held and mine.forked == yours.forked and mine.digest != yours.digest
}

// Whether one author is sent before another: a whole log last, then the followed first, then by id.
spec fn goes_before(one: u64, other: u64, ours: Summary, theirs: Summary, chosen: Choices) -> Bool {
  is_other_whole = differs_only_in_digest(ours.of(other), theirs.of(other))
  is_followed = chosen.of(one) == :followed
  if differs_only_in_digest(ours.of(one), theirs.of(one)) != is_other_whole {
    is_other_whole
  } else if is_followed != (chosen.of(other) == :followed) {
    is_followed
  } else {
    one < other
  }
}

spec fn is_in_turn(stretches: [Stretch], ours: Summary, theirs: Summary, chosen: Choices) -> Bool {
  every i in 0..stretches.size {
    every j in 0..i {
      stretches[j].author == stretches[i].author
        or goes_before(stretches[j].author, stretches[i].author, ours, theirs, chosen)
    }
  }
}

spec fn has_turn(turns: [Turn], author: u64) -> Bool {
  any turn in turns { turn.author == author }
}

spec fn is_rising(stretches: [Stretch]) -> Bool {
  every i in 0..stretches.size {
    every j in 0..i {
      stretches[j].author != stretches[i].author or stretches[j].span.last < stretches[i].span.first
    }
  }
}

spec fn includes(stretches: [Stretch], author: u64, number: Int) -> Bool {
  any stretch in stretches {
    stretch.author == author and stretch.span.first <= number <= stretch.span.last
  }
}

// Returns our numbers that they don't hold, or don't know to be forked.
fn lacking(ours: Holding, theirs: Holding) -> Ranges {
  claim every number: Int {
    is_news = not covers(theirs.held.spans, number)
      or (covers(ours.forked.spans, number) and not covers(theirs.forked.spans, number))
    covers(result.spans, number) == (covers(ours.held.spans, number) and is_news)
  }

  unflagged = ours.forked.without(theirs.forked)
  ours.held.without(theirs.held.without(unflagged))
}

// Whether two phones list the same numbers but hold different entries. Nothing says which, so the
// whole log has to be sent.
fn hides_a_fork(ours: Holding, theirs: Holding) -> Bool {
  ours.digest != theirs.digest and ours.held == theirs.held and ours.forked == theirs.forked
}

// Returns the number to send at a position, and the position after it, or none at the end.
internal fn Handover.key_at(self, position: Position) -> (Key, Position)? {
  stretch = try @stretches.get(position.stretch)
  key = Key { author: stretch.author, number: stretch.span.first + position.sent }
  if key.number == stretch.span.last { return (key, Position { stretch: position.stretch + 1 }) }
  (key, Position { ..position, sent: position.sent + 1 })
}
