// Remembers the numbers that a store has dropped from the end of an author's log. Other phones may
// still have those tips, so a new one under any of their numbers would be a fork for good.

import ../ranges { Number }
import ../summary { Summary }

// For each such author, the highest number that has been dropped.
pub type Retired { pub readonly numbers: Map<u64, Number> = Map() }

pub Retired is Equal

pub fn Retired.new() -> Retired { Retired {} }

// Returns 0 for an author who has none.
pub fn Retired.of(self, author: u64) -> Int { @numbers.get(author) else 0 }

pub fn Retired.add(edit self, author: u64, number: Int) {
  if number > @of(author) { @numbers[author] = number }
}

// Adds each author's highest number, if it's above all that are left.
pub fn Retired.add_lost(edit self, earlier: Summary, left: Summary) {
  claim every author: u64 { @of(author) >= (old self).of(author) }
  claim every author: u64 { @accounts_for(author, earlier, left) }

  authors = earlier.authors()
  for at, author in authors {
    invariant every other: u64 { @of(other) >= (old self).of(other) }
    invariant every other in authors[..at] { @accounts_for(other, earlier, left) }

    highest = earlier.of(author).held.highest()
    if highest > left.of(author).held.highest() { @add(author, highest) }
  }
}

spec fn Retired.accounts_for(self, author: u64, earlier: Summary, left: Summary) -> Bool {
  earlier.of(author).held.highest() <= max(left.of(author).held.highest(), @of(author))
}
