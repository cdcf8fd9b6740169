// Remembers the numbers that a store has dropped from the end of an author's log. Other phones may
// still have those tips, so a new one under any of their numbers would be a fork for good.

import ../ranges { Number }
import ../summary { Summary }

// For each such author, the highest number that has been dropped.
pub type Retired { pub readonly numbers: Map<u64, Number> = Map() }

pub Retired is Equal

pub fn Retired.new() -> Retired { Retired {} }

// Returns 0 for an author who has none.
pub fn Retired.of(self, author: u64) -> Int { @numbers.get(author) else 0 }

pub fn Retired.add(edit self, author: u64, number: Int) {
  if number > @of(author) { @numbers[author] = number }
}

// Adds each author's highest number, if it's above all that are left.
pub fn Retired.add_lost(edit self, earlier: Summary, left: Summary) {
  for author in earlier.authors() {
    highest = earlier.of(author).held.highest()
    if highest > left.of(author).held.highest() { @add(author, highest) }
  }
}
