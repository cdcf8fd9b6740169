// Wears a third of the pages of large stores of each awkward shape, and then repairs and refills
// them. The repair is timed against building the store, so this machine's speed doesn't matter.

import random
import tiplog { Entry, Key, Store }
import ../disk { SimulatedDisk, page_size }
import ./shared/phones { Phone, hand_over, recharged }

const tips = 300_000

// Work that grows with the square of the tips is many times over this.
const max_slowdown = 5

table Shape {
  one_log
  all_gaps
  all_forks
  one_fork
  many_authors
}

fn key_at(shape: Shape, i: Size) -> Key {
  match shape {
    :one_log => Key { author: 1, number: i + 1 }
    :all_gaps => Key { author: 1, number: 2 * i + 1 }
    :all_forks => Key { author: 1, number: i / 3 + 1 }
    :one_fork => Key { author: 1, number: 1 }
    :many_authors => Key { author: u64(i / 4) << 40, number: i % 4 + 1 }
  }
}

// Half of the tips are regrouped, and the rest fall among them and are still on their way.
fn phone_with(shape: Shape) -> Phone {
  var phone = Store.open(SimulatedDisk.new())
  for half in 0..2 {
    while phone.regroup() {}
    phone.add(List.filled_by(tips / 2, i => {
      key = key_at(shape, 2 * i + half)
      Entry { author: key.author, number: key.number, body: "{half}/{i}".pad_end(30).into_bytes() }
    }))
  }

  _ = phone.regroup()
  phone
}

fn check(shape: Shape) {
  start = Clock.monotonic()
  var twin = phone_with(shape)
  building = Clock.monotonic() - start

  var phone = copy twin, rng = random.new(1)
  for page in 0..phone.disk().page_count() {
    if rng.below(3) == 0 { phone.disk().flip_bit(page, rng.below(8 * page_size)) }
  }

  worn_at = Clock.monotonic()
  lost = phone.repair()
  repairing = Clock.monotonic() - worn_at
  Log.line("{shape.name}: built in {building.ms()} ms, and repaired in {repairing.ms()} ms")
  if repairing > building * max_slowdown { panic("the repair was slow") }

  var blank = Store.open(SimulatedDisk.new())
  phone = recharged(phone, seed: 1)
  hand_over(edit phone, edit blank)
  if blank.summary != phone.summary { panic("it can't produce what it advertises") }
  for author in twin.summary.authors() {
    has_changed = phone.summary.of(author) != twin.summary.of(author)
    if lost.has(author) != has_changed { panic("the report is wrong about an author") }
  }

  for _ in 0..3 { hand_over(edit twin, edit phone) }
  if phone.advertisement() != twin.advertisement() { panic("it hasn't been refilled") }
}

fn main() {
  for shape in Shape.all { check(shape) }
}
