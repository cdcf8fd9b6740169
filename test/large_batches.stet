// Times large batches of each awkward shape against as many tips in order, through all that a store
// does with them. Both run on this machine in the same minute, so its speed doesn't matter.

import random
import tiplog { Entry, Key, Store }
import ../disk { SimulatedDisk }
import ./shared/phones { hand_over }

const tips = 300_000

// Work that grows with the square of the tips is many times over this.
const max_slowdown = 15

table Shape {
  in_order
  filling_gaps
  making_gaps_before_gaps
  forking_before_forks
  forking_one_number
  authors_before_authors
  shuffled
}

// Returns the keys of an earlier batch and a later one. A key that comes twice makes a fork.
fn keys_of(shape: Shape) -> (List<Key>, List<Key>) {
  match shape {
    :in_order => (log(i => i + 1), log(i => tips + i + 1))
    :filling_gaps => (log(i => 2 * i + 1), log(i => 2 * i + 2))
    :making_gaps_before_gaps => (log(i => 2 * (tips + i) + 1), log(i => 2 * i + 1))
    :forking_before_forks => (log(i => tips + i / 2 * 2 + 1), log(i => i / 2 * 2 + 1))
    :forking_one_number => (log(_ => 1), log(_ => 1))
    :authors_before_authors => (authors(i => tips + i / 4), authors(i => i / 4))
    :shuffled => {
      var all = log(i => i + 1) + log(i => tips + i + 1), rng = random.new(1)
      rng.shuffle(edit all)
      later = all.split_off(tips)
      (all, later)
    }
  }
}

fn log(number_at: fn(Int) -> Int) -> List<Key> {
  List.filled_by(tips, i => Key { author: 1, number: number_at(i) })
}

// The ids differ only in their high bits, which a weak hash would leave out.
fn authors(id_at: fn(Int) -> Int) -> List<Key> {
  List.filled_by(tips, i => Key { author: u64(id_at(i)) << 40, number: i % 4 + 1 })
}

// Every body is different.
fn entries_of(keys: [Key], first_body: Int) -> List<Entry> {
  List.filled_by(keys.size, i => Entry {
    author: keys[i].author,
    number: keys[i].number,
    body: "{first_body + i}".into_bytes(),
  })
}

// One phone adds both batches. Its neighbor has the earlier one, and gets the later in one parcel.
fn time_of(shape: Shape) -> Duration {
  (earlier, later) = keys_of(shape)
  start = Clock.monotonic()
  var phone = Store.open(SimulatedDisk.new())
  phone.add(entries_of(earlier, 0))
  var neighbor = copy phone
  phone.add(entries_of(later, tips))
  phone = Store.open(phone.close())

  hand_over(edit phone, edit neighbor)
  while neighbor.regroup() {}
  for author in phone.summary.authors() {
    if neighbor.history(author) != phone.history(author) { panic("the histories differ") }
  }

  if neighbor.summary != phone.summary { panic("the handover is incomplete") }
  Clock.monotonic() - start
}

fn main() -> u8 {
  usual = time_of(:in_order)
  var status = u8(0)
  for shape in Shape.all {
    taken = time_of(shape)
    if taken > usual * max_slowdown {
      Log.line("{shape.name} took {taken.ms()} ms, against {usual.ms()} ms in order")
      status = 1
    }
  }

  status
}
