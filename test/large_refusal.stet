// Refuses authors of large stores of each awkward shape on a full disk, and then takes them back. A
// refusal is timed against building the store, so this machine's speed doesn't matter.

import tiplog { Entry, Key, Store }
import ../disk { SimulatedDisk }
import ./shared/phones { Phone, hand_over, recharged }

const tips = 300_000
const logs = 40

table Shape {
  long_logs
  all_gaps
  one_fork_each
  many_authors
}

fn key_at(shape: Shape, i: Size) -> Key {
  author = u64(i % logs)
  match shape {
    :long_logs => Key { author, number: i / logs + 1 }
    :all_gaps => Key { author, number: 2 * i + 1 }
    :one_fork_each => Key { author, number: 1 }
    :many_authors => Key { author: u64(i / 4) << 40, number: i % 4 + 1 }
  }
}

// Every author's tips are spread over the runs, a backlog that's partly done and the journal.
fn phone_with(shape: Shape) -> Phone {
  var phone = Store.open(SimulatedDisk.new())
  for third in 0..3 {
    phone.add(List.filled_by(tips / 3, i => {
      key = key_at(shape, 3 * i + third)
      Entry { author: key.author, number: key.number, body: "{third}/{i}".pad_end(30).into_bytes() }
    }))

    if third == 0 {
      while phone.regroup() {}
    }
  }

  phone
}

fn check(shape: Shape) {
  start = Clock.monotonic()
  var twin = phone_with(shape)
  building = Clock.monotonic() - start

  var phone = copy twin
  authors = phone.summary.authors()
  refused = List.filled_by(logs / 2, i => authors[2 * i * authors.size / logs])
  phone.disk().max_pages = phone.disk().page_count()
  full_at = Clock.monotonic()
  for author in refused { phone.choose(author, :refused) }
  each_took = (Clock.monotonic() - full_at) / refused.size
  Log.line("{shape.name}: built in {building.ms()} ms, and a refusal took {each_took.ms()} ms")
  if each_took > building { panic("a refusal was slow") }

  var blank = Store.open(SimulatedDisk.new())
  phone.disk().max_pages = none
  phone = recharged(phone, seed: 1)
  hand_over(edit twin, edit phone)
  hand_over(edit phone, edit blank)
  if blank.summary != phone.summary { panic("it can't produce what it advertises") }
  if phone.summary.authors() != authors.filter(author => not refused.has(author)) {
    panic("it has the wrong authors")
  }

  for author in refused { phone.choose(author, :ordinary) }
  hand_over(edit twin, edit phone)
  phone = Store.open(phone.close())
  if phone.advertisement() != twin.advertisement() { panic("it hasn't been refilled") }
}

fn main() {
  for shape in Shape.all { check(shape) }
}
