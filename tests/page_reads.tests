// The bound on a history's page reads, which README.md gives, for any sizes and order of arrival.

import random
import tiplog { Entry, Store, Tip }
import ../disk { SimulatedDisk }
import ../ranges { Number }
import ./helpers { Phone, after_power_cut, new_phone }

fn sized(author: Size, number: Number, size: Size) -> Entry {
  Entry { author: u64(author), number, body: List.filled(size, u8.wrap(number)) }
}

fn size_of(tip: Tip) -> Int {
  match tip.content {
    :single(body) => body.size + 4
    :forked(bodies) => bodies.sum(body => body.size + 4)
  }
}

// Expects a history to take two reads, and at most one more for each `bytes_per_read` in it.
fn read_history(edit phone: Phone, author: u64, bytes_per_read: Size, from: Number = 1) -> Size {
  before = phone.disk().page_reads
  tips = phone.history(author, from)
  expect phone.disk().page_reads - before <= 2 + tips.sum(tip => size_of(tip)) / bytes_per_read
  tips.size
}

test "a log of tiny tips isn't scattered as the logs before it grow" {
  var phone = new_phone()
  phone.add(List.filled_by(30, i => sized(1, i + 1, 100)) + [sized(2, 1, 1)])
  phone.add(List.filled_by(600, i => sized(3, i + 1, 1)))
  while phone.regroup() {}

  // Each of these steps repacks the same two blocks, the second of which ends with the tiny tips.
  for number in 2..100 {
    phone.add([sized(0, number, 1), sized(2, number, 1)])
    while phone.regroup() {}
  }

  expect read_history(edit phone, 3, bytes_per_read: 1900) == 600
}
