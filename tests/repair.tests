// A worn page costs just its own tips, until a neighbor brings them back.

import tiplog { Entry, Store }
import ../disk { SimulatedDisk }
import ../ranges { Number }
import ./helpers { Phone, entry, hand_over, new_phone, recovered }
import ./layout { layout_of }

fn tip(author: u64, number: Number) -> Entry {
  entry(author, number, "{author}/{number}".pad_end(100))
}

// Tips 1 to 200 by authors 1 to 20, all in the runs.
fn big_store() -> Phone {
  var phone = Store.open(SimulatedDisk.new())
  phone.add(List.filled_by(4000, i => tip(u64(i / 200 + 1), i % 200 + 1)))
  while phone.regroup() {}
  phone
}

// Returns the phone after a bit has flipped in the page with a tip, and it has been reopened.
fn worn_at(phone: Phone, author: u64, number: Number) -> Phone {
  var disk = phone.disk()
  disk.flip_bit(layout_of(disk).pages_with(author, number)[0], 200)
  Store.open(disk)
}

test "one worn page doesn't stop a phone from passing on its other tips" {
  var phone = recovered(worn_at(big_store(), 3, 100)), neighbor = new_phone()
  expect hand_over(edit phone, edit neighbor) == 3965
}

test "a neighbor brings back the tips of a worn page" {
  var twin = big_store(), phone = recovered(worn_at(twin, 3, 100))
  expect hand_over(edit twin, edit phone) == 35
}

test "one worn page doesn't stop a phone from saving tips" {
  var phone = recovered(worn_at(big_store(), 3, 200))
  phone.add([tip(3, 201)])
  for number in 201..=700 { phone.add([tip(20, number)]) }
  expect phone.history(20).size == 700
}
