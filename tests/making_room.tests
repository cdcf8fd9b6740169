// A farmer never has to drop tips for room that the phone could make itself.

import tiplog { Store }
import ../disk { SimulatedDisk }
import ./helpers { Phone, after_power_cut, fill_disk, tips }

fn add_three_logs(edit phone: Phone, length: Size) {
  for author in u64(1)..=3 {
    for batch in tips(author, 1, length).chunks(100) { phone.add(batch) }
  }
}

fn lengths_after_power_cut(phone: Phone) -> List<Int> {
  var restarted = after_power_cut(phone)
  restarted.summary.authors().map(author => restarted.history(author).size)
}

test "writing regroups a journal that has filled a tight disk" {
  set_time_limit(120s)
  var phone = Store.open(SimulatedDisk.new())
  add_three_logs(edit phone, 20_000)
  while phone.regroup() {}
  fill_disk(edit phone)

  for number in 1..=20_000 { expect phone.write(7, "Sprout the seed.") == number }
  expect lengths_after_power_cut(phone) == [20_000, 20_000, 20_000, 20_000]
}

test "a disk that's small from the start needs no regrouping by hand" {
  set_time_limit(120s)
  var phone = Store.open(SimulatedDisk.new())
  phone.disk().max_pages = 1000
  add_three_logs(edit phone, 10_000)

  for number in 1..=15_000 { expect phone.write(7, "Sprout the seed.") == number }
  expect lengths_after_power_cut(phone) == [10_000, 10_000, 10_000, 15_000]
}
