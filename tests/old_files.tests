// Files that older versions saved still work.

import gzip
import tiplog { Store }
import xxh { xxh64 }
import ../disk { SimulatedDisk, page_size }
import ./helpers { after_power_cut, fill_disk, short_journal, tips }
import ./layout { wear_catalog }

// The version from before choices saved this for the sample_phone of damage.tests. It has runs, a
// backlog that's partly done, a journal and some free pages.
const old_file: [u8] = embed "before_choices.gz"
const old_advertisement_hash: u64 = 11383551281330025179

fn old_disk() -> SimulatedDisk {
  file = gzip.decompress(old_file)
  expect xxh64(file) == 3904663037122477733
  disk_with(file)
}

fn disk_with(file: [u8]) -> SimulatedDisk {
  var disk = SimulatedDisk.new()
  for page, contents in file.chunks(page_size).list() { disk.write(page, contents) }
  disk.sync()
  disk
}

test "an old file opens, and advertises the same bytes as it did" {
  var phone = Store.open(old_disk())
  expect xxh64(phone.advertisement()) == old_advertisement_hash

  while phone.regroup() {}
  phone = after_power_cut(phone)
  expect xxh64(phone.advertisement()) == old_advertisement_hash
  expect phone.history(0).size == 31 and phone.history(1).size == 31
}

test "an old file has no choices, and advertises its old bytes again once a choice is undone" {
  var phone = Store.open(old_disk())
  expect phone.choices.is_empty()
  phone.choose(7, :followed)
  expect xxh64(phone.advertisement()) != old_advertisement_hash

  writes = phone.disk().page_writes
  phone.choose(7, :followed)
  expect phone.disk().page_writes == writes
  phone.choose(7, :ordinary)
  expect xxh64(after_power_cut(phone).advertisement()) == old_advertisement_hash
}

test "once an old file has been opened with room, its authors can be refused on a full disk" {
  var phone = after_power_cut(Store.open(old_disk()), journal: short_journal)
  phone.disk().max_pages = phone.disk().page_count()
  phone.choose(0, :refused)
  phone.choose(1, :refused)
  phone.add(tips(2, 1, 200))
  expect after_power_cut(phone).summary.authors() == [2]
}

test "an old file that's already full opens, can be read and takes no more tips" {
  var disk = old_disk()
  disk.max_pages = disk.page_count()
  var phone = Store.open(disk)
  expect xxh64(phone.advertisement()) == old_advertisement_hash and phone.history(0).size == 31
  expect phone.add(tips(2, 1, 1)) fails :full
}

test "an old file with too little room for its spare pages can still be repaired" {
  var disk = old_disk()
  disk.max_pages = disk.page_count() + 1
  var phone = Store.open(disk)
  wear_catalog(edit phone)
  expect phone.repair().is_empty()
  expect xxh64(after_power_cut(phone).advertisement()) == old_advertisement_hash
}

// The version from before `write` saved this. It has runs, a journal, every kind of choice, and a
// cutoff for author 2, who was refused and then made ordinary.
const file_with_choices: [u8] = embed "before_write.gz"

test "a file from before `write` opens, and its authors go on from their highest numbers" {
  var phone = Store.open(disk_with(gzip.decompress(file_with_choices)))
  expect xxh64(phone.advertisement()) == 18267090101288809909
  expect [1, 3, 4, 5].map(author => phone.write(u64(author), "new")) == [43, 41, 3, 1]
  expect phone.history(1).size == 43 and phone.history(2) == []
}

test "a file from before `write` has room to refuse each of its authors on a full disk" {
  var disk = disk_with(gzip.decompress(file_with_choices))
  disk.max_pages = disk.page_count()
  var phone = Store.open(disk)
  for author in phone.summary.authors() { phone.choose(author, :refused) }
  expect after_power_cut(phone).choices.refused() == [1, 3, 4, 9]
}

// The version that kept no room for regrouping saved this. It's one batch of tips 1 to 2,000 by
// author 1 and 1 to 500 by author 2.
const file_with_batch: [u8] = embed "before_room.gz"

test "once an old file has been opened with room, a refusal gives its batch's room back" {
  var phone = Store.open(disk_with(gzip.decompress(file_with_batch)))
  expect xxh64(phone.advertisement()) == 12400272022244666918
  fill_disk(edit phone)
  phone.choose(1, :refused)
  for batch in tips(2, 501, 2000).chunks(100) { phone.add(batch) }
  expect after_power_cut(phone).summary.of(2).held.highest() == 2000
}

test "an old file whose batch has filled its disk opens, and loses nothing by staying stuck" {
  var disk = disk_with(gzip.decompress(file_with_batch))
  disk.max_pages = disk.page_count()
  var phone = Store.open(disk)
  expect phone.write(2, "new") fails :full
  expect xxh64(after_power_cut(phone).advertisement()) == 12400272022244666918
}
