// A worn page costs just its own tips, until a neighbor brings them back.

import tiplog { Receipt }
import ../disk { page_size }
import ../ranges { Number, Ranges }
import ./faults { after_each_failed_repair, faults, recovered }
import ./helpers {
  Phone, after_power_cut, default_journal, entry, hand_over, new_phone, parcels, regrouped_phone,
  reopened, shown, tip, tips, wear_page, wear_pages,
}
import ./layout { layout_of, wear_tip }

// Tips 1 to 200 by authors 1 to 20, all in the runs.
fn big_store() -> Phone {
  regrouped_phone(List.filled_by(4000, i => tip(u64(i / 200 + 1), i % 200 + 1)), default_journal)
}

// Returns the phone after a bit has flipped in the page with a tip, and it has been reopened.
fn worn_at(take phone: Phone, author: u64, number: Number) -> Phone {
  wear_tip(edit phone, author, number)
  reopened(phone, default_journal)
}

fn spans_of(numbers: Ranges) -> Text {
  numbers.spans.map(span => "{span.first}-{span.last}").join(",")
}

// Repairs a phone, and shows what it lost as in "3:181-200 4:1-15".
fn repair(edit phone: Phone) -> Text {
  phone.repair().map((author, numbers) => "{author}:{spans_of(numbers)}").join(" ")
}

// Hands everything over in one parcel, and returns what became of it.
fn refill(edit sender: Phone, edit receiver: Phone) -> Receipt {
  [parcel] = parcels(edit sender, receiver, max_bytes: 1 << 30) else panic("there's no parcel")
  receiver.receive(parcel)
}

test "a repair with nothing worn loses nothing, and writes nothing" {
  var phone = big_store(), before = copy phone
  expect repair(edit phone) == ""
  expect phone.disk().page_writes == before.disk().page_writes
  expect phone.advertisement() == before.advertisement()
}

test "one worn page doesn't stop a phone from passing on its other tips" {
  var phone = worn_at(big_store(), 3, 100), neighbor = new_phone()
  expect repair(edit phone) == "3:76-110"
  expect spans_of(phone.summary.of(3).held) == "1-75,111-200" and phone.history(3).size == 75
  expect hand_over(edit phone, edit neighbor) == 3965
  expect repair(edit phone) == ""
}

test "a neighbor brings back the tips of a worn page" {
  var twin = big_store(), phone = worn_at(twin, 3, 100)
  _ = phone.repair()
  expect refill(edit twin, edit phone) == Receipt { added: 35 }
  expect phone.advertisement() == twin.advertisement()

  phone = reopened(phone)
  expect phone.advertisement() == twin.advertisement()
  expect parcels(edit phone, twin) == [] and parcels(edit twin, phone) == []
}

test "one worn page doesn't stop a phone from saving tips" {
  var phone = worn_at(big_store(), 3, 200)
  phone.add([tip(3, 201)])
  for number in 201..216 { phone.add([tip(20, number)]) }
  expect phone.add([tip(20, 216)]) fails :damaged(_)
  if each(false, true) { phone = reopened(phone) }

  expect repair(edit phone) == "3:181-200 4:1-15"
  expect spans_of(phone.summary.of(3).held) == "1-180,201-201" and phone.history(4) == []
  for number in 216..716 { phone.add([tip(20, number)]) }
  expect phone.history(20).size == 715
}

test "a write that meets a worn page leaves the store able to save its worn journal" {
  var phone = regrouped_phone(tips(1, 1, 5000), default_journal)
  var last = phone.write(1, "Sprout the seed.")
  layout = layout_of(phone.disk())
  wear_pages(edit phone, layout.journal.pages + layout.pages_with(1, 5000))

  while last < 6000 {
    last = phone.write(1, "Sprout the seed.") catch :damaged(_) { break }
  }

  expect last == 5017
  expect repair(edit phone) == "1:4966-5000"
  expect phone.write(1, "Sprout the seed.") == 5018

  var neighbor = new_phone()
  phone = after_power_cut(phone)
  expect spans_of(phone.summary.of(1).held) == "1-4965,5001-5018"
  expect hand_over(edit phone, edit neighbor) == 4983
}

// A phone with one page of author 1's tips, each of which is "a".
fn one_page_phone(numbers: [Number]) -> Phone {
  regrouped_phone(numbers.map(number => entry(1, number, "a")))
}

test "a fork's readable version is kept, and the fork is flagged again once it's refilled" {
  var twin = one_page_phone([1, 2, 3, 4, 5, 6, 7, 8, 9, 10])
  twin.add([entry(1, 5, "b"), entry(1, 11, "b")])
  var phone = worn_at(twin, 1, 5)
  expect repair(edit phone) == "1:1-10"
  expect spans_of(phone.summary.of(1).held) == "5-5,11-11"
  expect spans_of(phone.summary.of(1).forked) == ""

  receipt = refill(edit twin, edit phone)
  expect receipt.added == 10 and receipt.repeated == 1
  expect spans_of(phone.summary.of(1).forked) == "5-5"
  expect shown(phone.history(1, from: 5, limit: 1)) == "5:a|b"
}

test "a fork that loses one of three versions is reported, and is refilled" {
  var twin = one_page_phone([1, 2, 3])
  twin.add([entry(1, 2, "b"), entry(1, 2, "c")])
  var phone = worn_at(twin, 1, 2)
  expect repair(edit phone) == "1:1-3" and spans_of(phone.summary.of(1).forked) == "2-2"

  // The first handover brings the missing numbers, and then the digests differ.
  for _ in 0..2 { _ = hand_over(edit twin, edit phone) }
  expect phone.advertisement() == twin.advertisement()
}

test "numbers that fell in a worn page's gaps aren't reported, even if they've forked" {
  var phone = one_page_phone([1, 4])
  phone.add([entry(1, 2, "a"), entry(1, 3, "a"), entry(1, 3, "b")])
  phone = worn_at(phone, 1, 1)
  expect repair(edit phone) == "1:1-1,4-4" and spans_of(phone.summary.of(1).forked) == "3-3"
}

test "a worn page whose tips are still in the backlog costs none of them" {
  var phone = new_phone()
  phone.add(tips(1, 1, 1000) + [entry(1, 5, "rival")])
  expect phone.regroup()
  expected = phone.history(1)
  phone = worn_at(phone, 1, 5)
  expect repair(edit phone) == ""
  phone = after_power_cut(phone)
  expect phone.history(1) == expected
}

test "a worn page whose tips were the last to be read costs none of them" {
  var phone = big_store()
  _ = phone.history(3, from: 100, limit: 1)
  wear_tip(edit phone, 3, 100)
  expect repair(edit phone) == ""
  phone = after_power_cut(phone)
  expect phone.history(3).size == 200
}

// Wears one of the five pages that two long versions fill, and returns the letter of any that's
// kept.
fn version_left(page: Size, bit: Size) -> Text {
  var phone = regrouped_phone([entry(1, 1, "a".repeat(9000)), entry(1, 1, "b".repeat(9000))])
  phone.disk().flip_bit(layout_of(phone.disk()).pages_with(1, 1)[page], bit)
  expect repair(edit phone) == "1:1-1" and spans_of(phone.summary.of(1).forked) == ""

  phone = after_power_cut(phone)
  shown(phone.history(1)).replace("a".repeat(9000), "a").replace("b".repeat(9000), "b")
}

test version_left {
  0, 200 => ""  // The first version's size is what says where the second starts.
  1, 200 => "1:b"
  2, 200 => ""  // This page has a part of each.
  3, 200 => "1:a"
  4, 200 => "1:a"
  3, 100 => ""  // This bit is in the checksum of the page before.
}

test "another block's pages aren't taken for a worn one's, even if they match each other" {
  var phone = new_phone(), contents = List.filled(page_size, u8(0))
  phone.add([entry(1, 1, "a".repeat(7000)), entry(2, 1, "b"), entry(2, 1, "c".repeat(7000))])
  while phone.regroup() {}
  layout = layout_of(phone.disk())
  for at, page in layout.pages_with(1, 1) {
    phone.disk().read(layout.pages_with(2, 1)[at], edit contents)
    phone.disk().write(page, contents)
  }

  expected = copy phone.summary.of(2)
  expect repair(edit phone) == "1:1-1" and phone.summary.authors() == [2]
  expect phone.summary.of(2) == expected
}

test "a journal that wears while the store is open is saved again" {
  var phone = new_phone()
  phone.add([entry(7, 1, "a")])
  page = layout_of(phone.disk()).journal.pages[0]
  wear_page(edit phone, page)
  expect after_power_cut(phone) fails :damaged(_)

  expect repair(edit phone) == ""
  phone = after_power_cut(phone)
  expect shown(phone.history(7)) == "1:a"
}

test "a handover that met a worn page goes on after a repair" {
  var phone = worn_at(big_store(), 3, 100), neighbor = new_phone()
  var plan = phone.plan_handover(neighbor.advertisement())
  loop {
    parcel = phone.next_parcel(edit plan) catch :damaged(_) { break }
    neighbor.receive(parcel else panic("the handover should reach the worn page"))
  }

  _ = phone.repair()
  var added = neighbor.summary.authors().sum(author => neighbor.history(author).size)
  while phone.next_parcel(edit plan) is some(parcel) { added += neighbor.receive(parcel).added }
  expect added == 3965 and neighbor.summary == phone.summary
}

test "an earlier plan has no empty parcel, wherever the numbers that were given up fall" {
  (author, number) = each<(u64, Number)>((1, 1), (3, 100), (20, 200))
  max_bytes: Size = each(0, 4000)
  var phone = worn_at(big_store(), author, number), sent = List<List<u8>>()
  var plan = phone.plan_handover(new_phone().advertisement())
  _ = phone.repair()
  while phone.next_parcel(edit plan, max_bytes) is some(parcel) { sent.push(parcel) }
  expect sent == parcels(edit phone, new_phone(), max_bytes)
}

test "a repair can meet a power cut or a disk error at any operation, and be made again" {
  set_time_limit(120s)
  worn = worn_at(big_store(), 3, 100)
  var repaired = copy worn
  _ = repaired.repair()

  fault = each(faults)
  failures = after_each_failed_repair(worn, fault)
  expect failures.size > 100
  for seed, failed in failures {
    expect failed.summary == worn.summary
    var phone = recovered(failed, fault, seed), neighbor = new_phone()
    _ = phone.repair()
    expect phone.summary == repaired.summary
    expect refill(edit phone, edit neighbor).added == 3965 and neighbor.summary == repaired.summary
  }
}

test "a repair that finds the disk full gives up nothing, and works once there's room" {
  var phone = worn_at(big_store(), 3, 100)
  advertised = phone.advertisement()
  phone.disk().max_pages = 4
  expect phone.repair() fails :full
  expect phone.advertisement() == advertised and phone.history(2).size == 200
  expect phone.history(3) fails :damaged(_)

  phone.disk().max_pages = none
  phone = reopened(phone)
  expect repair(edit phone) == "3:76-110"
}

test "a store that must be reopened refuses a repair, even with nothing worn" {
  var phone = new_phone()
  phone.disk().glitch_after(0)
  expect phone.add([tip(1, 1)]) fails :io_error
  expect phone.repair() fails :must_reopen
}

test "a repair saves both worn copies of the newest root before it writes anything else" {
  var worn = new_phone(default_journal), undone = 0, kept = 0
  worn.add(tips(1, 1, 200))
  while worn.regroup() {}
  expect worn.write(1, "x".repeat(100)) == 201
  wear_pages(edit worn, layout_of(worn.disk()).roots)
  var repaired = copy worn
  expect repair(edit repaired) == ""

  for dying in after_each_failed_repair(worn, :dead_battery) + [repaired] {
    has_synced = dying.disk().syncs > worn.disk().syncs
    has_written_more = pages_after_roots(dying) != pages_after_roots(worn)
    for seed in 0..8 {
      var revived = after_power_cut(dying, seed)
      held = revived.history(1).size
      expect held == 201 or (held == 200 and not has_synced and not has_written_more)
      if held == 201 { kept += 1 } else { undone += 1 }
    }
  }

  expect undone > 0 and kept > 0
}

// Returns the rest of the file, with any writes that haven't been synced.
fn pages_after_roots(phone: Phone) -> List<List<u8>> {
  var disk = copy phone.disk(), contents = List.filled(page_size, u8(0))
  disk.drain_battery_after(disk.page_count())
  List.filled_by(disk.page_count() - 4, at => {
    disk.read(4 + at, edit contents)
    copy contents
  })
}
