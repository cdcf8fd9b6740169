// The store numbers a tip that's written without one.

import tiplog { OutOfNumbers, Refused }
import ./faults { after_each_failure, faults }
import ./helpers {
  Model, after_power_cut, agrees, default_journal, entry, hand_over, meet, new_phone, parcel_of,
  parcels, regrouped_phone, reopened, shown, tips,
}

test "each author's tips are numbered from 1, and look to a neighbor like a batch" {
  var phone = new_phone(), batched = new_phone(), neighbor = new_phone()
  expect phone.write(7, "Sprout the seed.") == 1
  expect phone.write(7, "Hill the rows.") == 2
  expect phone.write(8, "Watch for frost.") == 1
  batched.add([
    entry(7, 1, "Sprout the seed."),
    entry(7, 2, "Hill the rows."),
    entry(8, 1, "Watch for frost."),
  ])

  phone = after_power_cut(phone)
  expect phone.advertisement() == batched.advertisement()
  expect parcels(edit phone, neighbor) == parcels(edit batched, neighbor)
  expect hand_over(edit phone, edit neighbor) == 3
  expect phone.write(7, "Dig in May.") == 3
}

test "the same body twice makes two tips, and an empty body makes one" {
  var phone = new_phone()
  expect ["a", "a", ""].map(body => phone.write(7, body)) == [1, 2, 3]
  expect shown(phone.history(7)) == "1:a 2:a 3:" and phone.summary.of(7).forked.spans == []
}

test "a written tip comes after those from a parcel, and doesn't fill their gap" {
  var phone = new_phone()
  phone.receive(parcel_of(tips(5, 1, 3) + tips(5, 7, 7)))
  expect phone.write(5, "mine") == 8 and phone.history(5).size == 3

  phone.receive(parcel_of(tips(5, 4, 6)))
  history = phone.history(5)
  expect history.size == 8 and shown(history[7..]) == "8:mine"
}

test "a forked number is still one number" {
  var phone = regrouped_phone(tips(1, 1, 4) + [entry(1, 4, "rival")])
  phone = reopened(phone)
  expect phone.write(1, "mine") == 5
  expect phone.summary.of(1).forked.spans.map(span => (span.first, span.last)) == [(4, 4)]
}

test "writing ignores the switch, and fails for a refused author with no reopening" {
  var phone = new_phone()
  phone.set_followed_only(true)
  phone.choose(9, :refused)
  expect phone.write(3, "a") == 1

  writes = phone.disk().page_writes
  expect phone.write(9, "b") fails Refused { author: 9 }
  expect phone.disk().page_writes == writes
  expect phone.write(3, "c") == 2
}

test "no tip is written after the largest number, and that needs no reopening" {
  var phone = new_phone()
  phone.add([entry(1, 9_223_372_036_854_775_806, "a")])
  expect phone.write(1, "b") == 9_223_372_036_854_775_807

  writes = phone.disk().page_writes
  expect phone.write(1, "c") fails OutOfNumbers { author: 1 }
  expect phone.disk().page_writes == writes
  expect phone.write(2, "d") == 1
  expect "{OutOfNumbers { author: 1 }}" == "author 1 has no number left for another tip"
}

test "a store that must be reopened rejects a tip as it would a batch" {
  var phone = new_phone()
  phone.add([entry(1, Int.max_value(), "a")])
  phone.choose(9, :refused)
  phone.disk().glitch_after(0)
  expect phone.write(2, "b") fails :io_error

  writes = phone.disk().page_writes
  expect phone.write(each(1, 2), "c") fails :must_reopen
  expect phone.write(9, "c") fails Refused { author: 9 }
  expect phone.disk().page_writes == writes
}

test "a tip that doesn't fit on the disk uses up no number" {
  var phone = new_phone()
  phone.disk().max_pages = phone.disk().page_count()
  expect phone.write(1, "a") fails :full

  phone.disk().max_pages = none
  phone = reopened(phone)
  expect phone.write(1, "a") == 1
}

test "a write that fails uses up a number only if its tip turns up" {
  var sound = new_phone(), turned_up = 0
  before = Model { entries: tips(1, 1, 3) + if each(false, true) { tips(2, 1, 200) } else { [] } }
  after = Model { entries: before.entries + [entry(1, 4, "mine")] }
  sound.add(before.entries)  // With author 2's tips, the write has to regroup first.

  fault = each(faults)
  failures = after_each_failure(sound, fault, (edit phone) => { phone.write(1, "mine") })
  for failed in failures {
    expect failed.summary == sound.summary
    var revived = List.filled_by(8, seed => after_power_cut(failed, seed))
    if fault != :dead_battery { revived.push(reopened(failed)) }
    for edit found in revived {
      has_tip = found.summary != sound.summary
      if has_tip { turned_up += 1 }
      expect agrees(edit found, if has_tip { after } else { before })
      expect found.write(1, "next") == if has_tip { 5 } else { 4 }
    }
  }

  expect failures.size >= 5 and turned_up > 0
}

test "two phones that write for the same author keep both tips, and go on after the highest" {
  var one = new_phone(default_journal), other = new_phone(default_journal)
  expect one.write(7, "a") == 1
  expect other.write(7, "b") == 1 and other.write(7, "c") == 2
  meet(edit one, edit other)
  expect one.advertisement() == other.advertisement()
  expect shown(one.history(7)) == "1:a|b 2:c" and shown(other.history(7)) == "1:a|b 2:c"
  expect one.write(7, "d") == 3
}
