// A written tip never takes the number of one that was dropped, which other phones may still have.

import tiplog { OutOfNumbers, Refused }
import ./faults { after_each_failure, faults, recovered }
import ./helpers {
  Phone, after_power_cut, entry, hand_over, new_phone, regrouped_phone, reopened, shown, tips,
}
import ./layout { wear_tip }

// Tips 1 to 200 by authors 1 and 2, and tip 1 by author 3, all in the runs.
fn sound_phone() -> Phone {
  regrouped_phone(tips(1, 1, 200) + tips(2, 1, 200) + tips(3, 1, 1))
}

// Returns the phone once the page with author 2's last tips, and author 3's only one, has worn.
fn worn(take phone: Phone) -> Phone {
  wear_tip(edit phone, 3, 1)
  reopened(phone)
}

test "a tip that's written after a repair makes no fork with those that a neighbor brings back" {
  var twin = sound_phone(), phone = worn(twin)
  expect phone.repair().keys() == [2, 3]
  expect phone.summary.of(2).held.highest() < 200 and phone.summary.authors() == [1, 2]
  if each(false, true) { phone = after_power_cut(phone) }

  var unworn = copy twin
  for author in u64(1)..=3 {
    expect phone.write(author, "new") == unworn.write(author, "new")
  }

  _ = hand_over(edit twin, edit phone)
  expect phone.advertisement() == unworn.advertisement()
  expect shown(phone.history(2, from: 201)) == "201:new"
}

test "a lost number is remembered through every later change, and isn't advertised" {
  var phone = worn(sound_phone()), plain = new_phone()
  _ = phone.repair()
  _ = hand_over(edit phone, edit plain)
  expect phone.advertisement() == plain.advertisement()

  match each(0..5) {
    0 => phone.choose(2, :followed)
    1 => phone.choose(1, :refused)
    2 => phone.set_followed_only(true)
    3 => {
      phone.add(tips(2, 199, 199))
      while phone.regroup() {}
    }
    else => {
      // This loses a lower number from the end of the same log.
      highest = phone.summary.of(2).held.highest()
      wear_tip(edit phone, 2, highest)
      phone = reopened(phone)
      expect phone.repair().keys() == [2]
    }
  }

  phone = after_power_cut(phone)
  expect phone.write(2, "new") == 201 and phone.write(3, "new") == 2
}

test "a higher number that arrives later counts, and a lost one can still be added" {
  var phone = worn(sound_phone())
  _ = phone.repair()
  phone.add([entry(2, 300, "later"), entry(3, 1, "again")])
  expect phone.write(2, "new") == 301 and phone.write(3, "new") == 2
  expect shown(phone.history(3)) == "1:again 2:new"
}

test "an author who was refused goes on after their dropped tips, wherever those lay" {
  var phone = new_phone()
  phone.add(tips(1, 1, 200) + tips(2, 1, 1))
  for _ in 0..each(0..3) { _ = phone.regroup() }
  var neighbor = copy phone

  phone.choose(1, :refused)
  if each(false, true) { phone = after_power_cut(phone) }
  expect phone.write(1, "new") fails Refused { author: 1 }
  phone.choose(1, each(:ordinary, :followed))
  expect phone.write(1, "new") == 201 and phone.history(1) == []

  _ = hand_over(edit neighbor, edit phone)
  expect phone.history(1).size == 201 and phone.summary.of(1).forked.spans == []
}

test "a refusal doesn't free the largest number" {
  var phone = new_phone()
  phone.add([entry(1, Int.max_value(), "a")])
  phone.choose(1, :refused)
  phone = after_power_cut(phone)
  expect phone.write(1, "b") fails Refused { author: 1 }
  phone.choose(1, :ordinary)
  expect phone.write(1, "b") fails OutOfNumbers { author: 1 }
}

fn drop_tips(edit phone: Phone, is_refusal: Bool) {
  if is_refusal { phone.choose(2, :refused) } else { _ = phone.repair() }
}

test "no number is reused, wherever the change that drops it fails" {
  is_refusal = each(false, true)
  before = if is_refusal { sound_phone() } else { worn(sound_phone()) }
  fault = each(faults)
  failures = after_each_failure(before, fault, (edit phone) => drop_tips(edit phone, is_refusal))
  var took_effect = 0
  for seed, failed in failures {
    var phone = recovered(failed, fault, seed)
    if phone.summary != before.summary { took_effect += 1 }
    phone.choose(2, :ordinary)
    expect phone.write(2, "new") == 201
  }

  expect took_effect > 0
}
