// A choice is a change like any other.

import ./faults { after_each_failure, faults, recovered }
import ./helpers { Model, Phone, after_power_cut, agrees, entry, market_day, new_phone }
import ./layout { wear_catalog }

test "choices survive a power cut, regrouping and a repair, and drop no tip" {
  var phone = new_phone(), model = Model {}
  expect phone.choices.is_empty()
  phone.choose(200, :followed)
  for at, batch in market_day() {
    phone.add(batch)
    model.add(batch)
    phone.choose(1, if at % 2 == 0 { :ordinary } else { :followed })
    phone.set_followed_only(at % 3 == 2)
    made = phone.choices
    phone = after_power_cut(phone)
    expect phone.choices == made and agrees(edit phone, model)
  }

  while phone.regroup() {}
  phone = after_power_cut(phone)
  wear_catalog(edit phone)
  expect phone.repair().is_empty()
  phone = after_power_cut(phone)
  expect phone.choices.followed() == [1, 200] and phone.choices.is_followed_only
  expect agrees(edit phone, model)
}

test "a choice that changes nothing writes nothing" {
  var phone = new_phone()
  phone.choose(7, :followed)
  writes = phone.disk().page_writes
  phone.choose(7, :followed)
  phone.choose(8, :ordinary)
  phone.set_followed_only(false)
  expect phone.disk().page_writes == writes
}

test "a store that must be reopened rejects every choice" {
  var phone = new_phone()
  phone.disk().glitch_after(0)
  expect phone.add([entry(1, 1, "a")]) fails :io_error
  expect phone.choose(7, each(:ordinary, :followed)) fails :must_reopen
  expect phone.set_followed_only(each(false, true)) fails :must_reopen
}

test "a worn catalog stops a choice until it's repaired, with no reopening" {
  var phone = new_phone()
  phone.choose(7, :followed)
  wear_catalog(edit phone)
  expect phone.choose(8, :followed) fails :damaged(_)

  _ = phone.repair()
  phone.choose(8, :followed)
  expect after_power_cut(phone).choices.followed() == [7, 8]
}

fn make_choice(edit phone: Phone, is_switch: Bool) {
  if is_switch { phone.set_followed_only(true) } else { phone.choose(1, :followed) }
}

test "a choice is all or nothing, whichever operation fails" {
  var before = new_phone()
  for batch in market_day() { before.add(batch) }
  is_switch = each(false, true)
  var after = copy before
  make_choice(edit after, is_switch)

  fault = each(faults)
  failures = after_each_failure(before, fault, (edit phone) => make_choice(edit phone, is_switch))
  expect failures.size >= 6
  for seed, failed in failures {
    expect failed.choices == before.choices
    phone = recovered(failed, fault, seed)
    expect phone.summary == before.summary and [before.choices, after.choices].has(phone.choices)
  }
}
