// Refusing an author drops all of their tips, wherever they lie, and no one else's.

import tiplog { Key, Receipt }
import ./faults { after_each_failure }
import ./helpers {
  Phone, after_power_cut, entry, hand_over, market_phone, new_phone, parcels, regrouped_phone,
  reopened, tips, wear_page,
}
import ./layout { layout_of, wear_catalog, wear_tip }

const default_parcel_size = 32_768

test "a blank phone gets its followed authors first, and never the one that it refuses" {
  var market = market_phone(), phone = new_phone()
  phone.choose(200, :followed)
  phone.choose(150, :followed)
  phone.choose(1, :refused)
  phone = after_power_cut(phone)
  expect phone.choices.followed() == [150, 200] and phone.choices.refused() == [1]
  expect not phone.choices.is_followed_only and phone.summary.authors() == []

  for parcel in parcels(edit market, phone, default_parcel_size)[..3] { phone.receive(parcel) }
  expect phone.summary.authors() == [2, 3, 4, 150, 200]
  expect phone.summary.authors().map(author => phone.history(author).size)
    == [200, 200, 160, 200, 200]

  receipts = parcels(edit market, phone, default_parcel_size).map(parcel => phone.receive(parcel))
  expect receipts.sum(receipt => receipt.added) == 38_840
  expect receipts.all(receipt => receipt.repeated == 0 and receipt.declined == 0)
  expect parcels(edit phone, market) == [] and market.choices.is_empty()
}

test "dropped tips stay gone through a power cut, a repair and regrouping, until they're received" {
  var phone = new_phone(), plain = new_phone()
  plain.add(tips(2, 1, 1))
  phone.add(tips(1, 1, 10))
  while phone.regroup() {}
  phone.add(tips(1, 11, 11) + [entry(1, 5, "rival")] + tips(2, 1, 1))
  var twin = copy phone

  phone.choose(1, :refused)
  phone.choose(1, :ordinary)
  expect phone.advertisement() == plain.advertisement()
  phone = after_power_cut(phone)
  expect phone.advertisement() == plain.advertisement()
  wear_catalog(edit phone)
  expect phone.repair().is_empty() and phone.advertisement() == plain.advertisement()
  while phone.regroup() {}
  expect phone.advertisement() == plain.advertisement()

  expect parcels(edit twin, phone).map(parcel => phone.receive(parcel))
    == [Receipt { added: 12, forked: [Key { author: 1, number: 5 }] }]
  expect after_power_cut(phone).advertisement() == twin.advertisement()
}

test "an earlier plan skips the authors who have been refused since" {
  var market = market_phone(), neighbor = new_phone()
  var plan = market.plan_handover(neighbor.advertisement())
  var added = neighbor.receive(market.next_parcel(edit plan) else panic("there's plenty")).added
  expect neighbor.summary.authors() == [1, 2] and neighbor.history(2).size == 120

  market.choose(2, :refused)
  market.choose(3, :refused)
  while market.next_parcel(edit plan) is some(parcel) { added += neighbor.receive(parcel).added }
  expect added == 39_720
}

// Tips 1 to 200 by authors 1 to 3, all in the runs.
fn phone_with_three_runs() -> Phone {
  reopened(regrouped_phone(tips(1, 1, 200) + tips(2, 1, 200) + tips(3, 1, 200)))
}

test "a store whose refusal failed advertises no tip that a power cut could take" {
  sound = phone_with_three_runs()
  var without = new_phone(), losses = 0
  without.add(tips(1, 1, 200) + tips(3, 1, 200))
  failures =
    after_each_failure(sound, :glitch(:everything), (edit phone) => phone.choose(2, :refused))
  for failed in failures {
    expect [sound.advertisement(), without.advertisement()].has(failed.advertisement())
    for seed in 0..8 {
      if after_power_cut(failed, seed).summary == sound.summary { continue }
      expect failed.advertisement() == without.advertisement()
      losses += 1
    }
  }

  expect losses > 0
}

test "a worn page that's all one author's doesn't stop their refusal, and isn't reported" {
  var phone = phone_with_three_runs()
  wear_tip(edit phone, 2, 100)
  phone.choose(2, :refused)
  expect phone.repair().is_empty() and phone.summary.authors() == [1, 3]
}

test "a worn page that's shared with another author is left for a repair" {
  var phone = phone_with_three_runs(), before = copy phone
  page = layout_of(phone.disk()).pages_with(2, 1)[0]
  wear_page(edit phone, page)
  phone.choose(2, :refused)
  expect phone.summary.authors() == [1, 3] and phone.summary.of(1) == before.summary.of(1)
  expect phone.history(1) fails :damaged(_)

  // The dropped tips stay gone, even if the page comes back by itself.
  if each(false, true) { wear_page(edit phone, page) }
  phone = after_power_cut(phone)
  expect phone.repair().keys() == [1]
  _ = hand_over(edit before, edit phone)
  expect phone.summary.authors() == [1, 3] and phone.history(1) == before.history(1)
}

test "a refusal saves the other tips of a worn page that was the last to be read" {
  var phone = phone_with_three_runs()
  expected = phone.history(1)
  wear_tip(edit phone, 2, 1)
  phone.choose(2, :refused)
  expect phone.repair().is_empty() and phone.history(1) == expected
}
