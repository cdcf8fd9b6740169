import tiplog { Entry, Malformed }
import xxh { xxh64 }
import ../ranges { Number }
import ./helpers {
  Model, Sample, after_power_cut, agrees, entries_of, entry, hand_over, meet, new_phone, parcels,
  phone_with, shown,
}

fn log_of(author: u64, first: Number, last: Number) -> List<Entry> {
  List.filled_by(last - first + 1, i => entry(author, first + i, "tip {first + i}"))
}

test "a neighbor is sent just what it lacks, even from beyond a gap" {
  var ours = phone_with(log_of(1, 1, 10) + log_of(1, 20, 25) + log_of(2, 5, 6))
  var theirs = phone_with(log_of(1, 4, 21) + log_of(3, 1, 2))
  expect hand_over(edit ours, edit theirs) == 3 + 4 + 2
  expect theirs.history(1).size == 25 and theirs.summary.of(2).held.has(6)
  expect parcels(edit ours, theirs) == []
}

test "a handover that's cut short has extended the history, and resumes where it stopped" {
  var ours = phone_with(log_of(1, 1, 100)), theirs = new_phone()
  sent = parcels(edit ours, theirs, max_bytes: 200)
  expect sent.all(parcel => parcel.size <= 200)
  arrived = theirs.receive(sent[0]).added + theirs.receive(sent[1]).added
  expect theirs.receive(sent[2][..50]) fails Malformed {}

  theirs = after_power_cut(theirs)
  expect theirs.history(1).size == arrived and arrived > 30
  expect hand_over(edit ours, edit theirs) == 100 - arrived
  expect theirs.history(1) == ours.history(1)
}

test "a parcel that couldn't be read is offered again" {
  var ours = phone_with(log_of(1, 1, 1000)), theirs = new_phone()
  while ours.regroup() {}
  var plan = ours.plan_handover(theirs.advertisement())
  ours.disk().drain_battery_after(1)
  expect ours.next_parcel(edit plan) fails :no_power

  ours.disk().restart(0)
  while ours.next_parcel(edit plan) is some(parcel) { theirs.receive(parcel) }
  expect theirs.history(1) == ours.history(1)
}

test "an entry that's larger than a parcel travels alone" {
  var ours = phone_with([entry(1, 1, "a"), entry(1, 2, "b".repeat(9000)), entry(1, 3, "c")])
  expect parcels(edit ours, new_phone(), max_bytes: 100).map(parcel => parcel.size)
    == [21, 9021, 21]
}

test "a known fork is sent without the rest of its log" {
  var ours = phone_with(log_of(1, 1, 50) + [entry(1, 7, "rival")])
  var theirs = phone_with(log_of(1, 1, 50))
  expect parcels(edit theirs, ours) == []
  expect hand_over(edit ours, edit theirs) == 2
  expect shown(theirs.history(1, from: 7, limit: 1)) == "7:rival|tip 7"
}

test "a fork that neither phone knew of is found, after what's known to be missing" {
  var ours = phone_with([entry(1, 1, "a"), entry(2, 1, "news")])
  var theirs = phone_with([entry(1, 1, "b")])
  sent = parcels(edit ours, theirs, max_bytes: 0)
  expect sent.size == 2 and theirs.receive(sent[0]).forked == []
  expect theirs.receive(sent[1]).forked.size == 1

  _ = hand_over(edit theirs, edit ours)
  expect shown(ours.history(1)) == "1:a|b" and shown(theirs.history(1)) == "1:a|b"
}

test "two phones hold everything after three swaps" (left: List<Sample>, right: List<Sample>) {
  var ours = phone_with(entries_of(left)), theirs = phone_with(entries_of(right)), model = Model {}
  model.add(entries_of(left + right))
  meet(edit ours, edit theirs)
  expect agrees(edit ours, model) and agrees(edit theirs, model)
  expect ours.advertisement() == theirs.advertisement()
  expect parcels(edit ours, theirs) == []
}

test "a message that's cut, garbled or of the wrong kind changes nothing" {
  var ours = phone_with(log_of(1, 1, 3)), theirs = new_phone()
  parcel = parcels(edit ours, theirs)[0]
  advertisement = ours.advertisement()
  for bad in spoiled(parcel) + [advertisement] { expect theirs.receive(bad) fails Malformed {} }
  for bad in spoiled(advertisement) + [parcel] {
    expect theirs.plan_handover(bad) fails Malformed {}
  }

  expect theirs.summary.authors() == []
}

fn spoiled(bytes: [u8]) -> List<List<u8>> {
  var all = List<List<u8>>()
  for at in 0..bytes.size {
    var garbled = copy bytes
    garbled[at] ^= 1
    all.extend([garbled, copy bytes[..at]])
  }

  all
}

test "a neighbor who claims every number costs nothing, and is sent nothing" {
  var claims: List<u8> = ['A', 1]
  claims.put_le64(1)
  claims.extend([1, 0, 0xfe, 0xff, 0xff, 0xff, 0xff, 0xff, 0xff, 0xff, 0x7f, 0])
  claims.put_le64(0)
  claims.put_le64(xxh64(claims))

  var ours = phone_with(log_of(1, 1, 3))
  var plan = ours.plan_handover(claims)
  expect ours.next_parcel(edit plan) is none
}
