import random
import tiplog { Entry, Key, Receipt }
import ./helpers {
  Model, Sample, after_power_cut, agrees, default_journal, entries_of, entry, hand_over, new_phone,
  reopened, shown,
}

test "tips are shown in order, up to the first gap" {
  var phone = new_phone()
  phone.add([entry(7, 4, "d"), entry(7, 2, "b"), entry(8, 1, "x")])
  expect shown(phone.history(7)) == ""
  phone.add([entry(7, 1, "a")])
  expect shown(phone.history(7)) == "1:a 2:b"
  expect shown(phone.history(7, from: 4)) == ""
  phone.add([entry(7, 3, "c")])
  expect shown(phone.history(7)) == "1:a 2:b 3:c 4:d"
  expect shown(phone.history(7, from: 2, limit: 2)) == "2:b 3:c"
  expect shown(phone.history(9)) == ""
}

test "conflicting tips are both kept and flagged, and a repeat is neither" {
  var phone = new_phone()
  first = phone.add([entry(7, 1, "late"), entry(7, 1, "late"), entry(7, 2, "b")])
  expect first == Receipt { added: 2, repeated: 1 }

  second = phone.add([entry(7, 1, "early"), entry(7, 2, "b")])
  expect second == Receipt { added: 1, repeated: 1, forked: [Key { author: 7, number: 1 }] }

  phone = after_power_cut(phone)
  expect shown(phone.history(7)) == "1:early|late 2:b"
  expect phone.summary.of(7).forked.has(1) and not phone.summary.of(7).forked.has(2)
}

test "a batch of repeats writes nothing" {
  var phone = new_phone()
  phone.add([entry(7, 1, "a")])
  writes = phone.disk().page_writes
  expect phone.add([entry(7, 1, "a")]) == Receipt { repeated: 1 }
  expect phone.add([]) == Receipt {} and phone.disk().page_writes == writes
}

test "a full disk refuses a batch, and keeps what it had" {
  var phone = new_phone()
  phone.add([entry(7, 1, "a")])
  phone.disk().max_pages = phone.disk().page_count() + 1
  expect phone.add([entry(7, 2, "b".repeat(5000))]) fails :full
  expect shown(phone.history(7)) == "1:a" and not phone.summary.of(7).held.has(2)
  expect phone.add([entry(7, 2, "b")]) fails :must_reopen

  phone = reopened(phone, default_journal)
  phone.add([entry(7, 2, "b")])
  expect shown(phone.history(7)) == "1:a 2:b"
}

test "a fork within a batch is reported, and so is each later version" {
  var phone = new_phone()
  forked: List<Key> = [Key { author: 7, number: 1 }]
  expect phone.add([entry(7, 1, "b"), entry(7, 1, "a")]) == Receipt { added: 2, forked }
  expect phone.add([entry(7, 1, "c")]) == Receipt { added: 1, forked }
  expect phone.add([entry(7, 1, "c")]) == Receipt { repeated: 1 }
}

test "a body of megabytes survives regrouping, reopening and a handover" {
  var phone = new_phone(), neighbor = new_phone(), model = Model {}
  body = random.new(1).bytes((1 << 21) + 1)
  batch = [entry(7, 1, "a"), Entry { author: 7, number: 2, body }, entry(7, 3, "c")]
  phone.add(batch)
  model.add(batch)
  while phone.regroup() {}

  phone = after_power_cut(phone)
  expect hand_over(edit phone, edit neighbor) == 3
  expect phone.history(7) == model.history(7) and neighbor.history(7) == model.history(7)
}

fn receipt_for(batch: [Entry], before: Model) -> Receipt {
  var after = copy before
  after.add(batch)
  added = after.entries[before.entries.size..]
  forked = added
    .filter(each => after.bodies(each.author, each.number).size > 1)
    .map(each => Key { author: each.author, number: each.number })

  Receipt {
    added: added.size,
    repeated: batch.size - added.size,
    forked: Set.of(forked).keys().sorted(),
  }
}

type Step = add(List<Sample>) | regroup | power_cut(u8)

test "a store agrees with a plain list" (steps: List<Step>) {
  var phone = new_phone(), model = Model {}
  for step in steps {
    match step {
      :add(samples) => {
        batch = entries_of(samples)
        expect phone.add(batch) == receipt_for(batch, model)
        model.add(batch)
      }
      :regroup => _ = phone.regroup()
      :power_cut(seed) => {
        advertised = phone.summary
        phone = after_power_cut(phone, seed)
        expect phone.summary == advertised
      }
    }

    expect agrees(edit phone, model)
  }
}
