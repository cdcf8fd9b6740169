// Authors and numbers at the edges of each width that an encoding might cut them to.

import tiplog { Entry }
import ../ranges { Number }
import ./helpers { Model, after_power_cut, agrees, entry, hand_over, new_phone }

const authors: List<u64> = [0, 1, 1 << 32, (1 << 32) + 1, (1 << 63) - 1, 1 << 63, u64.max_value()]

const numbers: List<Number> = [
  1,
  2,
  128,
  1 << 31,
  1 << 32,
  (1 << 32) + 1,
  (1 << 56) + 1,
  Int.max_value() - 1,
  Int.max_value(),
]

// Each author has every number, and a fork at the highest.
fn extreme_entries(body_size: Size) -> List<Entry> {
  tips = numbers.flat_map(number => {
    authors.map(author => entry(author, number, "{author}/{number}".pad_end(body_size)))
  })

  tips + authors.map(author => entry(author, Int.max_value(), "rival"))
}

test "the largest authors and numbers survive regrouping, reopening and a handover" {
  // Short entries share a block, and each long one is the first and last key of its own.
  entries = extreme_entries(body_size: each(0, 2500))
  var phone = new_phone(), neighbor = new_phone(), model = Model {}
  for batch in entries.chunks(10) {
    phone.add(batch)
    model.add(batch)
    phone = after_power_cut(phone)
    expect agrees(edit phone, model)
  }

  while phone.regroup() {}
  phone = after_power_cut(phone)
  expect agrees(edit phone, model) and phone.add(entries).added == 0

  neighbor.add(entries[..40])
  expect hand_over(edit phone, edit neighbor) == entries.size - 40
  expect agrees(edit neighbor, model)
}

test "any entries survive regrouping and reopening" (batches: List<List<Entry>>) {
  var phone = new_phone(), model = Model {}
  for batch in batches {
    phone.add(batch)
    model.add(batch)
    _ = phone.regroup()
    phone = after_power_cut(phone)
  }

  expect agrees(edit phone, model)
}
