// Any pages may wear, at any point in a phone's life. It has to go on with just the other tips.

import random
import tiplog { Entry }
import ./helpers {
  Model, Phone, after_power_cut, agrees, entry, hand_over, new_phone, reopened, summary_of,
}
import ./layout { layout_of }

const sizes: List<Size> = [0, 300, 900, 1300]

// There are few enough authors and numbers that gaps fill and forks are common.
fn random_entry(edit rng: random.Rng) -> Entry {
  version = rng.below(sizes.size)
  entry(u64(rng.below(3)), rng.below(20) + 1, "{version}".repeat(sizes[version]))
}

// Returns a phone that may be at any stage of regrouping.
fn used_phone(edit rng: random.Rng) -> Phone {
  var phone = new_phone()
  for _ in 0..rng.below(8) + 1 {
    phone.add(List.filled_by(rng.below(rng.below(60) + 1) + 1, _ => random_entry(edit rng)))
    if rng.chance(0.3) { _ = phone.regroup() }
  }

  phone
}

// Wears anything from none of these pages to all of them, and returns those that it wore.
fn wear_some(edit phone: Phone, pages: [Size], edit rng: random.Rng) -> List<Size> {
  share = [0.1, 0.3, 0.6, 1.0][rng.below(4)]
  worn = pages.filter(_ => rng.chance(share))
  for page in worn { phone.disk().flip_bit(page, rng.below(8 * 4096)) }
  worn
}

fn holds_just(edit phone: Phone, model: Model) -> Bool {
  agrees(edit phone, model) and phone.summary == summary_of(model)
}

fn meet(edit one: Phone, edit other: Phone) {
  for _ in 0..3 {
    _ = hand_over(edit one, edit other)
    _ = hand_over(edit other, edit one)
  }
}

test "worn pages cost just their own tips, until a neighbor brings them back" (seed: u16) {
  set_time_limit(120s)
  var rng = random.new(seed), phone = used_phone(edit rng), twin = copy phone
  layout = layout_of(phone.disk())
  worn = wear_some(edit phone, layout.blocks.flat_map(block => block.pages), edit rng)
  readable = layout.readable(worn)

  phone = reopened(phone)
  _ = phone.repair()
  expect holds_just(edit phone, readable)
  phone = after_power_cut(phone, seed)
  expect holds_just(edit phone, readable)

  var regrouped = copy phone
  while regrouped.regroup() {}
  expect holds_just(edit regrouped, readable)

  unworn = twin.advertisement()
  meet(edit twin, edit phone)
  expect phone.advertisement() == unworn and agrees(edit phone, layout.readable([]))
}
