// Any pages may wear, at any point in a phone's life. It has to go on with just the other tips.

import random
import tiplog { Entry }
import ../disk { Progress, page_size }
import ../ranges { Ranges }
import ./faults { Fault, after_each_failed_repair }
import ./helpers {
  Model, Phone, Saving, after_power_cut, agrees, entry, meet, new_phone, regrouped_phone, reopened,
  save_by, summary_of, wear_page, wear_pages,
}
import ./layout { Flip, layout_of }

// A block takes several pages if one number's versions need them.
const sizes: List<Size> = [0, 300, 900, 1300, 2500, 9000]
const number_count = 20

// There are few enough authors and numbers that gaps fill and forks are common.
fn random_entry(edit rng: random.Rng) -> Entry {
  version = rng.below(sizes.size)
  entry(u64(rng.below(3)), rng.below(number_count) + 1, "{version}".repeat(sizes[version]))
}

// Returns a phone that may be at any stage of regrouping.
fn used_phone(edit rng: random.Rng) -> Phone {
  var phone = new_phone()
  for _ in 0..rng.below(8) + 1 {
    phone.add(List.filled_by(rng.below(rng.below(60) + 1) + 1, _ => random_entry(edit rng)))
    if rng.chance(0.3) { _ = phone.regroup() }
  }

  phone
}

// Wears anything from none of these pages to all of them, often in their first bytes.
fn wear_some(edit phone: Phone, pages: [Size], edit rng: random.Rng) -> List<Flip> {
  share = [0.1, 0.3, 0.6, 1.0][rng.below(4)]
  flips = pages
    .filter(_ => rng.chance(share))
    .map(page => Flip { page, bit: rng.below(if rng.chance(0.3) { 256 } else { 8 * page_size }) })
  for flip in flips { phone.disk().flip_bit(flip.page, flip.bit) }
  flips
}

fn holds_just(edit phone: Phone, model: Model) -> Bool {
  agrees(edit phone, model) and phone.summary == summary_of(model)
}

// Whether a report has each number that lost a tip. It may also have a fork that lost none, by an
// author who lost something, since the file doesn't count a fork's versions.
fn is_fair_report(lost: Map<u64, Ranges>, before: Model, after: Model) -> Bool {
  gone = before.entries.filter(each => not after.entries.has(each))
  if lost.keys() != Set.of(gone.map(each => each.author)).keys().sorted() { return false }
  for author, numbers in lost {
    for number in 1..=max(numbers.highest(), number_count) {
      has_lost = gone.any(each => each.author == author and each.number == number)
      is_in_doubt = not has_lost and after.bodies(author, number).size >= 2
      if numbers.has(number) != has_lost and not is_in_doubt { return false }
    }
  }

  true
}

// Whether a repair finds anything to write.
fn is_worn(phone: Phone) -> Bool {
  var repaired = copy phone
  _ = repaired.repair()
  repaired.disk().page_writes != phone.disk().page_writes
}

test "worn pages cost just their own tips, until a neighbor brings them back" (seed: u16) {
  set_time_limit(120s)
  var rng = random.new(seed), phone = used_phone(edit rng), twin = copy phone
  layout = layout_of(phone.disk())
  readable = layout.readable(wear_some(edit phone, layout.run_pages(), edit rng))

  phone = reopened(phone)
  if rng.chance(0.5) {
    // These would stop the store from opening, but it has their contents in memory.
    _ = wear_some(
      edit phone,
      layout.pages_in_use().filter(page => not layout.run_pages().has(page)),
      edit rng,
    )
  }

  expect is_fair_report(phone.repair(), layout.readable([]), readable)
  expect holds_just(edit phone, readable)
  var restarted = after_power_cut(phone, seed)
  expect holds_just(edit restarted, readable)
  expect not is_worn(phone)

  var regrouped = copy phone
  while regrouped.regroup() {}
  expect holds_just(edit regrouped, readable)

  unworn = twin.advertisement()
  meet(edit twin, edit phone)
  phone = after_power_cut(phone, seed)
  expect phone.advertisement() == unworn and agrees(edit phone, layout.readable([]))
}

test "a tip that's written before a refill gets the number that it would have without wear" (
  seed: u16,
) {
  set_time_limit(120s)
  var rng = random.new(seed), phone = used_phone(edit rng), twin = copy phone, unworn = copy phone
  for _ in 0..2 {
    _ = wear_some(edit phone, layout_of(phone.disk()).run_pages(), edit rng)
    _ = phone.repair()
    if rng.chance(0.5) { phone = after_power_cut(phone, seed) }
    author = u64(rng.below(3))
    expect phone.write(author, "new") == unworn.write(author, "new")
  }

  meet(edit twin, edit phone)
  expect phone.advertisement() == unworn.advertisement()
}

test "a change that meets a worn page saves nothing, and a repair lets it through" (seed: u16) {
  set_time_limit(120s)
  var rng = random.new(seed), phone = used_phone(edit rng)
  _ = wear_some(edit phone, layout_of(phone.disk()).pages_in_use(), edit rng)
  for _ in 0..10 {
    before = copy phone.summary
    change = rng.below(1 << 30)
    make_change(edit phone, change) catch :damaged(_) {
      expect phone.summary == before
      var repaired = copy phone
      _ = repaired.repair()
      expect after_power_cut(repaired, seed).summary == repaired.summary
      make_change(edit repaired, change)
    }
  }
}

fn make_change(edit phone: Phone, seed: Int) {
  var rng = random.new(seed)
  batch = List.filled_by(rng.below(10) + 1, _ => random_entry(edit rng))
  match rng.below(4) {
    0 => _ = phone.regroup()
    drawn => save_by(Saving.all[drawn - 1], edit phone, batch)
  }
}

// It has runs, a backlog that's partly done, a journal and some free pages.
fn busy_phone() -> Phone {
  var phone = regrouped_phone(List.filled_by(20, i => entry(0, 2 * i + 1, "early".pad_end(900))))
  phone.add(List.filled_by(60, i => entry(u64(i % 2), i + 2, "late".pad_end(900))))
  expect phone.regroup()
  phone.add([entry(0, 3, "rival"), entry(2, 1, "news")])
  reopened(phone)
}

test "a repair finds wear in every page that's in use, and in no other" {
  phone = busy_phone()
  in_use = layout_of(phone.disk()).pages_in_use()
  for page in 0..phone.disk().page_count() {
    var worn = copy phone
    wear_page(edit worn, page)
    expect is_worn(worn) == in_use.has(page)
  }
}

test "repairs don't make the file grow, however often its pages wear" {
  var phone = busy_phone(), twin = copy phone, lengths = List<Size>()
  for _ in 0..20 {
    wear_pages(edit phone, layout_of(phone.disk()).pages_in_use())
    _ = phone.repair()
    meet(edit twin, edit phone)
    lengths.push(phone.disk().page_count())
  }

  expect lengths[19] <= lengths[5]
}

test "worn roots and blocks cost no other tip, wherever their repair is cut short" (seed: u16) {
  set_time_limit(120s)
  var rng = random.new(seed), worn = reopened(used_phone(edit rng))
  layout = layout_of(worn.disk())
  readable = layout.readable(wear_some(edit worn, layout.run_pages(), edit rng))
  wear_page(edit worn, layout.roots[rng.below(2)])

  progress = Progress.all[rng.below(3)]
  fault: Fault = if rng.chance(0.5) { :glitch(progress) } else { :dead_battery }
  for operations, failed in after_each_failed_repair(worn, fault) {
    expect failed.summary == worn.summary
    var phone = after_power_cut(failed, seed + operations)
    _ = phone.repair()
    expect holds_just(edit phone, readable)
  }
}

test "a repair whose read failed can be made again, without the reopening that wear would stop" {
  var worn = busy_phone()
  layout = layout_of(worn.disk())
  wear_pages(edit worn, layout.pages_in_use())
  var repaired = copy worn
  lost = repaired.repair()

  // Its reads come first.
  reads = repaired.disk().page_reads - worn.disk().page_reads
  var failures = after_each_failed_repair(worn, :glitch(each(Progress.all)))
  for edit phone in failures[..reads] {
    expect phone.repair() == lost and after_power_cut(phone).summary == repaired.summary
  }
}
