// A farmer never has to drop tips for room that the phone could make itself.

import random
import tiplog { Entry }
import ../disk { page_size }
import ./faults { after_each_failure, faults }
import ./helpers {
  Phone, Saving, after_power_cut, default_journal, entry, fill_disk, new_phone, reopened, save_by,
  short_journal, tips,
}
import ./layout { layout_of }

fn add_three_logs(edit phone: Phone, length: Size) {
  for author in u64(1)..=3 {
    for batch in tips(author, 1, length).chunks(100) { phone.add(batch) }
  }
}

fn lengths_after_power_cut(phone: Phone) -> List<Int> {
  var restarted = after_power_cut(phone)
  restarted.summary.authors().map(author => restarted.history(author).size)
}

test "writing regroups a journal that has filled a tight disk" {
  set_time_limit(120s)
  var phone = new_phone(default_journal)
  add_three_logs(edit phone, 20_000)
  while phone.regroup() {}
  fill_disk(edit phone)

  for number in 1..=20_000 { expect phone.write(7, "Sprout the seed.") == number }
  expect lengths_after_power_cut(phone) == [20_000, 20_000, 20_000, 20_000]
}

test "a disk that's small from the start needs no regrouping by hand" {
  set_time_limit(120s)
  var phone = new_phone(default_journal)
  phone.disk().max_pages = 1000
  add_three_logs(edit phone, 10_000)

  for number in 1..=15_000 { expect phone.write(7, "Sprout the seed.") == number }
  expect lengths_after_power_cut(phone) == [10_000, 10_000, 10_000, 15_000]
}

const sizes: List<Size> = [0, 16, 100, 100, 700, 1400, 2100, 4100, 9000]

// Saves a new batch by any of the three calls. The same seed makes the same call.
fn save_batch(edit phone: Phone, authors: Size, size: Size, seed: Int) {
  var rng = random.new(seed)
  length = rng.below(rng.below(8000 / (size + 50) + 1) + 1) + 1
  batch = List.filled_by(length, _ => Entry {
    author: u64(rng.below(authors)),
    number: rng.below(1 << 20) + 1,
    body: List.filled(size, u8(7)),
  })

  save_by(Saving.all[rng.below(3)], edit phone, batch)
}

test "a call says `full` only where regrouping wouldn't have helped" (seed: u16) {
  set_time_limit(120s)
  var rng = random.new(seed), phone = new_phone(default_journal), failures = 0
  phone.disk().max_pages = rng.below(50) + 12
  authors = [1, 3, 50][rng.below(3)]
  usual_size = sizes[rng.below(sizes.size)]
  for _ in 0..100 {
    size = if rng.chance(0.8) { usual_size } else { sizes[rng.below(sizes.size)] }
    call = rng.below(1 << 30)
    advertised = phone.advertisement()
    save_batch(edit phone, authors, size, call) catch :full {
      expect phone.advertisement() == advertised
      phone = reopened(phone)
      expect phone.advertisement() == advertised

      var by_hand = copy phone
      {
        while by_hand.regroup() {}
      } catch :full {
        by_hand = reopened(by_hand)
      }

      expect save_batch(edit by_hand, authors, size, call) fails :full
      failures += 1
      if failures == 4 { break }
    }
  }

  // Whatever was tried and given up along the way has overwritten nothing.
  var restarted = after_power_cut(phone, seed)
  expect restarted.repair().is_empty() and restarted.summary == phone.summary
}

test "regrouping takes smaller steps where a usual one has no room" {
  // Each author's tip takes most of a block.
  var phone = new_phone(default_journal)
  phone.disk().max_pages = 70
  {
    for author in u64(0)..100 {
      phone.write(author, "x".repeat(3000))
      _ = phone.regroup()
    }
  } catch :full {}

  phone = reopened(phone)
  phone.choose(0, :refused)

  // That has freed one page, and this batch takes it. It belongs in 40 blocks.
  phone.add(List.filled_by(40, i => entry(u64(i + 1), 2, "short")))
  expect phone.write(1, "short") == 3
  expect after_power_cut(phone).summary == phone.summary
}

test "a write that makes room can meet a power cut or a disk error at any operation" {
  set_time_limit(120s)
  var sound = new_phone(default_journal)
  sound.disk().max_pages = 24

  // This stops at the first write that has to regroup.
  loop {
    var next = copy sound
    next.write(7, "Sprout the seed.")
    if not layout_of(next.disk()).blocks.is_empty() { break }
    sound = next
  }

  held = sound.history(7).size
  var failures = after_each_failure(sound, each(faults), (edit phone) => { phone.write(7, "last") })
  expect held < 16 and failures.size >= 12
  for seed, edit failed in failures {
    expect failed.summary == sound.summary
    expect failed.write(7, "next") fails :must_reopen
    var phone = after_power_cut(failed, seed, short_journal)
    found = phone.history(7).size
    expect (found == held or found == held + 1) and phone.write(7, "next") == found + 1
  }
}

test "refusing the author of most of a large batch gives its room back" {
  set_time_limit(120s)
  var phone = new_phone(default_journal)
  phone.add(tips(1, 1, 10_000) + tips(2, 1, 500))
  fill_disk(edit phone)
  phone.choose(1, :refused)

  for number in 501..=2500 { expect phone.write(2, "x".repeat(100)) == number }
  expect lengths_after_power_cut(phone) == [2500] and phone.summary.authors() == [2]
}

// Returns more of an author's log, in tips of one size or of any size up to it.
fn more_tips(phone: Phone, author: u64, pages: Size, edit rng: random.Rng) -> List<Entry> {
  var batch = List<Entry>(), bytes_left = pages * page_size
  most = [20, 100, 300, 1400, 2100, 4100, 20_000][rng.below(7)]
  is_even = rng.chance(0.5)
  last = phone.summary.of(author).held.highest()
  while bytes_left > 0 {
    body = List.filled(if is_even { most } else { rng.below(most) + 1 }, u8(7))
    bytes_left -= body.size
    batch.push(Entry { author, number: last + batch.size + 1, body })
  }

  batch
}

test "most of a refused author's room takes new tips, wherever theirs were waiting" (seed: u16) {
  set_time_limit(120s)
  var rng = random.new(seed), phone = new_phone(default_journal), dropped = 0
  refused = u64(rng.below(3))
  for _ in 0..=rng.below(3) {
    var batch = List<Entry>()
    for author in u64(0)..3 {
      pages = if author == refused { 20 + rng.below(20) } else { rng.below(rng.below(80) + 1) }
      batch.append(more_tips(phone, author, pages, edit rng))
      if author == refused { dropped += pages }
    }

    phone.add(batch)
    for _ in 0..rng.below(3) { _ = phone.regroup() }
  }

  fill_disk(edit phone)
  if rng.chance(0.5) { phone = reopened(phone) }
  phone.choose(refused, :refused)

  // Each of these batches is a page of tips.
  for page in 0..dropped * 2 / 3 { phone.add(tips(9, 39 * page + 1, 39 * page + 39)) }
  expect after_power_cut(phone, seed).summary == phone.summary
}
