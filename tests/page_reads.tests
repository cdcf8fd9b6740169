// The bound on a history's page reads, which README.md gives, for any sizes and order of arrival.

import random
import tiplog { Entry, Tip }
import ../ranges { Number }
import ./helpers { Phone, after_power_cut, new_phone, regrouped_phone, reopened, sized, wear_page }
import ./layout { layout_of }

fn size_of(tip: Tip) -> Int {
  match tip.content {
    :single(body) => body.size + 4
    :forked(bodies) => bodies.sum(body => body.size + 4)
  }
}

// Expects a history to take two reads, and at most one more for each `bytes_per_read` in it.
fn read_history(edit phone: Phone, author: u64, bytes_per_read: Size, from: Number = 1) -> Size {
  before = phone.disk().page_reads
  tips = phone.history(author, from)
  expect phone.disk().page_reads - before <= 2 + tips.sum(tip => size_of(tip)) / bytes_per_read
  tips.size
}

test "a log of tiny tips isn't scattered as the logs before it grow" {
  var phone = new_phone()
  phone.add(List.filled_by(30, i => sized(1, i + 1, 100)) + [sized(2, 1, 1)])
  phone.add(List.filled_by(600, i => sized(3, i + 1, 1)))
  while phone.regroup() {}

  // Each of these steps repacks the same two blocks, the second of which ends with the tiny tips.
  for number in 2..100 {
    phone.add([sized(0, number, 1), sized(2, number, 1)])
    while phone.regroup() {}
  }

  expect read_history(edit phone, 3, bytes_per_read: 1900) == 600
}

table Arrival {
  in_turn
  newest_first
  from_both_ends
  odd_then_even
  shuffled
}

const authors = 4

// Returns every author's tips, whose sizes repeat the given ones, in the order that they arrive.
fn arriving(arrival: Arrival, tips_each: Size, sizes: [Size]) -> List<Entry> {
  var entries = List.filled_by(authors * tips_each, i => {
    sized(i % authors, i / authors + 1, sizes[i / authors % sizes.size])
  })

  var rng = random.new(1)
  match arrival {
    :in_turn => {}
    :newest_first => entries.reverse()
    :from_both_ends => entries.sort_by(entry => min(entry.number, tips_each - entry.number))
    :odd_then_even => entries.sort_by(entry => entry.number % 2 == 0)
    :shuffled => rng.shuffle(edit entries)
  }

  entries
}

// Reads each history whole and from its middle, both before and after regrouping has finished.
fn expect_few_reads(entries: [Entry], batch_size: Size, bytes_per_read: Size) {
  var phone = new_phone()
  for batch in entries.chunks(batch_size) { phone.add(batch) }

  tips_each = entries.size / authors
  for _ in 0..2 {
    phone = after_power_cut(phone)
    for author in reverse u64(0)..authors {
      expect read_history(edit phone, author, bytes_per_read) == tips_each
      expect read_history(edit phone, author, bytes_per_read, tips_each / 2 + 1) == tips_each / 2
    }

    while phone.regroup() {}
  }
}

test "tips of up to 100 bytes take a read for each 1,900 bytes, in any order" {
  set_time_limit(120s)
  sizes = each<List<Size>>([100], [0, 100, 3, 1])
  expect_few_reads(arriving(each(Arrival.all), 300, sizes), each(1, 37), bytes_per_read: 1900)
}

test "tips of any size take a read for each 1,000 bytes, in any order" {
  set_time_limit(120s)

  // These pack badly. They're just over a third, a half or the whole of a page, or keep tiny tips
  // apart.
  sizes = each<List<Size>>([1360], [2100], [4100], [4100, 0], [4060, 9, 9], [2040, 0, 1020, 9000])
  expect_few_reads(arriving(each(Arrival.all), 60, sizes), each(1, 37), bytes_per_read: 1000)
}

test "tiny tips aren't left scattered when the large ones between them wear away" {
  var phone =
    regrouped_phone(List.filled_by(80, i => sized(1, i + 1, if i % 2 == 0 { 4100 } else { 1 })))

  // Each large tip has a tiny rival, so the history has no gaps after the repair.
  phone.add(List.filled_by(40, i => sized(1, 2 * i + 1, 1)))
  for block in layout_of(phone.disk()).blocks {
    if block.pages.size > 1 { wear_page(edit phone, block.pages[0]) }
  }

  phone = reopened(phone)
  _ = phone.repair()
  expect read_history(edit phone, 1, bytes_per_read: 1900) == 80
}

test "the bound holds after any repair, and as the lost numbers are filled again" (seed: u16) {
  set_time_limit(120s)
  var rng = random.new(seed), phone = new_phone()
  choices: List<List<Size>> = [
    [100],
    [0, 100, 3, 1],
    [4100, 0],
    [4060, 9, 9],
    [2040, 0, 1020, 9000],
  ]
  sizes = choices[rng.below(choices.size)]
  (tips_each, bytes_per_read) = if sizes.max() == 100 { (300, 1900) } else { (40, 1000) }
  entries = arriving(Arrival.all[rng.below(5)], tips_each, sizes)
  for batch in entries.chunks(rng.below(300) + 1) { phone.add(batch) }

  share = rng.float()
  for page in layout_of(phone.disk()).run_pages() {
    if rng.chance(share) { wear_page(edit phone, page) }
  }

  lost = phone.repair()
  var refill =
    entries.filter(entry => lost.get(entry.author) is some(numbers) and numbers.has(entry.number))
  rng.shuffle(edit refill)

  // A neighbor may have other versions, which needn't be as large.
  if rng.chance(0.5) {
    for edit entry in refill { entry.body.truncate(1) }
  }

  for author in reverse u64(0)..authors { _ = read_history(edit phone, author, bytes_per_read) }
  for batch in refill.chunks(rng.below(10) + 1) {
    phone.add(batch)
    while phone.regroup() {}
  }

  for author in reverse u64(0)..authors {
    expect read_history(edit phone, author, bytes_per_read) == tips_each
  }
}

test "the bound holds as authors are refused and come back, between logs that grow" (seed: u16) {
  set_time_limit(120s)
  var rng = random.new(seed), phone = new_phone()
  are_small = rng.chance(0.5)
  sizes: List<Size> = if are_small { [0, 3, 100, 100] } else { [0, 9, 100, 1020, 2040, 4060, 4100] }
  is_rising = rng.chance(0.5)

  // Authors 1 and 3 grow a little beside the others each time, at one end of their logs.
  for round in 0..30 {
    for author in [0, 2, 4] {
      phone.choose(u64(author), :ordinary)
      phone.add(
        List.filled_by(rng.below(60), i => sized(author, i + 1, sizes[rng.below(sizes.size)]))
      )
    }

    first = 4 * (if is_rising { round } else { 29 - round }) + 1
    for author in [1, 3] {
      phone.add(List.filled_by(4, i => sized(author, first + i, 100)))
    }

    while phone.regroup() {}
    for author in reverse u64(0)..5 {
      _ = read_history(edit phone, author, if are_small { 1900 } else { 1000 })
    }

    for author in [0, 2, 4] { phone.choose(u64(author), :refused) }
  }

  for author in [3, 1] {
    expect read_history(edit phone, u64(author), bytes_per_read: 1900) == 120
  }
}

test "tiny logs that are left between refused authors are packed together" {
  var phone = regrouped_phone(
    List.filled_by(80, author => sized(author, 1, if author % 2 == 0 { 4100 } else { 1 }))
  )
  for author in 0..80 by 2 { phone.choose(u64(author), :refused) }
  expect layout_of(phone.disk()).blocks.size == 1
}

test "a history reads no page twice, and none for what it leaves out" {
  var phone = regrouped_phone(arriving(:shuffled, 40, [3000]).filter(entry => entry.number != 31))

  before = phone.disk().page_reads
  expect phone.history(1).size == 30 and phone.disk().page_reads == before + 30
  expect phone.history(2, from: 11, limit: 5).size == 5 and phone.disk().page_reads == before + 35
}

test "a short history takes one read, however many authors have the same number" {
  var phone = regrouped_phone(List.filled_by(500, author => sized(author, 1, 100)))

  before = phone.disk().page_reads
  expect phone.history(250).size == 1 and phone.disk().page_reads == before + 1
}
