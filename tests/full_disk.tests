// However full a disk is, refusing an author works, and gives room back.

import random
import ../ranges { Number }
import ./faults { after_each_failure, faults, recovered }
import ./helpers {
  Phone, after_power_cut, default_journal, fill_disk, hand_over, market_phone, new_phone, parcels,
  regrouped_phone, reopened, short_journal, sized, tips, wear_page,
}
import ./layout { layout_of, wear_tip }

// A phone with room for 300 pages, which has taken parcels until one didn't fit.
fn filled_by(edit market: Phone) -> Phone {
  var phone = new_phone(default_journal)
  phone.disk().max_pages = 300
  for parcel in parcels(edit market, phone, max_bytes: 32_768) {
    _ = phone.receive(parcel) catch :full { return reopened(phone) }
  }

  panic("the market phone's tips shouldn't fit")
}

test "a full phone refuses some authors, and has room for those it follows and for its own tips" {
  var market = market_phone(), phone = filled_by(edit market)
  expect phone.summary.authors().size >= 40
  for author in u64(1)..=20 { phone.choose(author, :refused) }
  phone.choose(150, :followed)
  phone.choose(200, :followed)
  phone.set_followed_only(true)

  expect hand_over(edit market, edit phone) == 400
  expect phone.history(150).size == 200 and phone.history(200).size == 200
  for tip in tips(999, 1, 500) { phone.add([tip]) }
  expect phone.history(999).size == 500
}

test "a refusal on a full phone can meet a power cut or a disk error at any operation" {
  set_time_limit(120s)
  var market = market_phone(), full = filled_by(edit market)
  others = full.summary.authors()[1..]
  histories = others.map(author => full.history(author))

  fault = each(faults)
  failures = after_each_failure(full, fault, (edit phone) => phone.choose(1, :refused))
  expect failures.size >= 10
  for seed, failed in failures {
    var phone = recovered(failed, fault, seed)
    found = (phone.choices.of(1), phone.history(1).size)
    expect found == (:ordinary, 200) or found == (:refused, 0)
    expect others.all(author => phone.summary.of(author) == full.summary.of(author))
    expect others.map(author => phone.history(author)) == histories

    phone.choose(1, :refused)
    expect phone.summary.authors() == others
  }
}

const sizes: List<Size> = [0, 0, 100, 100, 1020, 2040, 3000, 4060, 9000]

// Makes any change but a refusal of a held author. Long numbers make the catalog's entries vary.
fn make_change(edit phone: Phone, authors: Size, edit rng: random.Rng) {
  match rng.below(10) {
    0 => _ = phone.regroup()
    1 => phone.choose(u64(rng.below(authors)), :followed)
    2 => {
      pages = layout_of(phone.disk()).run_pages()
      if rng.choice(pages) is some(page) { wear_page(edit phone, page) }
      _ = phone.repair()
    }
    else => {
      kinds = rng.below(sizes.size) + 1
      phone.add(List.filled_by(rng.below(if kinds <= 4 { 200 } else { 10 }) + 1, _ => {
        sized(rng.below(authors), rng.below(5) + (1 << rng.below(62)), sizes[rng.below(kinds)])
      }))
    }
  }
}

test "every author can be refused in turn, however the disk filled up" (seed: u16) {
  set_time_limit(120s)
  var rng = random.new(seed), phone = new_phone(rng.below(16) + 1)
  authors = [2, 10, 60, 300][rng.below(4)]
  for _ in 0..rng.below(20) { make_change(edit phone, authors, edit rng) }

  // These use up what they can of the free pages.
  fill_disk(edit phone)
  for _ in 0..rng.below(10) {
    make_change(edit phone, authors, edit rng) catch :full | :damaged(_) {
      phone = reopened(phone, short_journal)
    }
  }

  var held = phone.summary.authors()
  rng.shuffle(edit held)
  for author in held {
    phone.choose(author, :refused)
    if rng.chance(0.05) { phone = after_power_cut(phone, seed) }
  }

  layout = layout_of(phone.disk())
  expect layout.pages_in_use().size == 2 + layout.catalog.size
}

test "thousands of authors can be refused on a full disk, though their choices fill pages" {
  set_time_limit(120s)
  var phone = new_phone(default_journal)
  number: Number = each(1, Int.max_value())
  phone.add(List.filled_by(1500, author => sized(author, number, 0)))
  if each(false, true) {
    while phone.regroup() {}
  }

  fill_disk(edit phone)
  for author in u64(0)..1500 { phone.choose(author, :refused) }
  expect after_power_cut(phone).choices.refused().size == 1500
}

test "a full phone can be repaired and then refuse an author, however many gaps its journal has" {
  var phone = regrouped_phone(tips(1, 1, 200) + tips(2, 1, 200), default_journal)
  phone.add(List.filled_by(25_000, i => sized(3, 2 * i + 1, 0)))
  fill_disk(edit phone)

  layout = layout_of(phone.disk())
  page = each(layout.catalog[0], layout.pages_with(2, 1)[0])
  wear_page(edit phone, page)
  if page == layout.catalog[0] { expect phone.choose(2, :refused) fails :damaged(_) }
  _ = phone.repair()
  phone.choose(2, :refused)
  expect after_power_cut(phone).summary == phone.summary and phone.summary.authors() == [1, 3]
}

test "a full phone can be repaired, though it has to remember hundreds of authors' lost numbers" {
  set_time_limit(120s)
  authors = Size(each(300, 400, 500, 600))
  var phone =
    regrouped_phone(List.filled_by(authors, author => sized(author, 2, 0)), default_journal)

  // The newcomers make the journal use up the pages that regrouping freed.
  phone.add(List.filled_by(2 * authors, author => sized(author, 1, 0)))
  fill_disk(edit phone)
  wear_tip(edit phone, 0, 2)
  phone = reopened(phone)

  expect phone.repair().size >= 150
  for author in phone.summary.authors() { phone.choose(author, :refused) }
  expect after_power_cut(phone).choices.refused().size == 2 * authors
}

test "a repair with no room for its lost numbers forgets none, and fits after other refusals" {
  set_time_limit(120s)
  var phone = regrouped_phone(List.filled_by(2000, author => sized(author, 2, 0)), default_journal)

  // The backlog keeps these authors in the catalog's summary, so that doesn't shrink.
  phone.add(tips(0, 3, 2000) + List.filled_by(2000, author => sized(author, 1, 0)))
  expect phone.regroup()
  fill_disk(edit phone)
  _ = follow_until_full(edit phone, first: 2000)

  phone = reopened(phone, short_journal)
  layout = layout_of(phone.disk())
  for block in layout.blocks {
    if block.entries[0].author > 0 { wear_page(edit phone, block.pages[0]) }
  }

  expect phone.repair() fails :full

  phone = reopened(phone)
  for author in u64(1000)..2000 { phone.choose(author, :refused) }
  expect phone.repair().has(500)
  phone.choose(0, :refused)
  expect phone.write(500, "new") == 3
}

test "one author's batch that fills the disk is regrouped away, and the owner's tip stays" {
  var phone = new_phone(default_journal)
  phone.add(tips(999, 1, 1))
  phone.add(tips(1, 1, 4000))
  fill_disk(edit phone)
  phone.choose(1, :refused)
  for batch in tips(999, 2, 2000).chunks(100) { phone.add(batch) }
  expect phone.history(999).size == 2000
}

test "the file doesn't grow as authors come and are refused" {
  var phone = new_phone(), lengths = List<Size>()
  for author in u64(1)..=30 {
    phone.add(tips(0, Int(author), Int(author)) + tips(author, 1, 500))
    if author % 3 == 0 { _ = phone.regroup() }
    phone.choose(author, :refused)
    lengths.push(phone.disk().page_count())
  }

  expect lengths[29] <= lengths[5]
}

// Follows one author after another until the disk is full, and returns how many that was.
fn follow_until_full(edit phone: Phone, first: Size) -> Int {
  for author in first..100_000 {
    phone.choose(u64(author), :followed) catch :full { return author - first }
  }

  panic("the choices should fill the disk")
}

test "choices that fill the disk leave room for a refusal" {
  var phone = regrouped_phone(tips(1, 1, 10) + tips(2, 1, 10) + tips(3, 1, 10), default_journal)
  fill_disk(edit phone)
  expect follow_until_full(edit phone, first: 1000) == 547

  phone = reopened(phone)
  phone.choose(2, :refused)
  phone = after_power_cut(phone)
  expect [1, 2, 3].map(author => phone.history(u64(author)).size) == [10, 0, 10]
  expect phone.choices.followed() == List.filled_by(547, i => u64(1000 + i))
}

fn expect_must_reopen(edit phone: Phone) {
  writes = phone.disk().page_writes
  expect phone.choose(9, :followed) fails :must_reopen
  expect phone.write(1, "x") fails :must_reopen
  expect phone.repair() fails :must_reopen
  expect phone.disk().page_writes == writes
}

test "a write or a step of regrouping that ends with `full` forces a reopening" {
  var phone = regrouped_phone([sized(5, 1, 2_000_000)], default_journal)
  phone.add(tips(1, 1, 8000))
  while phone.regroup() {}
  fill_disk(edit phone)

  // Regrouping these needs room for a second copy of the large tip.
  for number in 2..=28 { expect phone.write(5, "x") == number }
  expect phone.write(5, "x") fails :full
  expect_must_reopen(edit phone)
  expect phone.history(5).size == 28 and phone.history(1).size == 8000

  phone = reopened(phone)
  expect finish_regrouping(edit phone) fails :full
  expect_must_reopen(edit phone)

  phone = reopened(phone)
  phone.choose(5, :refused)
  expect phone.write(1, "x") == 8001
}

fn finish_regrouping(edit phone: Phone) {
  while phone.regroup() {}
}

test "a repair that ends with `full` forces a reopening, even one that a worn journal stops" {
  var phone = new_phone(default_journal), neighbor = new_phone(default_journal)
  phone.add(tips(1, 1, 200))
  fill_disk(edit phone)
  _ = follow_until_full(edit phone, first: 1000)
  phone = reopened(phone)
  wear_page(edit phone, layout_of(phone.disk()).journal.pages[0])

  expect phone.repair() fails :full
  expect phone.choose(1, :refused) fails :must_reopen
  expect hand_over(edit phone, edit neighbor) == 200 and neighbor.history(1).size == 200
  expect reopened(phone) fails :damaged(_)
}

test "the pages that a batch took before it ran out of room are reused" {
  set_time_limit(120s)
  var phone = new_phone(default_journal)
  phone.disk().max_pages = 2000
  expect phone.write(1, "x") == 1
  expect phone.add([sized(2, 1, 9_000_000)]) fails :full
  expect phone.disk().page_count() == 2000

  phone = reopened(phone)
  expect phone.summary.authors() == [1]
  for batch in tips(2, 1, 50_000).chunks(100) { phone.add(batch) }
  phone = after_power_cut(phone)
  expect phone.history(2).size == 50_000 and phone.write(1, "y") == 2
}
