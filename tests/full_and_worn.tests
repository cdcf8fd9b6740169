// However full a disk is, worn tips never block both a repair and every refusal.

import random
import tiplog { Entry }
import ./helpers {
  Phone, after_power_cut, default_journal, entry, fill_disk, hand_over, new_phone, regrouped_phone,
  reopened, short_journal, summary_of, tip, tips, wear_page, wear_pages,
}
import ./layout { Flip, layout_of }

fn empty_tips(authors: Size, number: Int) -> List<Entry> {
  List.filled_by(authors, author => entry(u64(author), number, ""))
}

fn regroup_while_it_can(edit phone: Phone) {
  {
    while phone.regroup() {}
  } catch :full | :damaged(_) {
    phone = reopened(phone)
  }
}

test "a full phone repairs one worn page with nobody refused" {
  set_time_limit(120s)
  authors = Size(20 * each(1..=40))
  var phone = regrouped_phone(empty_tips(authors, 2), default_journal)
  phone.add(tips(0, 3, 3000) + empty_tips(authors, 1))
  _ = phone.regroup()
  fill_disk(edit phone)
  for number in 1_000_000..2_000_000 {
    _ = phone.add([entry(0, number, "x".repeat(2000))]) catch :full { break }
  }

  middle = u64(authors / 2)
  phone = reopened(phone)
  layout = layout_of(phone.disk())
  page = layout.pages_with(middle, 2)[0]
  wear_page(edit phone, page)
  phone = reopened(phone)

  lost = phone.repair()
  expect lost.has(middle) and phone.choices.is_empty()
  expect phone.summary == summary_of(layout.readable([Flip { page }]))

  phone.disk().max_pages = none
  phone = after_power_cut(phone, journal: short_journal)
  expect phone.write(middle, "new") == 3
}

test "a full phone whose every page of tips has worn gets working again" {
  set_time_limit(120s)
  (authors, pages) = each<(u64, Size)>((100, 60), (300, 150))
  var phone = new_phone(default_journal)
  phone.disk().max_pages = pages
  for number in 1..1000 {
    batch = List.filled_by(Size(authors), i => tip(u64(i + 1), number))
    _ = phone.add(batch) catch :full { break }
  }

  phone = reopened(phone)
  layout = layout_of(phone.disk())
  wear_pages(edit phone, layout.run_pages())
  phone = reopened(phone)

  var readable = layout.readable(layout.run_pages().map(page => Flip { page }))
  loop {
    {
      _ = phone.repair()
      expect phone.write(999, "mine") == 1
    } catch :full {
      phone = reopened(phone)
      author = phone.summary.authors()[0]
      phone.choose(author, :refused)
      readable = readable.without(author)
      regroup_while_it_can(edit phone)
      continue
    }

    break
  }

  readable.add([entry(999, 1, "mine")])
  expect after_power_cut(phone).summary == summary_of(readable)
}

// Returns a phone at any stage of regrouping, that has used up what it can of a tight disk. Its
// batches interleave, so that losing a page leaves many gaps, and many authors' last numbers.
fn full_phone(edit rng: random.Rng) -> Phone {
  var phone = new_phone(default_journal)
  authors = [2, 20, 150, 400][rng.below(4)]
  body = "x".repeat([0, 0, 30, 1300][rng.below(4)])
  length = rng.below(30_000 / (body.size + 6)) + 1
  spacing = [2, 3, 1 << 30][rng.below(3)]
  for offset in [2, 1] {
    while phone.regroup() {}
    phone.add(List.filled_by(length, i => {
      entry(u64(i % authors), i / authors * spacing + offset, body)
    }))
  }

  if rng.chance(0.7) { phone.add(tips(u64(authors), 1, rng.below(600) + 1)) }
  for _ in 0..rng.below(3) { _ = phone.regroup() }
  fill_disk(edit phone)
  filler = "x".repeat([2100, 9000][rng.below(2)])
  for _ in 0..1000 {
    _ = phone.write(u64(authors), filler) catch :full { break }
  }

  reopened(phone)
}

test "any one page of short tips can be repaired on a full disk, and leaves room to refuse" (
  seed: u16,
) {
  set_time_limit(120s)
  var rng = random.new(seed), phone = full_phone(edit rng)
  blocks = layout_of(phone.disk()).blocks.filter(block => block.pages.size == 1)
  worn = rng.choice(blocks) else return
  wear_page(edit phone, worn.pages[0])
  _ = phone.repair()
  for author in phone.summary.authors() { phone.choose(author, :refused) }
}

test "whatever tips wear on a full disk, a repair or any refusal works" (seed: u16) {
  set_time_limit(120s)
  var rng = random.new(seed), phone = full_phone(edit rng)
  layout = layout_of(phone.disk())
  share = [0.1, 0.4, 1.0][rng.below(3)]
  var unworn = copy layout.journal.entries
  for block in layout.blocks {
    if rng.chance(share) {
      wear_page(edit phone, block.pages[0])
    } else {
      unworn.extend(block.entries)
    }
  }

  var held = phone.summary.authors()
  rng.shuffle(edit held)
  loop {
    _ = phone.repair() catch :full {
      phone = after_power_cut(phone, seed)
      for _ in 0..=held.size / 4 {
        phone.choose(held.pop() else panic("there's nobody left to refuse"), :refused)
      }

      continue
    }

    break
  }

  // It can produce all that it advertises, and that has the others' unworn tips.
  var neighbor = new_phone(default_journal)
  phone = after_power_cut(phone, seed)
  _ = hand_over(edit phone, edit neighbor)
  expect neighbor.summary == phone.summary
  expect phone.summary.authors().all(author => held.has(author))
  expect neighbor.add(unworn.filter(each => phone.choices.wants(each.author))).added == 0
}
