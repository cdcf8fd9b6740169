// However full a disk is, worn tips never block both a repair and every refusal.

import tiplog { Entry, Store }
import ../disk { SimulatedDisk }
import ./helpers { Phone, after_power_cut, entry, fill_disk, summary_of, tips }
import ./layout { Flip, layout_of }

fn empty_tips(authors: Size, number: Int) -> List<Entry> {
  List.filled_by(authors, author => entry(u64(author), number, ""))
}

fn regroup_while_it_can(edit phone: Phone) {
  {
    while phone.regroup() {}
  } catch :full | :damaged(_) {
    phone = Store.open(phone.close())
  }
}

test "a full phone repairs one worn page with nobody refused" {
  set_time_limit(120s)
  authors = Size(20 * each(1..=40))
  var phone = Store.open(SimulatedDisk.new())
  phone.add(empty_tips(authors, 2))
  while phone.regroup() {}
  phone.add(tips(0, 3, 3000) + empty_tips(authors, 1))
  _ = phone.regroup()
  fill_disk(edit phone)
  for number in 1_000_000..2_000_000 {
    _ = phone.add([entry(0, number, "x".repeat(2000))]) catch :full { break }
  }

  middle = u64(authors / 2)
  phone = Store.open(phone.close())
  layout = layout_of(phone.disk())
  page = layout.pages_with(middle, 2)[0]
  phone.disk().flip_bit(page, 200)
  phone = Store.open(phone.close())

  lost = phone.repair()
  expect lost.has(middle) and phone.choices.is_empty()
  expect phone.summary == summary_of(layout.readable([Flip { page, bit: 200 }]))

  phone.disk().max_pages = none
  phone = after_power_cut(phone)
  expect phone.write(middle, "new") == 3
}

test "a full phone whose every page of tips has worn gets working again" {
  set_time_limit(120s)
  (authors, pages) = each<(u64, Size)>((100, 60), (300, 150))
  var phone = Store.open(SimulatedDisk.new())
  phone.disk().max_pages = pages
  for number in 1..1000 {
    batch = List.filled_by(Size(authors), i => tips(u64(i + 1), number, number)[0])
    _ = phone.add(batch) catch :full { break }
  }

  phone = Store.open(phone.close())
  layout = layout_of(phone.disk())
  flips = layout.run_pages().map(page => Flip { page, bit: 200 })
  for flip in flips { phone.disk().flip_bit(flip.page, flip.bit) }
  phone = Store.open(phone.close())

  var readable = layout.readable(flips)
  loop {
    {
      _ = phone.repair()
      expect phone.write(999, "mine") == 1
    } catch :full {
      phone = Store.open(phone.close())
      author = phone.summary.authors()[0]
      phone.choose(author, :refused)
      readable = readable.without(author)
      regroup_while_it_can(edit phone)
      continue
    }

    break
  }

  readable.add([entry(999, 1, "mine")])
  expect after_power_cut(phone).summary == summary_of(readable)
}
