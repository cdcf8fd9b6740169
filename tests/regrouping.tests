import random
import tiplog { Entry }
import ../disk { page_size }
import ./helpers {
  Phone, after_power_cut, default_journal, entry, new_phone, regrouped_phone, shown,
}

const authors = 20
const tips_each = 200
const tip_size = 100
const pages_each = (tips_each * tip_size).ceil_div(page_size)

// Pages keep some room after a split, and a run shares its first and last with other authors. In
// the order that they arrived, one author's tips would be spread over about 100 pages.
const max_reads = pages_each * 4 / 3 + 2

fn scattered_entries() -> List<Entry> {
  var entries = List.filled_by(authors * tips_each, i => {
    entry(u64(i % authors), i / authors + 1, "{i}".pad_end(tip_size))
  })

  var rng = random.new(1)
  rng.shuffle(edit entries)
  entries
}

fn scattered_phone() -> Phone {
  var phone = new_phone(default_journal)
  for batch in scattered_entries().chunks(30) { phone.add(batch) }
  phone
}

test "a history takes few page reads, however scattered its arrival" {
  var phone = scattered_phone()
  if each(false, true) {
    while phone.regroup() {}
  }

  phone = after_power_cut(phone)
  for author in reverse 0..authors {
    before = phone.disk().page_reads
    tips = phone.history(u64(author))
    expect phone.disk().page_reads - before <= max_reads
    expect tips.size == tips_each
    for at, tip in tips {
      expect tip.content == :single("{at * authors + author}".pad_end(tip_size).into_bytes())
    }
  }
}

test "the file stays near the size of its entries, and opening reads little of it" {
  var phone = scattered_phone()
  expect phone.disk().page_count() <= authors * pages_each + 60

  while phone.regroup() {}
  before = phone.disk().page_reads
  expect after_power_cut(phone).disk().page_reads - before <= 6
}

test "regrouping is gradual, so no add rewrites much of the file" {
  var phone = new_phone(default_journal)
  for batch in scattered_entries().chunks(30) {
    before = phone.disk().page_writes
    phone.add(batch)
    expect phone.disk().page_writes - before <= 30
  }
}

test "once regrouping has finished, asking for more writes nothing" {
  var phone = regrouped_phone([entry(7, 1, "a")])

  writes = phone.disk().page_writes
  expect not phone.regroup() and phone.disk().page_writes == writes
}

test "a phone that restarts after every step still finishes regrouping" {
  var phone = new_phone(), steps = 0
  phone.add(scattered_entries())
  while phone.regroup() {
    phone = after_power_cut(phone)
    steps += 1
    expect steps <= 20
  }

  expect steps >= 5 and phone.history(3).size == tips_each
}

test "a fork's versions are found in the runs, the backlog and the journal at once" {
  var phone = new_phone()
  phone.add([entry(99, 1, "b")])
  expect not phone.regroup()
  phone.add(scattered_entries() + [entry(99, 1, "c")])
  expect phone.regroup()
  expect phone.add([entry(99, 1, "a"), entry(99, 1, "b"), entry(99, 1, "c")]).added == 1

  expect shown(phone.history(99)) == "1:a|b|c"
  phone = after_power_cut(phone)
  expect shown(phone.history(99)) == "1:a|b|c"
  while phone.regroup() {}
  expect shown(phone.history(99)) == "1:a|b|c"
}
