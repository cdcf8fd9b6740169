import tiplog { Malformed, Store, Tip }
import xxh { xxh64 }
import ../disk { SimulatedDisk, page_size }
import ./faults { after_each_failed_add }
import ./helpers {
  Phone, after_power_cut, entry, market_day, new_phone, reopened, wear_page, worn_bit,
}

const root_pages = 4

// The file has runs, a backlog that's partly done, a journal and some free pages. Its hash is
// tested below, and old_files.tests has an older version's copy of it.
fn sample_phone() -> Phone {
  var phone = new_phone()
  phone.add(List.filled_by(60, i => entry(u64(i % 2), i / 2 + 1, "{i}".pad_end(900))))
  phone.add([entry(0, 3, "rival"), entry(1, 31, "news")])
  expect phone.regroup()
  phone.add([entry(0, 31, "news"), entry(0, 40, "early")])
  phone
}

fn histories(edit phone: Phone) -> List<List<Tip>> {
  phone.summary.authors().map(author => phone.history(author))
}

// Wears each of a file's first pages in turn, and expects reopening to show what the phone does, or
// to name that page. Returns how many it named.
fn wear_each_page(phone: Phone, pages: Size) -> Size {
  var sound = copy phone, reported = 0
  expected = histories(edit sound)
  for page in 0..min(pages, phone.disk().page_count()) {
    var worn = copy phone.disk()
    worn.flip_bit(page, worn_bit)
    {
      var found = Store.open(worn)
      expect found.summary == phone.summary
      shown = histories(edit found)
      expect shown == expected
    } catch :damaged(at) {
      expect at == page and page >= root_pages
      reported += 1
    }
  }

  reported
}

test "a worn page is reported or does no harm, and never changes what's shown" {
  phone = sample_phone()
  expect wear_each_page(phone, phone.disk().page_count()) >= 15
}

fn dead_phones() -> List<Phone> {
  var phone = new_phone(), dead = List<Phone>()
  for batch in market_day() {
    dead.append(after_each_failed_add(phone, :dead_battery, batch))
    phone.add(batch)
  }

  dead
}

test "a page that wears after a power cut never changes what's shown" {
  set_time_limit(120s)
  var reported = 0
  for seed, dead in dead_phones() {
    phone = after_power_cut(dead, seed)
    reported += wear_each_page(phone, phone.disk().page_count())
  }

  expect reported > 1000
}

test "a root that wears never undoes a commit, however little of it a failure had saved" {
  set_time_limit(120s)
  for dead in dead_phones() {
    var recharged = copy dead
    recharged.disk().drain_battery_after(1000)
    _ = wear_each_page(reopened(recharged), root_pages)

    // Among these seeds, each copy of a root is at some time the only one that's saved.
    for seed in 0..16 { _ = wear_each_page(after_power_cut(dead, seed), root_pages) }
  }
}

test "a power cut loses nothing from a file whose root has already worn" {
  set_time_limit(120s)
  var phone = new_phone()
  phone.add([entry(9, 1, "fills the second pair of roots")])
  for batch in market_day() {
    var worn = copy phone
    phone.add(batch)
    for root in 0..root_pages {
      wear_page(edit worn, root)
      for seed, dead in after_each_failed_add(worn, :dead_battery, batch) {
        expect [worn.summary, phone.summary].has(after_power_cut(dead, seed).summary)
      }

      wear_page(edit worn, root)
    }
  }
}

test "a file that has lost its end is reported or does no harm" {
  var phone = sample_phone(), short = SimulatedDisk.new(), contents = List.filled(page_size, u8(0))
  var reported = 0
  expected = histories(edit phone)
  for page in 0..phone.disk().page_count() {
    phone.disk().read(page, edit contents)
    short.write(page, contents)
    if short.page_count() < root_pages { continue }
    {
      var found = Store.open(short)
      shown = histories(edit found)
      expect found.summary == phone.summary and shown == expected
    } catch :damaged(at) {
      expect at > page
      reported += 1
    }
  }

  expect reported >= 15
}

// Anyone can work out a checksum, so it doesn't stop a neighbor from sending nonsense.
fn sealed(tag: u8, payload: [u8]) -> List<u8> {
  var bytes = concat([[tag], payload])
  bytes.put_le64(xxh64(bytes))
  bytes
}

test "an advertisement that's nonsense is refused, even with the right checksum" {
  author: List<u8> = [1, 0, 0, 0, 0, 0, 0, 0]
  digest = List.filled(8, u8(0))
  holding = concat([author, [1, 0, 0], [0], digest])
  endless = concat([author, [1, 0], List.filled(9, u8(0xff)), [1], [0], digest])

  phone = new_phone()
  expect phone.plan_handover(sealed('A', concat([[1], holding]))) succeeds
  expect phone.plan_handover(sealed('A', concat([[2], holding]))) fails Malformed {}
  expect phone.plan_handover(sealed('A', concat([[2], holding, holding]))) fails Malformed {}
  expect phone.plan_handover(sealed('A', concat([[1], holding, [0]]))) fails Malformed {}
  expect phone.plan_handover(sealed('A', concat([[1], endless]))) fails Malformed {}

  followed = concat([[1], holding, ['A', 1], author, "F"])
  expect phone.plan_handover(sealed('A', followed)) succeeds
  expect phone.plan_handover(sealed('A', followed[..followed.size - 1])) fails Malformed {}
  expect phone.plan_handover(sealed('A', concat([followed, [0]]))) fails Malformed {}
}

test "a message of the wrong kind is refused, even if its payload would do" {
  var phone = new_phone()
  expect phone.receive(sealed('P', [])) succeeds
  expect phone.receive(sealed('A', [])) fails Malformed {}
  expect phone.plan_handover(sealed('A', [0])) succeeds
  expect phone.plan_handover(sealed('P', [0])) fails Malformed {}
}

test "a parcel is added whole or not at all" (tail: List<u8>) {
  var phone = new_phone()
  parcel = sealed('P', concat([[0, 1, 0, 0, 0, 0, 0, 0, 0, 1, 1, 'a'], tail]))
  is_accepted = (phone.receive(parcel).added > 0) catch Malformed {} { false }
  expect phone.summary.of(1).held.has(1) == is_accepted
}

// Phones keep their files and meet older versions, so a change of format has to be deliberate.
test "the file and the messages keep their format" {
  var phone = sample_phone(), file = List<u8>(), contents = List.filled(page_size, u8(0))
  for page in 0..phone.disk().page_count() {
    phone.disk().read(page, edit contents)
    file.extend(contents)
  }

  var plan = phone.plan_handover(new_phone().advertisement())
  parcel = phone.next_parcel(edit plan) else panic("there's plenty to send")
  expect xxh64(file) == 13927054203795183780
  expect xxh64(phone.advertisement()) == 11383551281330025179
  expect xxh64(parcel) == 4851816519439067203
}
