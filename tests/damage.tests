import tiplog { Malformed, Store }
import xxh { xxh64 }
import ../disk { page_size }
import ./helpers { Phone, entry, new_phone }

// The file has runs, a backlog that's partly done, a journal and some free pages.
fn busy_phone() -> Phone {
  var phone = new_phone()
  phone.add(List.filled_by(60, i => entry(u64(i % 2), i / 2 + 1, "{i}".pad_end(900))))
  phone.add([entry(0, 3, "rival"), entry(1, 31, "news")])
  expect phone.regroup()
  phone.add([entry(0, 31, "news"), entry(0, 40, "early")])
  phone
}

test "a worn page is reported or does no harm, and never changes what's shown" {
  var phone = busy_phone(), reported = 0
  expected = [phone.history(0), phone.history(1)]
  for page in 0..phone.disk().page_count() {
    var worn = copy phone.disk()
    worn.flip_bit(page, 200)
    {
      var reopened = Store.open(worn)
      found = [reopened.history(0), reopened.history(1)]
      expect found == expected and reopened.summary == phone.summary
    } catch :damaged(at) {
      expect at == page
      reported += 1
    }
  }

  expect reported >= 15
}

// Anyone can work out a checksum, so it doesn't stop a neighbor from sending nonsense.
fn sealed(tag: u8, payload: [u8]) -> List<u8> {
  var bytes = concat([[tag], payload])
  bytes.put_le64(xxh64(bytes))
  bytes
}

test "an advertisement that's nonsense is refused, even with the right checksum" {
  author: List<u8> = [1, 0, 0, 0, 0, 0, 0, 0]
  digest = List.filled(8, u8(0))
  holding = concat([author, [1, 0, 0], [0], digest])
  endless = concat([author, [1, 0], List.filled(9, u8(0xff)), [1], [0], digest])

  phone = new_phone()
  expect phone.plan_handover(sealed('A', concat([[1], holding]))) succeeds
  expect phone.plan_handover(sealed('A', concat([[2], holding]))) fails Malformed {}
  expect phone.plan_handover(sealed('A', concat([[2], holding, holding]))) fails Malformed {}
  expect phone.plan_handover(sealed('A', concat([[1], holding, [0]]))) fails Malformed {}
  expect phone.plan_handover(sealed('A', concat([[1], endless]))) fails Malformed {}
}

test "a parcel is added whole or not at all" (tail: List<u8>) {
  var phone = new_phone()
  parcel = sealed('P', concat([[0, 1, 0, 0, 0, 0, 0, 0, 0, 1, 1, 'a'], tail]))
  is_accepted = (phone.receive(parcel).added > 0) catch Malformed {} { false }
  expect phone.summary.of(1).held.has(1) == is_accepted
}

// Phones keep their files and meet older versions, so a change of format has to be deliberate.
test "the file and the messages keep their format" {
  var phone = busy_phone(), file = List<u8>(), contents = List.filled(page_size, u8(0))
  for page in 0..phone.disk().page_count() {
    phone.disk().read(page, edit contents)
    file.extend(contents)
  }

  var plan = phone.plan_handover(new_phone().advertisement())
  parcel = phone.next_parcel(edit plan) else panic("there's plenty to send")
  expect xxh64(file) == 3904663037122477733
  expect xxh64(phone.advertisement()) == 11383551281330025179
  expect xxh64(parcel) == 4851816519439067203
}
