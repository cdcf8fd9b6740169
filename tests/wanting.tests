// A neighbor sends what a phone wants, its followed authors first, and the phone saves no other.

import tiplog { Receipt, Refused }
import ./helpers { Phone, entry, hand_over, new_phone, parcel_of, parcels, phone_with, tips }

// Returns the author of each number that one phone would send another, in order.
fn authors_sent(edit sender: Phone, receiver: Phone) -> List<u64> {
  parcels(edit sender, receiver, max_bytes: 0).flat_map(parcel => {
    var blank = new_phone()
    blank.receive(parcel)
    blank.summary.authors()
  })
}

test "followed authors come first, and whole logs last with the followed first among them" {
  var ours = phone_with(List.filled_by(8, i => entry(u64(i + 1), 1, "ours")))
  var theirs = phone_with([1, 2, 5, 6].map(author => entry(u64(author), 1, "theirs")))
  for author in [8, 6, 4, 2, 99] { theirs.choose(u64(author), :followed) }
  expect authors_sent(edit ours, theirs) == [4, 8, 3, 7, 2, 6, 1, 5]

  // The sender's own choices make no difference.
  ours.choose(7, :followed)
  ours.set_followed_only(true)
  theirs.set_followed_only(true)
  expect authors_sent(edit ours, theirs) == [4, 8, 2, 6]
}

test "an unwanted author's forks aren't sent, whether or not they're known" {
  var ours = phone_with([entry(1, 1, "a"), entry(1, 1, "b"), entry(2, 1, "b")])
  var theirs = phone_with([entry(1, 1, "a"), entry(2, 1, "a")])
  expect authors_sent(edit ours, theirs) == [1, 2]
  theirs.set_followed_only(true)
  expect authors_sent(edit ours, theirs) == []
}

test "the switch keeps out a neighbor's ordinary authors, but not the app's or those already held" {
  var phone = phone_with(tips(1, 1, 5)), neighbor = phone_with(tips(1, 1, 10) + tips(2, 1, 4))
  phone.choose(2, :followed)
  phone.set_followed_only(true)
  expect authors_sent(edit neighbor, phone) == [2, 2, 2, 2]
  expect hand_over(edit neighbor, edit phone) == 4

  var blank = new_phone()
  expect phone.add(tips(3, 1, 1)) == Receipt { added: 1 }
  expect hand_over(edit phone, edit blank) == 10 and blank.choices.is_empty()

  phone.set_followed_only(false)
  expect hand_over(edit neighbor, edit phone) == 5 and phone.history(1) == neighbor.history(1)
}

fn mixed_parcel() -> List<u8> { parcel_of(tips(1, 1, 3) + tips(2, 1, 2) + tips(3, 1, 1)) }

test "a parcel that's older than the switch has its ordinary authors declined, even if they're held" {
  var phone = phone_with(tips(1, 1, 1)[..each(0, 1)])
  held = phone.history(1)
  phone.choose(2, :followed)
  phone.set_followed_only(true)
  expect phone.receive(mixed_parcel()) == Receipt { added: 2, declined: 4 }
  expect phone.history(1) == held and phone.history(2).size == 2 and phone.history(3) == []
}

test "a refused author's entries are declined from a parcel, and fail the app's own batch" {
  var phone = new_phone()
  phone.choose(1, :refused)
  expect phone.receive(mixed_parcel()) == Receipt { added: 3, declined: 3 }
  writes = phone.disk().page_writes
  expect phone.receive(mixed_parcel()) == Receipt { repeated: 3, declined: 3 }
  expect phone.add(tips(1, 4, 4) + tips(2, 3, 3)) fails Refused { author: 1 }
  expect phone.disk().page_writes == writes and phone.summary.authors() == [2, 3]
  expect phone.add(tips(2, 3, 3)) == Receipt { added: 1 }

  phone.choose(9, :refused)
  expect phone.add(tips(9, 1, 1) + tips(0, 1, 1) + tips(1, 1, 1)) fails Refused { author: 1 }
}
