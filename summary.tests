import ./ranges { Number }
import ./storage/records { Key }

type Tips = List<(u64, Number, Text)>

fn summary_of(tips: Tips) -> Summary {
  var summary = Summary.new()
  summary.count(tips.map(tip => Record { key: Key { author: tip.0, number: tip.1 }, body: tip.2 }))
  summary
}

fn encoded(summary: Summary) -> List<u8> {
  var bytes = List<u8>()
  summary.encode(edit bytes)
  bytes
}

fn decoded(bytes: [u8]) -> Summary {
  var input = cursor.new(bytes)
  Summary.decode(edit input)
}

test "a second entry with the same number is flagged" {
  summary = summary_of([(1, 1, "a"), (1, 2, "b"), (1, 2, "c"), (2, 2, "d")])
  expect summary.of(1).forked.has(2) and not summary.of(1).forked.has(1)
  expect summary.of(2).held.has(2) and not summary.of(2).forked.has(2)
  expect summary.of(3) == Holding {} and summary.authors() == [1, 2]
}

test "the digest depends on the entries, and not on their order" {
  digest = summary_of([(1, 1, "a"), (1, 2, "b")]).of(1).digest
  expect summary_of([(1, 2, "b"), (1, 1, "a")]).of(1).digest == digest
  expect summary_of([(1, 1, "b"), (1, 2, "a")]).of(1).digest != digest
}

// With so few authors and numbers, generated tips often fork.
type Few = Int where 1 <= it <= 5

test "a summary doesn't depend on how its tips were batched" (batches: List<List<(Few, Few)>>) {
  var together = Summary.new(), singly = Summary.new()
  for keys in batches {
    batch = keys.map(((author, number)) => Record {
      key: Key { author: u64(author), number },
      body: "tip",
    })

    together.count(batch)
    for record in batch { singly.count([record]) }
    expect together == singly
  }
}

test "a summary reads back" (tips: Tips) {
  expect decoded(encoded(summary_of(tips))) == summary_of(tips)
}

test "the highest number reads back, and a higher one is refused" {
  summary = summary_of([(1, Int.max_value(), "")])
  var bytes = encoded(summary)
  expect decoded(bytes) == summary
  bytes[10] += 1
  expect decoded(bytes) fails Malformed {}
}

test "an unbroken log of any length takes a few bytes" {
  expect encoded(summary_of(List.filled_by(5000, i => (u64(1), Number(i + 1), "")))).size == 22
}

test "a huge count is refused without allocating for it" {
  expect decoded([0xff, 0xff, 0xff, 0xff, 0xff, 0x7f]) fails cursor.Error { .. }
}
