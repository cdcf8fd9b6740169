import ./drafting { encode }
import ./records { Record }

test "a catalog reads back" (
  keys: List<Key>,
  journal_bytes_counted: Size,
  backlog_link: Link,
  backlog_done: Size,
  blocks: List<Block>,
) {
  var written = Catalog { journal_bytes_counted, backlog_link, backlog_done, blocks }
  for key in keys { written.summary.count([Record { key, body: "" }]) }
  expect decode(encode(written).bytes) == written
}

test "a catalog that's cut short or too long is refused" {
  key = Key { author: u64.max_value(), number: Int.max_value() }
  block = Block { first: key, last: key, size: 5000, chain: Chain { pages: [4, 300], checksum: 9 } }
  bytes = encode(Catalog { blocks: [block] }).bytes
  expect decode(bytes).blocks == [block]
  for size in 1..bytes.size { expect decode(bytes[..size]) fails cursor.Error { .. } }
  expect decode(concat([bytes, [0]])) fails Malformed {}
}

test "choices and retired numbers read back, whichever authors have both" (
  choices: List<(u8, Choice)>,
  numbers: List<(u8, Number)>,
) {
  var written = Catalog {}
  for (author, choice) in choices { written.choices.set(author % 8, choice) }
  for (author, number) in numbers { written.dropped.retired.add(author % 8, number) }
  expect decode(encode(written).bytes) == written
}
