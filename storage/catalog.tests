import ./records { Record }

test "a catalog reads back" (
  keys: List<Key>,
  journal_bytes_counted: Size,
  chain: Chain,
  done: Size,
  blocks: List<Block>,
) {
  var holdings = Summary.new()
  for key in keys { holdings.count([Record { key, body: "" }]) }

  expect decode(encode(holdings, journal_bytes_counted, chain, done, blocks)) == Catalog {
    summary: holdings,
    journal_bytes_counted,
    backlog_link: Link { ..chain.link(), checksum: chain.checksum },
    backlog_done: done,
    blocks,
  }
}

test "a catalog that's cut short or too long is refused" {
  key = Key { author: u64.max_value(), number: Int.max_value() }
  block = Block { first: key, last: key, size: 5000, chain: Chain { pages: [4, 300], checksum: 9 } }
  bytes = encode(Summary.new(), 0, Chain {}, 0, [block])
  expect decode(bytes).blocks == [block]
  for size in 1..bytes.size { expect decode(bytes[..size]) fails cursor.Error { .. } }
  expect decode(concat([bytes, [0]])) fails Malformed {}
}

test "choices and retired numbers read back, whichever authors have both" (
  choices: List<(u8, Choice)>,
  numbers: List<(u8, Number)>,
) {
  var chosen = Choices.new(), dropped = Dropped {}
  for (author, choice) in choices { chosen.set(author % 8, choice) }
  for (author, number) in numbers { dropped.retired.add(author % 8, number) }
  found = decode(encode(Summary.new(), 0, Chain {}, 0, [], chosen, dropped))
  expect found.choices == chosen and found.dropped == dropped
}
