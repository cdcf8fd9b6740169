data Sample { key: Key, body: List<u8> }

fn encoded(samples: [Sample]) -> List<u8> {
  var bytes = List<u8>()
  encode(samples.map(sample => Record { key: sample.key, body: sample.body }), edit bytes)
  bytes
}

fn decoded(bytes: [u8]) -> List<Sample> {
  decode(bytes).map(slot => Sample { key: slot.key, body: bytes[slot.start..slot.end] })
}

fn sample(author: u64, number: Number, body: Str) -> Sample {
  Sample { key: Key { author, number }, body: body.bytes }
}

test "the format, worked by hand" {
  samples = [sample(7, 3, "a"), sample(7, 3, "b"), sample(7, 5, "")]
  expect encoded(samples) == [0, 7, 0, 0, 0, 0, 0, 0, 0, 3, 1, 'a', 1, 1, 'b', 3, 0]
}

test "two encodings read back when joined" (first: List<Sample>, second: List<Sample>) {
  expect decoded(encoded(first) + encoded(second)) == first + second
}

test "the longest step reads back" {
  samples = [sample(1, 1, "a"), sample(1, Int.max_value(), "b")]
  expect decoded(encoded(samples)) == samples
}

test "encoded_size predicts the encoding's size" (samples: List<Sample>) {
  var total = 0, previous: Key? = none
  for each in samples {
    total += encoded_size(Record { key: each.key, body: each.body }, previous)
    previous = each.key
  }

  expect total == encoded(samples).size
}

test "impossible records are refused" {
  whole = encoded([sample(1, Int.max_value(), "tip")])
  for size in 1..whole.size { expect decode(whole[..size]) fails Malformed {} }
  expect decode([2, 0]) fails Malformed {}  // There's no author to continue.
  expect decode([0, 7, 0, 0, 0, 0, 0, 0, 0, 0, 0]) fails Malformed {}  // The number is 0.
  expect decode(concat([whole, [2, 0]])) fails Malformed {}  // The number overflows.
}
