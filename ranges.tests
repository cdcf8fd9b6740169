// With so few numbers, generated spans often touch and overlap.
type Small = Int where 1 <= it <= 16

fn ranges_of(numbers: [Number]) -> Ranges {
  var ranges = Ranges.new()
  for number in numbers { ranges.add(number) }
  ranges
}

fn Ranges.pairs(self) -> List<(Int, Int)> { @spans.map(span => (Int(span.first), Int(span.last))) }

test "numbers that arrive out of order join up" {
  var ranges = ranges_of([5, 2, 9, 1, 4])
  expect ranges.pairs() == [(1, 2), (4, 5), (9, 9)]
  expect ranges.gaps().pairs() == [(3, 3), (6, 8)]
  expect ranges.unbroken_through() == 2 and ranges.highest() == 9

  expect ranges.add(3) and not ranges.add(3)
  expect ranges.pairs() == [(1, 5), (9, 9)]
}

test "a set without number 1 starts with a gap" {
  expect ranges_of([2, 3]).unbroken_through() == 0
  expect ranges_of([2, 3]).gaps().pairs() == [(1, 1)]
  expect Ranges.new().gaps().pairs() == [] and Ranges.new().highest() == 0
}

test "the highest number of all works like any other" {
  top = Int.max_value()
  ranges = ranges_of([top, 1, top - 1])
  expect ranges.pairs() == [(1, 1), (top - 1, top)]
  expect ranges.gaps().pairs() == [(2, top - 2)]
  expect ranges.without(ranges_of([top])).pairs() == [(1, 1), (top - 1, top - 1)]

  var more = ranges_of([top, top - 2])
  more.add_all(ranges)
  expect more.pairs() == [(1, 1), (top - 2, top)]
}

test "ranges agree with plain lists of numbers" (ours: List<Small>, theirs: List<Small>) {
  var left = Ranges.new(), right = Ranges.new(), expected = Ranges.new()
  for at, number in ours { expect left.add(number) == not ours[..at].has(number) }
  for number in theirs { right.add(number) }
  for number in ours {
    if not theirs.has(number) { expected.add(number) }
  }

  for number in 0..18 { expect left.has(number) == ours.any(each => each == number) }
  for at in 1..left.spans.size { expect left.spans[at - 1].last + 1 < left.spans[at].first }
  expect left.without(right) == expected

  left.add_all(right)
  expect left == ranges_of((ours + theirs).map(number => Number(number)))
}
