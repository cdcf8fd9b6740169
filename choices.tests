fn choices_of(made: [(u64, Choice)], is_followed_only: Bool = false) -> Choices {
  var choices = Choices { is_followed_only }
  for (author, choice) in made { choices.set(author, choice) }
  choices
}

fn encoded(choices: Choices) -> List<u8> {
  var bytes = List<u8>()
  choices.encode(edit bytes)
  bytes
}

fn decoded(bytes: [u8]) -> Choices {
  var input = cursor.new(bytes)
  Choices.decode(edit input)
}

test "choices read back" (made: List<(u64, Choice)>, is_followed_only: Bool) {
  choices = choices_of(made, is_followed_only)
  expect decoded(encoded(choices)) == choices
}

test "the bytes depend on the choices, and not on how they were reached" {
  winding = choices_of([(9, :followed), (5, :followed), (1 << 63, :followed), (9, :ordinary)])
  expect encoded(winding) == encoded(choices_of([(5, :followed), (1 << 63, :followed)]))
  expect winding.followed() == [5, 1 << 63]
  expect choices_of([(9, :followed), (9, :ordinary)]).is_empty()
}

test "an unknown switch or tag, or an author who's listed twice, is refused" {
  author: List<u8> = [7, 0, 0, 0, 0, 0, 0, 0]
  expect decoded(concat([['O', 1], author, "F"])) == choices_of([(7, :followed)], true)
  expect decoded(concat([['?', 1], author, "F"])) fails Malformed {}
  expect decoded(concat([['A', 1], author, "?"])) fails Malformed {}
  expect decoded(concat([['A', 1], author, [0]])) fails Malformed {}
  expect decoded(concat([['A', 2], author, "F", author, "F"])) fails Malformed {}
}
