// Whose tips a phone carries. It saves these choices on its disk and advertises them, but never
// adopts a neighbor's.

pub module

import cursor
import leb128
import ./storage/records { Malformed }

pub table Choice | tag: u8 {
  ordinary       | 0
  followed       | 'F'
  refused        | 'R'
}

internal fn Choice.decode(edit input: cursor.Cursor) -> Choice fails Malformed | cursor.Error {
  tag = input.u8()
  Choice.all.first_where(each => each.tag == tag) else fail Malformed {}
}

pub type Choices {
  // Ordinary authors are left out, so that undoing a choice leaves no trace of it.
  chosen: Map<u64, Choice> = Map(),
  pub readonly is_followed_only: Bool = false,
}

pub Choices is Equal

const switch_off = 'A'
const switch_on = 'O'

internal fn Choices.new() -> Choices { Choices {} }

// Whether every author is ordinary and the switch is off, as they are at first.
pub fn Choices.is_empty(self) -> Bool { @chosen.is_empty() and not @is_followed_only }

pub fn Choices.of(self, author: u64) -> Choice { @chosen.get(author) else :ordinary }

// Whether the phone takes an author's tips from a neighbor.
pub fn Choices.wants(self, author: u64) -> Bool {
  claim result == (@of(author) == :followed or (@of(author) == :ordinary and not @is_followed_only))

  match @of(author) {
    :followed => true
    :ordinary => not @is_followed_only
    :refused => false
  }
}

// Returns the followed authors, in increasing order.
pub fn Choices.followed(self) -> List<u64> { @authors_with(:followed) }

// Returns the refused authors, in increasing order.
pub fn Choices.refused(self) -> List<u64> { @authors_with(:refused) }

fn Choices.authors_with(self, choice: Choice) -> List<u64> {
  @chosen.keys().filter(author => @of(author) == choice).sorted()
}

internal fn Choices.set(edit self, author: u64, choice: Choice) {
  if choice == :ordinary { @chosen.swap_remove(author) } else { @chosen[author] = choice }
}

internal fn Choices.set_followed_only(edit self, is_on: Bool) { @is_followed_only = is_on }

// Writes a byte for the switch, a varint count of authors, and then for each, its id (8 bytes) and
// its choice's tag.
internal fn Choices.encode(self, edit out: List<u8>) {
  out.push(if @is_followed_only { switch_on } else { switch_off })
  leb128.put(edit out, u64(@chosen.size))
  for author in @chosen.keys().sorted() {
    out.put_le64(author)
    out.push(@of(author).tag)
  }
}

internal fn Choices.decode(edit input: cursor.Cursor) -> Choices fails Malformed | cursor.Error {
  switch = input.u8()
  if switch != switch_on and switch != switch_off { fail Malformed {} }

  var chosen = Map<u64, Choice>()
  for _ in 0..input.varint_size() {
    author = input.le64()
    choice = Choice.decode(edit input)
    if choice == :ordinary or chosen.has(author) { fail Malformed {} }
    chosen[author] = choice
  }

  Choices { chosen, is_followed_only: switch == switch_on }
}
