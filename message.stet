// What phones send each other. A message is a byte for its kind, a payload, and an 8-byte checksum
// of both, so one that's cut short or garbled on the way is refused whole.

must not panic

import cursor
import xxh { xxh64 }
import ./choices { Choices }
import ./storage/records { Malformed }
import ./summary { Summary }

pub table Kind  | tag: u8 {
  advertisement | 'A'  // The payload is a summary, and then the choices unless there are none.
  parcel        | 'P'  // The payload is records.
}

pub const checksum_size = 8

// Returns the start of a message. Add the payload to it, and then seal it.
pub fn start(kind: Kind) -> List<u8> { [kind.tag] }

pub fn seal(take unsealed: List<u8>) -> List<u8> {
  unsealed.put_le64(xxh64(unsealed))
  unsealed
}

pub fn payload(sealed: [u8], kind: Kind) -> [u8] fails Malformed {
  end = sealed.size - checksum_size
  if end < 1 or sealed[0] != kind.tag { fail Malformed {} }
  if sealed.load_le64(end) != xxh64(sealed[..end]) { fail Malformed {} }
  sealed[1..end]
}

// What a phone holds, and what it wants.
pub data Advertisement { holdings: Summary, chosen: Choices }

pub fn advertisement(holdings: Summary, chosen: Choices) -> List<u8> {
  var out = start(:advertisement)
  holdings.encode(edit out)
  if not chosen.is_empty() { chosen.encode(edit out) }
  seal(out)
}

pub fn read_advertisement(sealed: [u8]) -> Advertisement fails Malformed {
  var input = cursor.new(payload(sealed, :advertisement))
  found = Advertisement {
    holdings: Summary.decode(edit input),
    chosen: if input.is_at_end() { Choices.new() } else { Choices.decode(edit input) },
  } catch _ {
    fail Malformed {}
  }

  if not input.is_at_end() { fail Malformed {} }
  found
}
