// What phones send each other. A message is a byte for its kind, a payload, and an 8-byte checksum
// of both, so one that's cut short or garbled on the way is refused whole.

must not panic

import cursor
import xxh { xxh64 }
import ./storage/records { Malformed }
import ./summary { Summary }

pub table Kind  | tag: u8 {
  advertisement | 'A'  // The payload is a summary.
  parcel        | 'P'  // The payload is records.
}

pub const checksum_size = 8

// Returns the start of a message. Add the payload to it, and then seal it.
pub fn start(kind: Kind) -> List<u8> { [kind.tag] }

pub fn seal(take unsealed: List<u8>) -> List<u8> {
  unsealed.put_le64(xxh64(unsealed))
  unsealed
}

pub fn payload(sealed: [u8], kind: Kind) -> [u8] fails Malformed {
  end = sealed.size - checksum_size
  if end < 1 or sealed[0] != kind.tag { fail Malformed {} }
  if sealed.load_le64(end) != xxh64(sealed[..end]) { fail Malformed {} }
  sealed[1..end]
}

pub fn read_advertisement(sealed: [u8]) -> Summary fails Malformed {
  var input = cursor.new(payload(sealed, :advertisement))
  found = Summary.decode(edit input) catch _ { fail Malformed {} }
  if not input.is_at_end() { fail Malformed {} }
  found
}
