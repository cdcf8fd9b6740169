// The encoding of entries, which the journal, the runs and parcels all share.
//
// Each record is a varint step, a varint size and the body. A step of 0 is followed by an author (8
// bytes) and a varint number. Any other step means the previous record's author, and its number
// plus the step less 1. An encoding always starts with a step of 0, so two can be joined.

must not panic

import cursor
import leb128
import ../ranges { Number }

pub data Key { author: u64, number: Number }

pub Key is Ordered

// An entry whose body is borrowed.
pub data Record { key: Key, body: [u8] }

// Where a record's body lies in the encoded bytes.
pub data Slot { key: Key, start: Size, end: Size } where start <= end

pub data Malformed {}

Malformed is Shown {
  fn text(self) -> Text { "the bytes are incomplete or damaged" }
}

pub fn encode(records: [Record], edit out: List<u8>) {
  var previous: Key? = none
  for record in records {
    put(edit out, record, previous)
    previous = record.key
  }
}

// Encodes one record, which follows the given key.
pub fn put(edit out: List<u8>, record: Record, previous: Key?) {
  claim out.size >= record.body.size

  step = step_between(previous, record.key)
  leb128.put(edit out, step)
  if step == 0 {
    out.put_le64(record.key.author)
    leb128.put(edit out, u64(record.key.number))
  }

  leb128.put(edit out, u64(record.body.size))
  out.extend(record.body)
}

// Returns how many bytes put would write.
pub fn encoded_size(record: Record, previous: Key?) -> Int {
  step = step_between(previous, record.key)
  key_size = if step == 0 { 9 + varint_size(u64(record.key.number)) } else { varint_size(step) }
  key_size + varint_size(u64(record.body.size)) + record.body.size
}

pub fn decode(bytes: [u8]) -> List<Slot> fails Malformed {
  claim if succeeds {
    every slot in result { slot.end <= bytes.size }
  }

  var slots = List<Slot>(), input = cursor.new(bytes)
  {
    while not input.is_at_end() {
      key = read_key(edit input, slots.last()?.key)
      body = input.length_prefixed()
      end = bytes.size - input.remaining()
      slots.push(Slot { key, start: end - body.size, end })
    }
  } catch _ {
    fail Malformed {}
  }

  slots
}

// Returns the records that can be trusted, given which stretches of the bytes can. Each record's
// size says where the next one starts, so none can be found after one whose size is in doubt.
pub fn salvage(bytes: [u8], is_sound: fn(Size, Size) -> Bool) -> List<Record> {
  var found = List<Record>(), input = cursor.new(bytes), previous: Key? = none
  while not input.is_at_end() {
    start = bytes.size - input.remaining()
    key = read_key(edit input, previous) catch _ { break }
    body = input.length_prefixed() catch _ { break }
    end = bytes.size - input.remaining()
    if not is_sound(start, end - body.size) { break }
    if is_sound(start, end) { found.push(Record { key, body }) }
    previous = key
  }

  found
}

fn read_key(edit input: cursor.Cursor, previous: Key?) -> Key {
  step = input.varint()
  if step == 0 {
    author = input.le64()
    return Key { author, number: Number.of(input.varint()) else fail Malformed {} }
  }

  last = previous else fail Malformed {}
  number = Number.of(i128(last.number) + i128(step) - 1) else fail Malformed {}
  Key { author: last.author, number }
}

fn step_between(previous: Key?, key: Key) -> u64 {
  last = previous else return 0
  if last.author != key.author or last.number > key.number { return 0 }
  u64(key.number - last.number) + 1
}

pub fn varint_size(number: u64) -> Int { max(1, (number.bit_width() + 6) / 7) }

// Encoded records, with an index that's in order of key.
pub type Sorted { pub readonly bytes: List<u8> = [], pub readonly slots: List<Slot> = [] }
  claim every slot in @slots { slot.end <= @bytes.size }

pub fn Sorted.new() -> Sorted { Sorted {} }

pub fn Sorted.decode(take bytes: List<u8>) -> Sorted fails Malformed {
  var slots = decode(bytes)
  slots.sort_with((a, b) => a.key < b.key)
  Sorted { bytes, slots }
}

// Adds records that are in order, and come after all the others.
pub fn Sorted.extend(edit self, more: [Record]) {
  for record in more {
    put(edit @bytes, record, @slots.last()?.key)
    @slots.push(Slot { key: record.key, start: @bytes.size - record.body.size, end: @bytes.size })
  }
}

// Takes records out of the index. Their bytes stay where they are.
pub fn Sorted.retain(edit self, keeps: fn(Slot) -> Bool) { @slots.retain(slot => keeps(slot)) }

pub fn Sorted.record(self, at: Size) -> Record {
  require at < @slots.size

  slot = @slots[at]
  Record { key: slot.key, body: @bytes[slot.start..slot.end] }
}

// Returns the records in order, leaving out the first `skipped` of them.
pub fn Sorted.records(self, skipped: Size = 0) -> List<Record> {
  var rest = List<Record>()
  for at in skipped..@slots.size { rest.push(@record(at)) }
  rest
}

// Adds the body of each record that has this key, leaving out the first `skipped` records.
pub fn Sorted.find(self, key: Key, edit bodies: List<List<u8>>, skipped: Size = 0) {
  for at in max(skipped, @slots.partition_point(slot => slot.key < key))..@slots.size {
    if @slots[at].key != key { break }
    bodies.push(@record(at).body)
  }
}
