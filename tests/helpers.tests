// What the other tests share, including a plain model of a store that's written from the spec.

import ../disk { SimulatedDisk }
import ../ranges { Number, Ranges }
import ../summary { Summary }
import ../tiplog { Entry, JournalPages, Store, Tip }

pub type Phone = Store<SimulatedDisk>

// With so short a journal, even a small test does a lot of regrouping.
pub const short_journal = 4

// The limit that Store.open has if it isn't given one.
pub const default_journal = 1024

pub fn new_phone(journal: JournalPages = short_journal) -> Phone {
  Store.open(SimulatedDisk.new(), journal)
}

// It has these entries in its journal.
pub fn phone_with(entries: [Entry], journal: JournalPages = short_journal) -> Phone {
  var phone = new_phone(journal)
  phone.add(entries)
  phone
}

// It has these entries in its runs.
pub fn regrouped_phone(entries: [Entry], journal: JournalPages = short_journal) -> Phone {
  var phone = phone_with(entries, journal)
  while phone.regroup() {}
  phone
}

pub fn entry(author: u64, number: Number, body: Str) -> Entry {
  Entry { author, number, body: body.bytes }
}

pub fn sized(author: Size, number: Number, size: Size) -> Entry {
  Entry { author: u64(author), number, body: List.filled(size, u8.wrap(number)) }
}

// A tip of 100 bytes.
pub fn tip(author: u64, number: Number) -> Entry {
  entry(author, number, "{author}/{number}".pad_end(100))
}

// An author's tips from one number to another.
pub fn tips(author: u64, first: Number, last: Number) -> List<Entry> {
  List.filled_by(last - first + 1, i => tip(author, first + i))
}

// It holds tips 1 to 200 by authors 1 to 200, and has made no choices.
pub fn market_phone() -> Phone {
  var phone = Store.open(SimulatedDisk.new())
  for author in u64(1)..=200 { phone.add(tips(author, 1, 200)) }
  phone
}

// Returns what the phone would be if its power failed now. It keeps its journal's limit, unless
// another is given.
pub fn after_power_cut(phone: Phone, seed: Int = 0, journal: JournalPages? = none) -> Phone {
  var disk = phone.disk()
  disk.restart(seed)
  Store.open(disk, journal else phone.max_journal_pages)
}

// Returns the same for a restart of its app, with the power still on.
pub fn reopened(phone: Phone, journal: JournalPages? = none) -> Phone {
  Store.open(phone.disk(), journal else phone.max_journal_pages)
}

// This bit is in a page's 26th byte. That's in the part of a root that's checked, and in any other
// page it's past the link, so flipping it spoils just that one page.
pub const worn_bit = 200

// Wearing a page a second time makes it sound again.
pub fn wear_page(edit phone: Phone, page: Size) { phone.disk().flip_bit(page, worn_bit) }

pub fn wear_pages(edit phone: Phone, pages: [Size]) {
  for page in pages { wear_page(edit phone, page) }
}

// Leaves the disk with no room beyond the file, as if another app had taken it.
pub fn fill_disk(edit phone: Phone) { phone.disk().max_pages = phone.disk().page_count() }

// Returns the parcels that one phone would send another.
pub fn parcels(edit sender: Phone, receiver: Phone, max_bytes: Size = 4000) -> List<List<u8>> {
  var plan = sender.plan_handover(receiver.advertisement()), all = List<List<u8>>()
  while sender.next_parcel(edit plan, max_bytes) is some(parcel) { all.push(parcel) }
  all
}

// Returns how many entries were sent, whether or not they were new.
pub fn hand_over(edit sender: Phone, edit receiver: Phone) -> Int {
  parcels(edit sender, receiver).sum(parcel => {
    receipt = receiver.receive(parcel)
    receipt.added + receipt.repeated
  })
}

// Swaps tips in both directions three times, as README.md says to.
pub fn meet(edit one: Phone, edit other: Phone) {
  for _ in 0..3 {
    _ = hand_over(edit one, edit other)
    _ = hand_over(edit other, edit one)
  }
}

// Returns the one parcel in which a neighbor would send a batch to a blank phone.
pub fn parcel_of(batch: [Entry]) -> List<u8> {
  var sender = phone_with(batch)
  parcels(edit sender, new_phone(), max_bytes: 1 << 30)[0]
}

// The three calls that save tips.
pub table Saving {
  write
  add
  receive
}

// Saves a batch, or for `write`, just its first body.
pub fn save_by(call: Saving, edit phone: Phone, batch: [Entry]) {
  match call {
    :write => phone.write(batch[0].author, batch[0].body)
    :add => phone.add(batch)
    :receive => phone.receive(parcel_of(batch))
  }
}

// Shows a history as in "1:a 2:b|c".
pub fn shown(tips: [Tip]) -> Text {
  lines = tips.map(line => match line.content {
    :single(body) => "{line.number}:{body.utf8_lossy()}"
    :forked(bodies) => "{line.number}:{bodies.map(body => body.utf8_lossy()).join("|")}"
  })

  lines.join(" ")
}

pub data Model { entries: List<Entry> = [] }

pub fn Model.add(edit self, entries: [Entry]) {
  for each in entries { @entries.push_unique(each) }
}

pub fn Model.without(self, author: u64) -> Model {
  Model { entries: @entries.filter(each => each.author != author) }
}

pub fn Model.bodies(self, author: u64, number: Int) -> List<List<u8>> {
  @entries
    .filter(each => each.author == author and each.number == number)
    .map(each => copy each.body)
    .sorted()
}

fn Model.numbers(self, author: u64, min_versions: Size) -> List<Int> {
  all = @entries.filter(each => each.author == author).map(each => Int(each.number))
  Set.of(all).keys().filter(number => all.count(each => each == number) >= min_versions).sorted()
}

pub fn Model.history(self, author: u64) -> List<Tip> {
  var tips = List<Tip>()
  loop {
    number = tips.size + 1
    bodies = @bodies(author, number)
    if bodies.is_empty() { return tips }
    tips.push(Tip {
      number,
      content: if bodies.size == 1 { :single(bodies[0]) } else { :forked(bodies) },
    })
  }
}

// There are few authors, numbers and bodies, so that generated entries often collide. Their sizes
// go from nothing to over two pages.
const author_count = 3
const number_count = 8

type SmallAuthor = u8 where it < author_count
type SmallNumber = Int where 1 <= it <= number_count

pub table Body | size: Size {
  empty        | 0
  short        | 40
  long         | 1500
  longer       | 2500
  huge         | 9000
}

pub data Sample { author: SmallAuthor, number: SmallNumber, body: Body }

pub fn entries_of(samples: [Sample]) -> List<Entry> {
  samples.map(sample => Entry {
    author: sample.author,
    number: sample.number,
    body: List.filled(sample.body.size, sample.author * 16 + u8(sample.number)),
  })
}

// Every author and number that a Sample can have, out of order, and then again with some other
// bodies, which makes forks.
pub fn market_day() -> List<List<Entry>> {
  samples = List.filled_by(36, i => Sample {
    author: u8(i % 3),
    number: i * 5 % 8 + 1,
    body: Body.all[i % 5],
  })

  samples.chunks(3).map(batch => entries_of(batch))
}

pub fn summary_of(model: Model) -> Summary { phone_with(model.entries).summary }

// Whether a phone shows, advertises and can produce just what the model has.
pub fn agrees(edit phone: Phone, model: Model) -> Bool {
  authors = Set.of(model.entries.map(each => each.author)).keys().sorted()
  if phone.summary.authors() != authors { return false }
  for author in authors {
    if phone.history(author) != model.history(author) { return false }
    holding = phone.summary.of(author)
    if numbers_in(holding.held) != model.numbers(author, min_versions: 1) { return false }
    if numbers_in(holding.forked) != model.numbers(author, min_versions: 2) { return false }
  }

  // A history hides what's beyond a gap, so see what the phone would give a neighbor who has
  // nothing.
  var neighbor = new_phone()
  hand_over(edit phone, edit neighbor) == model.entries.size
    and neighbor.add(model.entries).added == 0
}

fn numbers_in(ranges: Ranges) -> List<Int> {
  ranges.spans.flat_map(span => List.filled_by(span.last - span.first + 1, i => span.first + i))
}
