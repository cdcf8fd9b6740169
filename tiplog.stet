// A store of many authors' numbered logs, in one file. Entries may arrive in any order, and each
// batch is either wholly saved or not at all, whenever the power fails.

pub module

import ./disk { Disk }
import ./ranges { Number }
import ./storage/journal { Journal }
import ./storage/pager { Pager }
import ./storage/records { Record }
import ./summary { Summary }

pub type Key = records.Key
pub type FileError = pager.FileError

pub data Entry { author: u64, number: Number, body: List<u8> }

// What's held under one number. A fork's versions are sorted, so every phone shows them alike.
pub type Content = single(List<u8>) | forked(List<List<u8>>)

// One line of an author's history.
pub data Tip { number: Number, content: Content }

// What became of a batch of entries.
pub data Receipt {
  added: Size = 0,
  repeated: Size = 0,      // entries that were already held, or that the batch had twice
  forked: List<Key> = [],  // the numbers that gained a conflicting version
}

pub type Store<D: Disk> {
  pager: Pager<D>,
  journal: Journal,

  // This only ever counts entries whose commit has finished.
  pub readonly summary: Summary,
}

// Opens the store on a disk, as of its last commit. A blank disk gets an empty store.
pub fn Store.open(take disk: D) -> Store<D> fails disk.DiskError | pager.FileError {
  var pages = Pager.open(disk), log = Journal.new(), holdings = Summary.new()
  (chain, bytes) = pages.read(pages.root.journal)
  for slot in log.extend(chain, bytes) {
    holdings.count(Record { key: slot.key, body: bytes[slot.start..slot.end] })
  }

  pages.free_all_except(chain.pages)
  Store { pager: pages, journal: log, summary: holdings }
}

// The disk that the store owns, so that a simulation can drain its battery or count its reads.
pub fn Store.disk(self) -> edit D { @pager.disk }

// Gives the disk back. There's nothing left to save.
pub fn Store.close(take self) -> D { take @pager.disk }

// Saves a batch of entries, in any order. Once this returns they're durable, and in the summary. If
// it fails, they aren't in the summary, and after a reopening either all are held or none is added.
pub fn Store.add(edit self, entries: [Entry]) -> ignorable Receipt
    fails disk.DiskError | pager.FileError {
  @add_records(entries.map(entry => Record {
    key: Key { author: entry.author, number: entry.number },
    body: entry.body,
  }))
}

// Returns an author's tips in order, starting at a number and stopping at the first gap in the log,
// or after `limit` of them.
pub fn Store.history(edit self, author: u64, from: Number = 1, limit: Size? = none) -> List<Tip> {
  available = max(0, @summary.of(author).held.unbroken_through() - from + 1)
  var tips = List<Tip>()
  for offset in 0..min(available, limit else available) {
    number = from + offset
    var bodies = @versions(Key { author, number })
    content: Content = if bodies.size == 1 { :single(bodies.remove(0)) } else { :forked(bodies) }
    tips.push(Tip { number, content })
  }

  tips
}

fn Store.add_records(edit self, take batch: List<Record>) -> Receipt {
  offered = batch.size
  batch.sort_with((a, b) => a.key < b.key or (a.key == b.key and a.body < b.body))
  batch.dedup()

  var fresh = List<Record>(), forked = List<Key>()
  for rivals in batch.chunks_by(record => record.key) {
    key = rivals[0].key
    known = if @summary.of(key.author).held.has(key.number) { @versions(key) } else { [] }
    before = fresh.size
    for record in rivals {
      if not has_sorted(known, record.body) { fresh.push(record) }
    }

    gained = fresh.size - before
    if gained > 0 and known.size + gained > 1 { forked.push(key) }
  }

  if not fresh.is_empty() { @append(fresh) }
  Receipt { added: fresh.size, repeated: offered - fresh.size, forked }
}

fn Store.append(edit self, fresh: [Record]) {
  var bytes = List<u8>()
  records.encode(fresh, edit bytes)

  @pager.begin()
  pages = @pager.write(bytes, @journal.chain.link())
  @pager.commit(@pager.root.catalog, pages.link(), [])

  @journal.extend(pages, bytes)
  for record in fresh { @summary.count(record) }
}

// Returns the sorted bodies of the entries under a number that's held.
fn Store.versions(edit self, key: Key) -> List<List<u8>> {
  var bodies = List<List<u8>>()
  @journal.find(key, edit bodies)
  if bodies.is_empty() { panic("the summary has a number that isn't stored") }
  bodies.sort()
  bodies
}

fn has_sorted(bodies: [List<u8>], body: [u8]) -> Bool {
  at = bodies.partition_point(each => each[..] < body)
  at < bodies.size and bodies[at] == body
}
