// A store of many authors' numbered logs, in one file. Entries may arrive in any order, and each
// batch is either wholly saved or not at all, whenever the power fails.
//
// An entry is in one of three places. It's first appended to the journal. When the journal is long
// enough it becomes the backlog, and while the next one fills, the backlog is merged into the
// per-author runs a step at a time.
//
// This file has the public calls. Its parts, in changes/, say how each kind of change is saved.

pub module

part changes/adding, changes/choosing, changes/regrouping, changes/repairing, changes/room

import ./choices { Choices }
import ./disk { Disk, DiskError }
import ./handover
import ./message
import ./ranges { Number, Ranges }
import ./storage/backlog { Backlog }
import ./storage/catalog { Catalog, Draft, SavedCatalog }
import ./storage/dropped { Dropped }
import ./storage/journal { Journal }
import ./storage/pager { Chain, Link, Pager, Reserve, payload_size }
import ./storage/patches { Patch }
import ./storage/records { Record, Slot }
import ./storage/runs { Runs }
import ./storage/spare
import ./storage/wear
import ./summary { Holding, Summary, has_counted }

pub type Key = records.Key
pub type Choice = choices.Choice
pub type Handover = handover.Handover
pub type FileError = pager.FileError
pub type Malformed = records.Malformed

pub data Entry { author: u64, number: Number, body: List<u8> }

// What's held under one number. A fork's versions are sorted, so every phone shows them alike.
pub type Content = single(List<u8>) | forked(List<List<u8>>)

// One line of an author's history.
pub data Tip { number: Number, content: Content }

// What became of a batch of entries.
pub data Receipt {
  added: Size = 0,
  repeated: Size = 0,      // entries that were already held, or that the batch had twice
  forked: List<Key> = [],  // the numbers that gained a conflicting version
  declined: Size = 0,      // a parcel's entries by authors whom this phone doesn't want
}

// An app's batch had an entry by an author whom the phone refuses. This is the lowest such author.
pub data Refused { author: u64 }

Refused is Shown {
  fn text(self) -> Text { "this phone refuses author {@author}'s tips" }
}

// The author's last number is the largest that there is, so no tip can be written after it.
pub data OutOfNumbers { author: u64 }

OutOfNumbers is Shown {
  fn text(self) -> Text { "author {@author} has no number left for another tip" }
}

pub type JournalPages = Int where it >= 1

pub type Store<D: Disk> {
  pager: Pager<D>,
  internal readonly max_journal_pages: JournalPages,
  saved_catalog: SavedCatalog,
  journal: Journal,
  backlog: Backlog,
  runs: Runs,
  dropped: Dropped,

  // This only ever counts entries whose commit has finished.
  pub readonly summary: Summary,
  pub readonly choices: Choices,

  // The author of a refusal that failed as it was committing, and so may have taken effect.
  author_in_doubt: u64? = none,
}

// Opens the store on a disk, as of its last commit. A blank disk gets an empty store.
//
// The journal and the backlog are kept in memory, and each may reach max_journal_pages and one more
// batch. A higher limit means fewer writes in a large store, and a lower one less memory.
pub fn Store.open(take disk: D, max_journal_pages: JournalPages = 1024) -> Store<D>
    fails DiskError | FileError {
  var pages = Pager.open(disk)
  var (saved, saved_catalog) = catalog.load(edit pages)
  (backlog_chain, backlog_bytes) = pages.read(saved.backlog_link)
  (journal_chain, journal_bytes) = pages.read(pages.root.journal)
  var used = saved_catalog.chain.pages + backlog_chain.pages + journal_chain.pages
  for block in saved.blocks { used.extend(block.chain.pages) }
  pages.free_all_except(used)

  recent = Journal.of(journal_chain, journal_bytes, saved.dropped.journal_cutoffs, saved.choices)
  saved.summary.count(recent.records(saved.journal_bytes_counted, journal_bytes.size))
  waiting = Backlog.of(
    backlog_chain, backlog_bytes, saved.dropped.backlog_cutoffs, saved.choices, saved.backlog_done,
  )

  var store = Store {
    pager: pages,
    max_journal_pages,
    saved_catalog,
    journal: recent,
    backlog: waiting,
    runs: Runs.new(take saved.blocks),
    dropped: take saved.dropped,
    summary: take saved.summary,
    choices: take saved.choices,
  }

  if store.summary.author_count() > 0 {
    store.pager.restore_spare(reserve_to_top_up(store.needs()))
  }

  store
}

// The disk that the store owns, so that a simulation can drain its battery or count its reads.
pub fn Store.disk(self) -> edit D { @pager.disk }

// Whether a change has failed partway, so that the store refuses any more.
internal spec fn Store.must_reopen(self) -> Bool { @pager.is_mid_change }

// Returns the highest number that the store has ever held for an author, or 0 if there's none.
internal fn Store.last_number(self, author: u64) -> Int {
  claim every number: Int {
    if @summary.holds(author, number) { number <= result }
  }

  claim result == @dropped.retired.of(author) or @summary.holds(author, result)

  max(@summary.of(author).held.highest(), @dropped.retired.of(author))
}

// Gives the disk back. There's nothing left to save.
pub fn Store.close(take self) -> D { take @pager.disk }

// Saves a batch of entries, in any order. Once this returns they're durable, and in the summary. If
// it fails, they aren't in the summary, and after a reopening either all are held or none is added.
// It ignores the followed-only switch, but saves nothing if it has a refused author's entry.
pub fn Store.add(edit self, entries: [Entry]) -> ignorable Receipt
    fails Refused | DiskError | FileError {
  claim if fails { identical(@summary, old @summary) }
  claim if succeeds {
    every author: u64 {
      every number: Int {
        is_offered = any entry in entries { entry.author == author and entry.number == number }
        @summary.holds(author, number) == (is_offered or (old @summary).holds(author, number))
      }
    }
  }

  claim if entries.any(entry => (old @choices).of(entry.author) == :refused) {
    fails Refused { .. } and identical(self, old self)
  }

  refused = entries.map(entry => entry.author).filter(author => @choices.of(author) == :refused)
  if refused.min() is some(author) { fail Refused { author } }

  @add_records(entries.map(entry => Record {
    key: Key { author: entry.author, number: entry.number },
    body: entry.body,
  }))
}

// Saves a body as an author's next tip, and returns its number, which is one more than their last.
// In every other way it's an add of that one entry.
pub fn Store.write(edit self, author: u64, body: [u8]) -> ignorable Number
    fails Refused | OutOfNumbers | DiskError | FileError {
  spec earlier = (old self).last_number(author)

  claim if fails { identical(@summary, old @summary) }
  claim if succeeds { result == earlier + 1 and @summary.holds(author, result) }
  claim if succeeds { @last_number(author) == result }

  // It fills no gap and makes no fork, and the summary gains only its number.
  claim if succeeds {
    every number: Int {
      if (old @summary).holds(author, number) { number < result }
    }
  }

  claim if succeeds {
    every other: u64 {
      every number: Int {
        is_new = other == author and number == result
        @summary.holds(other, number) == (is_new or (old @summary).holds(other, number))
          and @summary.flags(other, number) == (old @summary).flags(other, number)
      }
    }
  }

  claim if (old @choices).of(author) == :refused {
    fails Refused { author } and identical(self, old self)
  } else if (old self).must_reopen() {
    fails FileError.must_reopen and identical(self, old self)
  } else if earlier == Int.max_value() {
    fails OutOfNumbers { author } and identical(self, old self)
  }

  // These come first, as they would for a batch, whether or not there's a number left.
  if @choices.of(author) == :refused { fail Refused { author } }
  @pager.refuse_if_mid_change()

  last = @last_number(author)
  if last == Int.max_value() { fail OutOfNumbers { author } }

  number = last + 1
  @append([Record { key: Key { author, number }, body }])
  number
}

// Returns an author's tips in order, starting at a number and stopping at the first gap in the log,
// or after `limit` of them.
pub fn Store.history(edit self, author: u64, from: Number = 1, limit: Size? = none) -> List<Tip>
    fails DiskError | FileError {
  // It never skips a number or goes past a gap, and stops early only at the limit.
  claim if succeeds {
    every at, tip in result { tip.number == from + at }
  }

  claim if succeeds and not result.is_empty() {
    every number in 1..from + result.size { @summary.holds(author, number) }
  }

  claim if succeeds and limit is some(most) { result.size <= most }
  claim if succeeds and limit != result.size {
    any number in 1..=from + result.size { not @summary.holds(author, number) }
  }

  available = max(0, @summary.of(author).held.unbroken_through() - from + 1)
  var tips = List<Tip>()
  for offset in 0..min(available, limit else available) {
    number = from + offset
    var bodies = @versions(Key { author, number })
    content: Content = if bodies.size == 1 { :single(bodies.remove(0)) } else { :forked(bodies) }
    tips.push(Tip { number, content })
  }

  tips
}

// Makes an author ordinary, followed or refused, whether or not any of their tips are held.
// Refusing drops them all, and if there are any, it works even on a full disk with worn tips. It's
// durable once it returns, and writes nothing if that's already the choice.
pub fn Store.choose(edit self, author: u64, choice: Choice) fails DiskError | FileError {
  claim if fails {
    identical(@summary, old @summary) and identical(@choices, old @choices)
  }

  claim if (old self).must_reopen() { fails and identical(self, old self) }
  claim if succeeds { @choices.of(author) == choice and not @must_reopen() }
  claim @choices.is_followed_only == old @choices.is_followed_only

  // A refusal drops all of the author's tips, and no other choice drops any.
  claim if succeeds and choice == :refused and (old @choices).of(author) != :refused {
    @summary.of(author) == Holding {}
  }

  claim if choice != :refused { identical(@summary, old @summary) }
  claim every other: u64 {
    other == author
      or (@summary.of(other) == (old @summary).of(other)
        and @choices.of(other) == (old @choices).of(other))
  }

  @pager.refuse_if_mid_change()
  if @choices.of(author) == choice { return }

  var chosen = copy @choices
  chosen.set(author, choice)
  if choice == :refused and @summary.has(author) {
    @save_refusal(author, chosen)
    return
  }

  // When a refusal ends, what's still waiting from before it has to stay dropped.
  var dropped = copy @dropped
  if @choices.of(author) == :refused {
    dropped.journal_cutoffs.add(author, @journal.bytes.size)
    dropped.backlog_cutoffs.add(author, @backlog.entries.bytes.size)
  }

  @save_choices(chosen, dropped)
}

// Turns the switch that keeps a neighbor from sending ordinary authors' tips. It drops none that
// are held. It's durable once it returns, and writes nothing if the switch is already that way.
pub fn Store.set_followed_only(edit self, is_on: Bool) fails DiskError | FileError {
  claim identical(@summary, old @summary)
  claim if (old self).must_reopen() { fails and identical(self, old self) }
  claim @choices.is_followed_only == if succeeds { is_on } else { old @choices.is_followed_only }
  claim every author: u64 { @choices.of(author) == (old @choices).of(author) }

  @pager.refuse_if_mid_change()
  if @choices.is_followed_only == is_on { return }

  var chosen = copy @choices
  chosen.set_followed_only(is_on)
  @save_choices(chosen, copy @dropped)
}

// Returns the summary and the choices as a message for a neighbor.
pub fn Store.advertisement(self) -> List<u8> {
  author = @author_in_doubt else return message.advertisement(@summary, @choices)

  // A power cut could take this author's tips.
  var certain = copy @summary
  certain.remove(author)
  message.advertisement(certain, @choices)
}

// Chooses what to send to the neighbor whose advertisement this is.
pub fn Store.plan_handover(self, advertisement: [u8]) -> Handover fails Malformed {
  claim if succeeds {
    advertised = message.read_advertisement(advertisement)
    result.is_planned_for(@summary, advertised.holdings, advertised.chosen)
  }

  neighbor = message.read_advertisement(advertisement)
  handover.plan(@summary, neighbor.holdings, neighbor.chosen)
}

// Returns the next message of a handover that this store planned, or none if all has been sent. It
// exceeds max_bytes only if it holds a single number whose entries don't fit. It skips any number
// that a repair or a refusal has dropped since. A failure leaves the handover where it was.
pub fn Store.next_parcel(edit self, edit plan: Handover, max_bytes: Size = 32_768) -> List<u8>?
    fails DiskError | FileError {
  claim if fails { identical(plan, old plan) }

  var out = message.start(:parcel), position = plan.position, previous: Key? = none
  while plan.key_at(position) is some((key, after)) {
    if not @summary.of(key.author).held.has(key.number) {
      position = after
      continue
    }

    size_before = out.size
    is_first = previous is none
    for body in @versions(key) {
      records.put(edit out, Record { key, body }, previous)
      previous = key
    }

    if not is_first and out.size + message.checksum_size > max_bytes {
      out.truncate(size_before)
      break
    }

    position = after
  }

  plan.position = position
  if previous is none { return none }
  message.seal(out)
}

// Adds the entries in a neighbor's parcel, as one batch. Parcels may come in any order, or twice.
// One may be older than a choice, so its unwanted entries are left out.
pub fn Store.receive(edit self, parcel: [u8]) -> ignorable Receipt
    fails Malformed | DiskError | FileError {
  claim if fails { identical(@summary, old @summary) }
  claim if succeeds {
    slots = records.decode(message.payload(parcel, :parcel))
    every author: u64 {
      every number: Int {
        is_offered = any slot in slots { slot.key.author == author and slot.key.number == number }
        is_taken = is_offered and (old @choices).wants(author)
        @summary.holds(author, number) == (is_taken or (old @summary).holds(author, number))
      }
    }
  }

  bytes = message.payload(parcel, :parcel)
  offered = records.decode(bytes)
  wanted = offered
    .filter(slot => @choices.wants(slot.key.author))
    .map(slot => Record { key: slot.key, body: bytes[slot.start..slot.end] })
  declined = offered.size - wanted.size
  Receipt { ..@add_records(wanted), declined }
}

// Does one durable step of regrouping, and returns whether there's more to do. Adding entries does
// as many steps as it needs, so this is only for getting ahead, as when the phone is charging.
pub fn Store.regroup(edit self) -> Bool fails DiskError | FileError {
  claim identical(@summary, old @summary)

  if not @is_regrouped() { @regroup_step() }
  not @is_regrouped()
}

// Checks every page in use against the disk. It saves a worn one again if its contents are in
// memory, and otherwise gives up the tips that can't be read, so that a neighbor will send them.
// Returns the numbers that lost a tip, for each author who has any. It's durable once it returns,
// and writes nothing if no page is worn. If it fails, the summary is as it was.
pub fn Store.repair(edit self) -> Map<u64, Ranges> fails DiskError | FileError {
  claim if fails { identical(@summary, old @summary) }
  claim if (old self).must_reopen() { fails and identical(self, old self) }
  claim if succeeds { not @must_reopen() }

  // Giving up a tip doesn't free its number to be written again.
  claim every author: u64 { @last_number(author) >= (old self).last_number(author) }

  @pager.refuse_if_mid_change()
  @find_and_mend_wear()
}

// Returns the sorted bodies of the entries under a number that's held.
fn Store.versions(edit self, key: Key) -> List<List<u8>> {
  // Unless the number is forked, the first version found is the only one.
  is_forked = @summary.of(key.author).forked.has(key.number)
  var bodies = List<List<u8>>()
  @journal.find(key, edit bodies)
  if is_forked or bodies.is_empty() { @backlog.find(key, edit bodies) }
  if is_forked or bodies.is_empty() { @runs.find(edit @pager, key, edit bodies) }
  if bodies.is_empty() { panic("asked for a number that this store doesn't hold") }
  bodies.sort()
  bodies
}

// Returns a catalog of the store as it is, for a change to say how its own differs. The store's
// own summary counts all of the journal, so the caller gives the one that the catalog is to have.
fn Store.draft(self, summary: Summary) -> Draft {
  Draft {
    summary,
    journal_bytes_counted: @saved_catalog.journal_bytes_counted,
    backlog_link: @backlog.chain.link(),
    backlog_done: @backlog.done,
    blocks: @runs.blocks,
    choices: @choices,
    dropped: @dropped,
  }
}
