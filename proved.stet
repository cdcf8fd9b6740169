// This file is only here for its proofs. A claim about which calls are made needs a known disk, so
// these are made about a store on the simulated one. On a function that takes any disk, such a
// claim can be proved in this package and still be refused by `stet add`.

import ./disk { DiskError, SimulatedDisk }
import ./ranges { Number }
import ./storage/backlog { Backlog }
import ./storage/pager { FileError, Link, Pager }
import ./storage/runs { Runs }
import ./storage/wear
import ./summary { Summary }
import ./tiplog { Choice, Entry, Handover, Store }

pub type Change = add(List<Entry>) | write(u64, List<u8>) | receive(List<u8>) | regroup

pub fn change(edit store: Store<SimulatedDisk>, request: Change) {
  // An entry enters the summary only once a commit has finished, and every write has been synced.
  claim before Summary.count(_, _) { last Pager.commit returned _ }
  claim before Summary.count(_, _) {
    after SimulatedDisk.write(_, _, _) returned _ { SimulatedDisk.sync returned _ }
  }

  // A root is written only once every page before it has been synced.
  claim before Pager.save_root(_, _, _) {
    after SimulatedDisk.write(_, _, _) returned _ { SimulatedDisk.sync returned _ }
  }

  // Nothing is written unless Pager.begin has succeeded. It refuses a store that must be reopened,
  // and such a store stays that way.
  claim before SimulatedDisk.write(_, _, _) { last Pager.begin returned _ }
  claim if (old store).must_reopen() { store.must_reopen() }

  // Meeting a worn page never forces a reopening, which other wear might stop.
  claim if fails FileError.damaged(_) { store.must_reopen() == (old store).must_reopen() }

  // A change that has begun forces one, until it's committed or abandoned (see Pager). It's
  // abandoned only once something has run out of room, and neither happens after a failed commit.
  claim before Pager.abandon(_) {
    Store.write_batch failed DiskError.full or Store.write_step failed DiskError.full
  }

  claim before Pager.abandon(_) { Pager.commit never failed }
  claim before Pager.commit(_, _, _, _) { Pager.commit never failed }

  // No parcel brings a neighbor's choices, and regrouping loses none.
  claim identical(store.choices, old store.choices)

  // No author's last number goes down, and a failure uses up none.
  claim every author: u64 { store.last_number(author) >= (old store).last_number(author) }
  claim if fails {
    every author: u64 { store.last_number(author) == (old store).last_number(author) }
  }

  match request {
    :add(entries) => _ = store.add(entries)
    :write(author, body) => _ = store.write(author, body)
    :receive(parcel) => _ = store.receive(parcel)
    :regroup => _ = store.regroup()
  }
}

pub fn regroup(edit store: Store<SimulatedDisk>) {
  // Running out of room forces a reopening, even after a step was taken back and tried smaller.
  // Store.regroup_step can't claim this, since another kind of disk might fail a read with `full`.
  claim if fails DiskError.full { store.must_reopen() }

  _ = store.regroup()
}

pub type Decision = choose(u64, Choice) | set_followed_only(Bool)

pub fn decide(edit store: Store<SimulatedDisk>, request: Decision) {
  // Nothing is read once the change has begun, so a worn page doesn't force a reopening.
  claim before SimulatedDisk.read(_, _, _) { Pager.begin never called }
  claim if Pager.begin never called { store.must_reopen() == (old store).must_reopen() }

  // A choice is one commit. It writes as any other change does, and marks the store if that fails.
  claim Pager.commit.calls.size <= 1
  claim before SimulatedDisk.write(_, _, _) { last Pager.begin returned _ }
  claim before Pager.save_root(_, _, _) {
    after SimulatedDisk.write(_, _, _) returned _ { SimulatedDisk.sync returned _ }
  }

  claim if fails and SimulatedDisk.write called { store.must_reopen() }
  claim if succeeds {
    after SimulatedDisk.write(_, _, _) returned _ { SimulatedDisk.sync returned _ }
  }

  // A refusal frees no number to be written again, and no choice uses one up.
  claim every author: u64 { store.last_number(author) == (old store).last_number(author) }

  match request {
    :choose(author, choice) => store.choose(author, choice)
    :set_followed_only(is_on) => store.set_followed_only(is_on)
  }
}

// These are the other calls that can edit a store, since they use its disk and its cache.
pub type Lookup = history(u64, Number, Size?) | next_parcel(Handover, Size)

pub fn look_up(edit store: Store<SimulatedDisk>, request: Lookup) {
  // Looking something up writes nothing, advertises nothing new, and neither marks a store as
  // needing to be reopened nor clears that mark.
  claim SimulatedDisk.write never called
  claim identical(store.summary, old store.summary)
  claim store.must_reopen() == (old store).must_reopen()
  claim every author: u64 { store.last_number(author) == (old store).last_number(author) }

  match request {
    :history(author, from, limit) => _ = store.history(author, from, limit)
    :next_parcel(plan, max_bytes) => {
      var rest = copy plan
      _ = store.next_parcel(edit rest, max_bytes)
    }
  }
}

pub fn repair(edit store: Store<SimulatedDisk>) {
  // Nothing is read once the change has begun, so a failed read doesn't force a reopening.
  claim before SimulatedDisk.read(_, _, _) { Pager.begin never called }
  claim if Pager.begin never called { store.must_reopen() == (old store).must_reopen() }

  // It writes as any other change does, and the store is marked if that fails.
  claim before SimulatedDisk.write(_, _, _) { last Pager.begin returned _ }
  claim before Pager.save_root(_, _, _) {
    after SimulatedDisk.write(_, _, _) returned _ { SimulatedDisk.sync returned _ }
  }

  claim if fails and SimulatedDisk.write called { store.must_reopen() }

  // When it returns, every write has been synced, and the summary has changed only by a commit.
  claim if succeeds {
    after SimulatedDisk.write(_, _, _) returned _ { SimulatedDisk.sync returned _ }
  }

  claim identical(store.summary, old store.summary) or Pager.commit returned _
  claim identical(store.choices, old store.choices)

  _ = store.repair()
}

// These two are how a repair finds a worn chain or block. Neither takes a disk error for wear.
pub fn check_chain(edit pages: Pager<SimulatedDisk>, last: Link) {
  claim if succeeds { SimulatedDisk.read never failed }

  _ = pages.read_unless_worn(last)
}

pub fn check_blocks(edit pages: Pager<SimulatedDisk>, stored: Runs, waiting: Backlog) {
  claim if succeeds { SimulatedDisk.read never failed }

  _ = wear.survey(edit pages, stored, waiting)
}
