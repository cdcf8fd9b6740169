// This file is only here for its proofs. A claim about the order of disk calls needs a known disk,
// so these are made about a store on the simulated one.

import ./disk { SimulatedDisk }
import ./storage/pager { Pager }
import ./summary { Summary }
import ./tiplog { Entry, Store }

pub fn change(edit store: Store<SimulatedDisk>, entries: [Entry], parcel: [u8]) {
  // An entry enters the summary only once a commit has finished, and every write has been synced.
  claim before Summary.count(_, _) { last Pager.commit returned _ }
  claim before Summary.count(_, _) {
    after SimulatedDisk.write(_, _, _) returned _ { SimulatedDisk.sync returned _ }
  }

  // A root is written only once every page before it has been synced.
  claim before Pager.save_root(_, _, _) {
    after SimulatedDisk.write(_, _, _) returned _ { SimulatedDisk.sync returned _ }
  }

  // A store that has to be reopened stays that way, and writes nothing.
  claim if (old store).must_reopen() { store.must_reopen() }
  claim before SimulatedDisk.write(_, _, _) { not (old store).must_reopen() }

  store.add(entries)
  store.receive(parcel)
  _ = store.regroup()
}
