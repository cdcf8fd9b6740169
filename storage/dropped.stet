// What a store has to remember about the tips that it has dropped. Like its choices, this is saved
// whole in each catalog.

import ./cutoffs { Cutoffs }
import ./retired { Retired }

pub data Dropped {
  journal_cutoffs: Cutoffs = Cutoffs.new(),
  backlog_cutoffs: Cutoffs = Cutoffs.new(),
  retired: Retired = Retired.new(),
}

// Records that the journal has become the backlog, and that a new one has begun.
pub fn Dropped.close_journal(edit self) {
  @backlog_cutoffs = replace(edit @journal_cutoffs, Cutoffs.new())
}

// Records that the journal's pages have been freed, with any dropped entries in them.
pub fn Dropped.forget_journal(edit self) { @journal_cutoffs = Cutoffs.new() }

// Records the same of the backlog's.
pub fn Dropped.forget_backlog(edit self) { @backlog_cutoffs = Cutoffs.new() }
