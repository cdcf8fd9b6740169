// The free pages that each kind of change must leave in the file, and those that it only tries to.
// storage/spare.stet works out how many each purpose takes.
//
// A refusal has no rule here. It's what the spare pages are for, and it frees enough to leave what
// the next refusal needs.

part of tiplog

// How many free pages a file needs.
data Needs {
  refusals: Size,    // to refuse each of its authors in turn
  spare: Size,       // to do that, and to repair one page first
  regrouping: Size,  // beyond the spare ones, to regroup all that's waiting
}

fn Needs.all(self) -> Size { @spare + @regrouping }

// What the file has and needs as a change starts.
data Room { free: Size, needs: Needs }

// Only a batch has to leave everything. On a full disk, any other change may use up the room for
// regrouping.
fn reserve_after_batch(later: Needs) -> Reserve {
  Reserve { required: later.all(), wanted: later.all() }
}

fn reserve_after_choice(start: Room, later: Needs) -> Reserve {
  Reserve { required: later.spare - start.missing_repair_pages(), wanted: later.all() }
}

// A step then tops the file up, once it has advanced and knows what's left to regroup.
fn reserve_after_step(start: Room, later: Needs) -> Reserve {
  Reserve { required: later.spare - start.missing_repair_pages(), wanted: later.spare }
}

// A repair may use up the pages that are kept for one. It needn't leave any in an older file that
// was too full to be given those for refusals.
fn reserve_after_repair(start: Room, later: Needs) -> Reserve {
  if start.free < start.needs.refusals { return Reserve {} }
  Reserve { required: later.refusals, wanted: later.all() }
}

// This is for opening, since an older file kept no room, and for the end of a step, which may have
// used more than was estimated.
fn reserve_to_top_up(needs: Needs) -> Reserve { Reserve { required: 0, wanted: needs.all() } }

// A repair may have used these up, and an older file has none. Only a batch has to make up for
// that, so that regrouping can still make room.
fn Room.missing_repair_pages(self) -> Int { max(0, @needs.spare - max(@free, @needs.refusals)) }

fn Store.room(self) -> Room { Room { free: @pager.free_count(), needs: @needs() } }

fn Store.needs(self) -> Needs { @needs_with(@saved_catalog) }

// Returns what the file will need with a new catalog, if the same authors are held.
fn Store.needs_with(self, saved: SavedCatalog) -> Needs {
  Needs.of(saved, @summary.author_count(), @regrouping_room())
}

// Returns what the file will need with a batch, if there will then be so many authors.
fn Store.needs_with_batch(self, bytes: [u8], slots: [Slot], authors: Size) -> Needs {
  Needs.of(@saved_catalog, authors, @regrouping_room(bytes.size, slots))
}

fn Needs.of(
  saved: SavedCatalog,
  authors: Size,
  regrouping: Size,
  retired_in_journal: Size = 0,
) -> Needs {
  Needs {
    refusals: saved.footprint.refusal_pages(authors, retired_in_journal),
    spare: saved.footprint.spare_pages(authors),
    regrouping,
  }
}

// Estimates the free pages for regrouping the backlog and then the journal, once that has a batch
// of so many bytes too.
fn Store.regrouping_room(self, size: Size = 0, slots: [Slot] = []) -> Size {
  pages = @journal.chain.pages.size + size.ceil_div(payload_size)
  overhead = @journal.overhead + spare.overhead_of(slots)

  // The last step can borrow the spare pages, so a small batch needs no room of its own.
  borrowed = min((@journal.bytes.size + size).ceil_div(payload_size), spare.max_patched_blocks)
  for_journal = spare.regrouping_pages(pages, overhead) - borrowed
  if @backlog.is_finished() { return for_journal }

  // The backlog's own pages are free by the time that the journal needs them.
  for_backlog = spare.regrouping_pages(@backlog.pages_left(), @backlog.overhead_left)
  for_backlog + max(0, for_journal - @backlog.chain.pages.size)
}
