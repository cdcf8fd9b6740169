// Merges the backlog into the runs, a step at a time.

part of tiplog

// A pass over the backlog may rewrite every block. Letting the journal grow to an eighth of the
// runs' size spreads that cost over enough entries.
const blocks_per_journal_page = 8
const min_journal_pages = 16

// Each step of regrouping ends by saving the catalog, so it does several times that much work.
const step_pages_per_catalog_page = 4

// The least that a step is cut down to on a full disk, which is a block and a page of entries.
const min_step_pages = 2

fn Store.is_regrouped(self) -> Bool { @backlog.is_finished() and @journal.bytes.is_empty() }

fn Store.journal_limit(self) -> Size {
  min(max(min_journal_pages, @runs.blocks.size / blocks_per_journal_page), @max_journal_pages)
}

// Regrouping keeps pace with the journal, so that the backlog is gone by the time that it's full.
fn Store.is_regrouping_due(self) -> Bool {
  limit = @journal_limit()
  length = @journal.chain.pages.size
  length >= limit or @backlog.is_behind(length, limit)
}

fn Store.regroup_step(edit self) {
  claim if succeeds { not @must_reopen() }
  claim if fails FileError.damaged(_) { @must_reopen() == (old self).must_reopen() }
  claim if (old self).must_reopen() { fails and identical(self, old self) }

  @pager.refuse_if_mid_change()
  var budget = step_pages_per_catalog_page * (@saved_catalog.chain.pages.size + 1)
  loop {
    // A step frees no page until it's committed, so a smaller one may fit where this doesn't.
    replaced = @write_step(budget) catch DiskError.full {
      if budget == min_step_pages { fail DiskError.full }
      @pager.abandon()
      budget = max(budget / 2, min_step_pages)
      continue
    }

    @pager.keep_spare(reserve_to_top_up(@needs()), replaced)
    @pager.commit(@saved_catalog.chain.link(), @journal.chain.link(), replaced)
    return
  }
}

// Does all of a step but its commit, and returns the pages that it replaces. If it fails, the store
// is as it was.
//
// Other changes alter the store only after their commit. A step does so before, since the room that
// it tries to leave is measured on the store as it will be. That's safe because a step only moves
// tips, to pages that can be read even if the commit fails.
fn Store.write_step(edit self, budget: Size) -> List<Size> {
  closed: Backlog? = if @backlog.is_finished() {
    @journal.as_backlog(@dropped.journal_cutoffs, @choices)
  } else {
    none
  }

  waiting = closed else @backlog

  // Every read comes first, so that meeting a worn page doesn't force a reopening.
  step = @runs.plan_step(edit @pager, waiting.entries, waiting.done, budget)
  is_last = step.next == waiting.entries.slots.size
  var dropped = copy @dropped
  if closed is not none { dropped.close_journal() }
  if is_last { dropped.forget_backlog() }

  // If the disk can grow, this leaves the room that the next journal would have to make again.
  start = @room()
  @pager.begin(start.needs.spare + min(start.needs.regrouping, @journal_limit()))

  // Steps are too frequent to copy the list of blocks for each, so it's changed in place.
  undo = @runs.splice(step.write(edit @pager, waiting.entries))
  var replaced = undo.flat_map(splice => splice.pages()) + @saved_catalog.chain.pages
  if is_last { replaced.extend(waiting.chain.pages) }

  draft = Draft {
    ..@draft(@summary),
    journal_bytes_counted: if closed is none { @journal.bytes.size } else { 0 },
    backlog_link: if is_last { Link {} } else { waiting.chain.link() },
    backlog_done: if is_last { 0 } else { step.next },
    dropped,
  }

  {
    saved = draft.encode().write(edit @pager)
    @pager.keep_spare(reserve_after_step(start, @needs_with(saved)), replaced)
    @saved_catalog = saved
  } catch error {
    _ = @runs.splice(undo)
    fail error
  }

  if take closed is some(backlog) {
    @backlog = backlog
    @journal = Journal.new()
  }

  if is_last { @backlog = Backlog {} } else { @backlog.advance_to(step.next) }
  @dropped = dropped
  replaced
}
