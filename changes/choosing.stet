// Saves choices, and drops the tips of an author who's refused.

part of tiplog

// Saves choices that drop no tip.
fn Store.save_choices(edit self, take chosen: Choices, take dropped: Dropped) {
  (earlier, _) = catalog.load(edit @pager)

  start = @room()
  replaced = copy @saved_catalog.chain.pages
  @pager.begin(start.needs.spare)
  draft = Draft { ..@draft(earlier.summary), choices: chosen, dropped }
  saved = draft.encode().write(edit @pager)
  @pager.keep_spare(reserve_after_choice(start, @needs_with(saved)), replaced)
  @pager.commit(saved.chain.link(), @journal.chain.link(), replaced)

  @saved_catalog = saved
  @dropped = dropped
  @choices = chosen
}

// Saves choices that refuse an author who's held, and drops that author's tips in the same commit.
fn Store.save_refusal(edit self, author: u64, take chosen: Choices) {
  claim every other: u64 { @last_number(other) == (old self).last_number(other) }

  // Every read comes first, so that a worn catalog doesn't force a reopening.
  var (earlier, _) = catalog.load(edit @pager)
  (remains, worn) = patches.remains_without(edit @pager, @runs, author)
  planned = patches.plan(edit @pager, @runs, remains)

  var replaced = copy @saved_catalog.chain.pages
  recent = @journal.without(author, edit replaced)
  waiting = @backlog.without(author, edit replaced)
  earlier.summary.remove(author)
  var dropped = copy @dropped
  dropped.retired.add(author, @summary.of(author).held.highest())
  if recent.bytes.is_empty() { dropped.forget_journal() }
  if waiting.is_finished() { dropped.forget_backlog() }

  // This is what the spare pages are for.
  @pager.begin(spare: 0)
  var mended = patches.mend(edit @pager, @runs.blocks, planned, edit replaced)
  for key in worn { mended.keep_worn(key) }
  draft = Draft {
    summary: earlier.summary,
    journal_bytes_counted: if recent.bytes.is_empty() { 0 } else { earlier.journal_bytes_counted },
    backlog_link: waiting.chain.link(),
    backlog_done: waiting.done,
    blocks: mended.blocks,
    choices: chosen,
    dropped,
  }

  saved = draft.encode().write(edit @pager)
  @author_in_doubt = author
  @pager.commit(saved.chain.link(), recent.chain.link(), replaced)
  @author_in_doubt = none

  // Nothing else changes until now, so a store whose refusal failed still shows what it did.
  @saved_catalog = saved
  @journal = recent
  @backlog = waiting
  @runs = mended
  @dropped = dropped
  @summary.remove(author)
  @choices = chosen
}
