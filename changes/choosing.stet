// Saves choices, and drops the tips of an author who's refused.

part of tiplog

// Saves choices that drop no tip.
fn Store.save_choices(edit self, take chosen: Choices, take dropped: Dropped) {
  (earlier, _) = catalog.load(edit @pager)
  counted = @journal_bytes_counted
  bytes = catalog.encode(
    earlier.summary, counted, @backlog.chain, @backlog.done, @runs.blocks, chosen, dropped,
  )

  room = @regrouping_room()
  excused = @missing_repair_pages() + room
  @pager.begin(@spare_pages())
  saved = @pager.write(bytes)
  footprint = Footprint.of(saved.pages, bytes.size, earlier.summary.author_count(), @runs.blocks)
  @pager.keep_spare(
    footprint.spare_pages(@summary.author_count()) + room,
    @saved_catalog.pages,
    excused,
  )
  @pager.commit(saved.link(), @journal.chain.link(), @saved_catalog.pages)

  @saved_catalog = footprint
  @dropped = dropped
  @choices = chosen
}

// Saves choices that refuse an author who's held, and drops that author's tips in the same commit.
fn Store.save_refusal(edit self, author: u64, take chosen: Choices) {
  claim every other: u64 { @last_number(other) == (old self).last_number(other) }

  // Every read comes first, so that a worn catalog doesn't force a reopening.
  var (earlier, _) = catalog.load(edit @pager)
  (remains, worn) = patches.remains_without(edit @pager, @runs, author)
  planned = patches.plan(edit @pager, @runs, remains)

  var replaced = copy @saved_catalog.pages
  recent = @journal.without(author, edit replaced)
  waiting = @backlog.without(author, edit replaced)
  earlier.summary.remove(author)
  counted = if recent.bytes.is_empty() { 0 } else { @journal_bytes_counted }
  var dropped = copy @dropped
  dropped.retired.add(author, @summary.of(author).held.highest())
  if recent.bytes.is_empty() { dropped.forget_journal() }
  if waiting.is_finished() { dropped.forget_backlog() }

  // This is what the spare pages are for. It frees enough to leave what the next refusal needs.
  @pager.begin(spare: 0)
  var mended = patches.mend(edit @pager, @runs.blocks, planned, edit replaced)
  for key in worn { mended.keep_worn(key) }
  bytes = catalog.encode(
    earlier.summary, counted, waiting.chain, waiting.done, mended.blocks, chosen, dropped,
  )
  saved = @pager.write(bytes)
  footprint = Footprint.of(saved.pages, bytes.size, earlier.summary.author_count(), mended.blocks)
  @author_in_doubt = author
  @pager.commit(saved.link(), recent.chain.link(), replaced)
  @author_in_doubt = none

  // Nothing else changes until now, so a store whose refusal failed still shows what it did.
  @saved_catalog = footprint
  @journal_bytes_counted = counted
  @journal = recent
  @backlog = waiting
  @runs = mended
  @dropped = dropped
  @summary.remove(author)
  @choices = chosen
}
