// Saves a store again without its worn pages.

part of tiplog

// The worn pages that a repair saves again from memory. It always saves a new catalog too.
data WornParts { roots: List<Size> = [], has_backlog: Bool = false, has_journal: Bool = false }

// Returns the numbers that lost a tip.
fn Store.find_and_mend_wear(edit self) -> Map<u64, Ranges> {
  // Every read comes first, since a failure among the writes forces a reopening, which wear may
  // stop.
  found = wear.survey(edit @pager, @runs, @backlog)
  planned = patches.plan(edit @pager, @runs, found.remains)
  saved = @read_catalog()
  worn = WornParts {
    roots: @pager.worn_roots(),
    has_backlog: @pager.read_unless_worn(@backlog.chain.link()) is none,
    has_journal: @pager.read_unless_worn(@journal.chain.link()) is none,
  }

  if planned.is_empty() and saved is not none and worn == WornParts {} { return Map() }

  // A lost body can't be taken back out of a digest, so all that's left is counted afresh. The runs
  // have gained nothing since the catalog was saved, so comparing with its summary keeps a later
  // fork from being taken for a loss.
  var counted = take found.readable
  counted.count(@backlog.entries.records(skipped: @backlog.done))
  counted.count(@journal.records(0, @saved_catalog.journal_bytes_counted))
  var left = copy counted
  left.count(@journal.records(@saved_catalog.journal_bytes_counted, @journal.bytes.size))
  lost = if saved is some(earlier) {
    earlier.summary.losses(counted, found.holes)
  } else {
    @summary.losses(left, found.holes)
  }

  @save_repair(counted, left, planned, worn)
  lost
}

// Returns the catalog that's on the disk, or none if it has worn.
fn Store.read_catalog(edit self) -> Catalog? {
  bytes = try @pager.read_unless_worn(@pager.root.catalog)
  catalog.decode(bytes) catch _ { none }
}

// The new catalog counts no more of the journal than the old one did, so that it fits on a full
// disk.
fn Store.save_repair(
  edit self,
  counted: Summary,
  take left: Summary,
  planned: [Patch],
  worn: WornParts,
) {
  claim @must_reopen() == fails
  claim identical(@summary, if fails { old @summary } else { old left })
  claim every author: u64 { @last_number(author) >= (old self).last_number(author) }

  var dropped = copy @dropped
  dropped.retired.add_lost(@summary, left)

  // The root comes first. If both its copies have worn, a power cut would bring back the one
  // before, whose pages may be among the free ones.
  start = @room()
  @pager.begin(start.needs.spare)
  @pager.restore_root(worn.roots)

  var replaced = copy @saved_catalog.chain.pages
  mended = patches.mend(edit @pager, @runs.blocks, planned, edit replaced)
  var backlog_chain = copy @backlog.chain, journal_chain = copy @journal.chain
  if worn.has_backlog {
    @pager.rewrite(edit backlog_chain, @backlog.entries.bytes, edit replaced)
  }

  if worn.has_journal {
    @pager.rewrite(edit journal_chain, @journal.bytes, edit replaced)
  }

  draft = Draft {
    ..@draft(counted),
    backlog_link: backlog_chain.link(),
    blocks: mended.blocks,
    dropped,
  }

  saved = draft.encode().write(edit @pager)

  // Leaving room for these authors' numbers a second time could fail on a full disk.
  retired_in_journal =
    dropped.retired.numbers.count((author, _) => left.has(author) and not counted.has(author))
  later = Needs.of(saved, left.author_count(), @regrouping_room(), retired_in_journal)
  @pager.keep_spare(reserve_after_repair(start, later), replaced)
  @pager.commit(saved.chain.link(), journal_chain.link(), replaced)

  // Nothing in memory changes until now, so a store whose repair failed still shows what it did.
  @saved_catalog = saved
  @journal.move_to(journal_chain)
  @backlog.chain = backlog_chain
  @runs = mended
  @dropped = dropped
  @summary = left
}
