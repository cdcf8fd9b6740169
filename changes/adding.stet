// Sifts the repeats out of a batch, and appends the rest to the journal.

part of tiplog

fn Store.add_records(edit self, take batch: List<Record>) -> Receipt {
  claim if fails { identical(@summary, old @summary) }
  claim if succeeds { has_gained(old @summary, @summary, old batch) }
  claim if (old self).must_reopen() { @must_reopen() }

  offered = batch.size
  batch.sort_with((a, b) => a.key < b.key or (a.key == b.key and a.body < b.body))
  batch.dedup()
  prove every record in old batch { has_key(batch, record.key) }
  prove every record in batch { has_key(old batch, record.key) }

  News { fresh, forked } = @news_in(batch)
  if not fresh.is_empty() { @append(fresh) }
  Receipt { added: fresh.size, repeated: offered - fresh.size, forked }
}

// The records of a batch that aren't held yet, and the numbers that they fork.
data News { fresh: List<Record>, forked: List<Key> }

// The batch is sorted, and has no repeats.
fn Store.news_in(edit self, batch: [Record]) -> News {
  from batch

  claim identical(@summary, old @summary) and @must_reopen() == (old self).must_reopen()
  claim if succeeds {
    every record in result.fresh { has_key(batch, record.key) }
  }

  claim if succeeds {
    every record in batch {
      @summary.holds(record.key.author, record.key.number) or has_key(result.fresh, record.key)
    }
  }

  var fresh = List<Record>(), forked = List<Key>()
  groups = batch.chunks_by(record => record.key)
  prove every record in batch {
    any group in groups { group.has(record) }
  }

  prove every group in groups {
    every record in group { record.key == group[0].key and has_key(batch, record.key) }
  }

  for at, rivals in groups {
    invariant every group in groups[..at] {
      @summary.holds(group[0].key.author, group[0].key.number) or has_key(fresh, group[0].key)
    }

    key = rivals[0].key
    known = if @summary.of(key.author).held.has(key.number) { @versions(key) } else { [] }
    before = fresh.size
    spec earlier = fresh
    for record in rivals {
      invariant fresh.size >= before and fresh[..before] == earlier

      if not has_sorted(known, record.body) { fresh.push(record) }
    }

    gained = fresh.size - before
    if gained > 0 and known.size + gained > 1 { forked.push(key) }
  }

  News { fresh, forked }
}

fn has_sorted(bodies: [List<u8>], body: [u8]) -> Bool {
  at = bodies.partition_point(each => each[..] < body)
  at < bodies.size and bodies[at] == body
}

fn Store.append(edit self, fresh: [Record]) {
  claim if fails { identical(@summary, old @summary) }
  claim if succeeds { has_counted(old @summary, @summary, fresh) }
  claim identical(@dropped.retired, old @dropped.retired)
  claim if succeeds { not @must_reopen() }
  claim if fails FileError.damaged(_) { @must_reopen() == (old self).must_reopen() }
  claim if (old self).must_reopen() { fails and identical(self, old self) }

  // This comes first, so that a batch isn't saved by a call that then fails in regrouping.
  while @is_regrouping_due() { @regroup_step() }

  var bytes = List<u8>()
  records.encode(fresh, edit bytes)
  slots = records.decode(bytes) catch _ { panic("a batch's own encoding doesn't decode") }

  authors = @summary.author_count_with(fresh)
  pages = @write_batch(bytes, @needs_with_batch(bytes, slots, authors)) catch DiskError.full {
    // The file is now as long as it can be, so only regrouping can free more pages.
    @pager.abandon()
    length = bytes.size.ceil_div(payload_size)
    while not @is_regrouped()
        and @pager.free_count() < length + @needs_with_batch(bytes, slots, authors).all() {
      @regroup_step()
    }

    @write_batch(bytes, @needs_with_batch(bytes, slots, authors))
  }

  @pager.commit(@pager.root.catalog, pages.link(), [])

  // Nothing from here on may fail, since the commit has let the store accept changes again.
  @journal.extend(pages, bytes, slots)
  @summary.count(fresh)
}

// Does all of appending a batch but its commit.
fn Store.write_batch(edit self, bytes: [u8], later: Needs) -> Chain {
  @pager.begin(later.all())
  pages = @pager.write(bytes, @journal.chain.link())
  @pager.keep_spare(reserve_after_batch(later))
  pages
}

spec fn has_key(batch: [Record], key: Key) -> Bool {
  any record in batch { record.key == key }
}

// Whether the later summary holds just the earlier one's numbers and the batch's.
spec fn has_gained(earlier: Summary, later: Summary, batch: [Record]) -> Bool {
  every author: u64 {
    every number: Int {
      is_offered = any record in batch {
        record.key.author == author and record.key.number == number
      }

      later.holds(author, number) == (is_offered or earlier.holds(author, number))
    }
  }
}
