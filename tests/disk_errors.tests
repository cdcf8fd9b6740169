// A disk that gives an io_error and then works again. Unlike a dead battery, that leaves the store
// open, with whatever the failed call had done to its memory.

import tiplog { Entry }
import ../disk { Progress }
import ./helpers {
  Model, Phone, after_power_cut, agrees, entry, market_day, new_phone, reopened, summary_of,
}

// Returns the phone after an add in which one operation failed, or none if the add needs no more
// than those before it.
fn after_failed_add(phone: Phone, batch: [Entry], operations: Size, progress: Progress) -> Phone? {
  var failed = copy phone
  failed.disk().glitch_after(operations, progress)
  _ = failed.add(batch) catch :io_error { return failed }
  none
}

// Whether the operation that an add makes after so many others is a read.
fn is_read(phone: Phone, batch: [Entry], operations: Size) -> Bool {
  reads_within(phone, batch, operations + 1) > reads_within(phone, batch, operations)
}

fn reads_within(phone: Phone, batch: [Entry], operations: Size) -> Int {
  var dying = copy phone
  dying.disk().drain_battery_after(operations)
  _ = dying.add(batch) catch :no_power {}
  dying.disk().page_reads
}

test "after a failed write or sync, a store shows what it had, and writes nothing more" {
  set_time_limit(120s)
  progress = each(Progress.all)
  var phone = new_phone(), model = Model {}, failures = 0
  for batch in market_day() {
    for operations in 0..1000 {
      var failed = after_failed_add(phone, batch, operations, progress) else break
      expect failed.summary == phone.summary and agrees(edit failed, model)
      if is_read(phone, batch, operations) { continue }

      writes = failed.disk().page_writes
      expect failed.add([entry(9, 1, "news")]) fails :must_reopen
      expect not (failed.regroup() catch :must_reopen { false })
      expect failed.disk().page_writes == writes and agrees(edit failed, model)
      failures += 1
    }

    phone.add(batch)
    model.add(batch)
  }

  expect failures > 150
}

test "after any disk error, reopening finds all of the batch or none, and the store carries on" {
  set_time_limit(120s)
  progress = each(Progress.all)
  var phone = new_phone(), model = Model {}, turned_up = 0
  for batch in market_day() {
    var with_batch = copy model
    with_batch.add(batch)
    for operations in 0..1000 {
      failed = after_failed_add(phone, batch, operations, progress) else break
      for is_cut in [false, true] {
        var revived = if is_cut { after_power_cut(failed, operations) } else { reopened(failed) }
        has_batch = revived.summary != phone.summary
        if has_batch { turned_up += 1 }
        expect agrees(edit revived, if has_batch { with_batch } else { model })
        expect after_power_cut(revived, operations).summary == revived.summary

        revived.add(batch)
        expect after_power_cut(revived).summary == summary_of(with_batch)
      }
    }

    phone.add(batch)
    model = with_batch
  }

  expect turned_up > 10
}
