// A disk that gives an io_error and then works again. Unlike a dead battery, that leaves the store
// open, with whatever the failed call had done to its memory.

import tiplog { Entry, FileError, OutOfNumbers, Receipt, Refused }
import ../disk { DiskError, Progress }
import ./faults { after_each_failed_add, after_each_failure }
import ./helpers {
  Model, Phone, after_power_cut, agrees, entry, market_day, new_phone, parcels, reopened, shown,
  summary_of,
}

// Whether the operation that an add makes after so many others is a read.
fn is_read(phone: Phone, batch: [Entry], operations: Size) -> Bool {
  reads_within(phone, batch, operations + 1) > reads_within(phone, batch, operations)
}

fn reads_within(phone: Phone, batch: [Entry], operations: Size) -> Int {
  var dying = copy phone
  dying.disk().drain_battery_after(operations)
  _ = dying.add(batch) catch :no_power {}
  dying.disk().page_reads
}

test "after an add has failed, the next is refused until the store is reopened" {
  var phone = new_phone()
  phone.add([entry(7, 1, "a")])
  phone.disk().glitch_after(0, :nothing)
  expect phone.add([entry(7, 2, "b")]) fails :io_error

  writes = phone.disk().page_writes
  expect phone.add([entry(7, 3, "c")]) fails :must_reopen
  expect phone.disk().page_writes == writes and shown(phone.history(7)) == "1:a"

  phone = reopened(phone)
  phone.add([entry(7, 2, "b")])
  phone.add([entry(7, 3, "c")])
  expect shown(phone.history(7)) == "1:a 2:b 3:c"
}

test "after a failed write or sync, a store shows what it had, and writes nothing more" {
  set_time_limit(120s)
  progress = each(Progress.all)
  var phone = new_phone(), model = Model {}, failures = 0
  for batch in market_day() {
    var left = after_each_failed_add(phone, :glitch(progress), batch)
    for operations, edit failed in left {
      expect failed.summary == phone.summary and agrees(edit failed, model)
      if is_read(phone, batch, operations) { continue }

      writes = failed.disk().page_writes
      expect failed.add([entry(9, 1, "news")]) fails :must_reopen
      expect not (failed.regroup() catch :must_reopen { false })
      expect failed.disk().page_writes == writes and agrees(edit failed, model)
      failures += 1
    }

    phone.add(batch)
    model.add(batch)
  }

  expect failures > 150
}

test "after any disk error, reopening finds all of the batch or none, and the store carries on" {
  set_time_limit(120s)
  progress = each(Progress.all)
  var phone = new_phone(), model = Model {}, turned_up = 0
  for batch in market_day() {
    var with_batch = copy model
    with_batch.add(batch)
    for operations, failed in after_each_failed_add(phone, :glitch(progress), batch) {
      for is_cut in [false, true] {
        var revived = if is_cut { after_power_cut(failed, operations) } else { reopened(failed) }
        has_batch = revived.summary != phone.summary
        if has_batch { turned_up += 1 }
        expect agrees(edit revived, if has_batch { with_batch } else { model })
        expect after_power_cut(revived, operations).summary == revived.summary

        revived.add(batch)
        expect after_power_cut(revived).summary == summary_of(with_batch)
      }
    }

    phone.add(batch)
    model = with_batch
  }

  expect turned_up > 10
}

// Every entry of a market day is in the runs, so that finding one takes a read. If is_cache_warm, a
// block has been read already.
fn after_market_day(is_cache_warm: Bool) -> (Phone, Model) {
  var phone = new_phone(), model = Model {}
  for batch in market_day() {
    phone.add(batch)
    model.add(batch)
  }

  while phone.regroup() {}
  if is_cache_warm { _ = phone.history(2) }
  (phone, model)
}

// Returns the phone that's left by failing each read of some work that only reads.
fn after_each_failed_read(
  phone: Phone,
  work: fn(edit Phone) fails Refused | OutOfNumbers | DiskError | FileError,
) -> List<Phone> {
  var trial = copy phone
  work(edit trial)
  reads = trial.disk().page_reads - phone.disk().page_reads
  failures = after_each_failure(phone, :glitch(each(Progress.all)), work)
  expect failures.size == reads and reads >= 10
  failures
}

test "after a failed read, a history is right from whichever number it's tried again" {
  (phone, model) = after_market_day(is_cache_warm: each(false, true))
  expected = model.history(1)
  for failed in after_each_failed_read(phone, (edit failing) => { _ = failing.history(1) }) {
    for at, tip in expected {
      var retried = copy failed
      expect retried.history(1, from: tip.number) == expected[at..]
    }
  }
}

test "after a failed read, an add still tells repeats from new versions" {
  (phone, model) = after_market_day(is_cache_warm: each(false, true))
  for failed in after_each_failed_read(phone, (edit failing) => { failing.add(model.entries) }) {
    for held in model.entries {
      var retried = copy failed
      expect retried.add([held, entry(9, 1, "news")]) == Receipt { added: 1, repeated: 1 }
    }
  }
}

test "after a failed read, a handover goes on with the same parcels" {
  (phone, _) = after_market_day(is_cache_warm: each(false, true))
  max_bytes: Size = each(0, 20_000)
  progress = each(Progress.all)
  var trial = copy phone
  expected = parcels(edit trial, new_phone(), max_bytes)

  for operations in 0..trial.disk().page_reads - phone.disk().page_reads {
    var sender = copy phone, sent = List<List<u8>>(), failures = 0
    var plan = sender.plan_handover(new_phone().advertisement())
    sender.disk().glitch_after(operations, progress)
    while failures <= 1 {
      parcel = sender.next_parcel(edit plan, max_bytes) catch :io_error {
        failures += 1
        continue
      }

      sent.push(parcel else break)
    }

    expect failures == 1 and sent == expected
  }
}
