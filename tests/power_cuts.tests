import tiplog { Entry, Store }
import ./faults { after_each_failed_add }
import ./helpers {
  Model, Phone, Sample, after_power_cut, agrees, entries_of, entry, hand_over, market_day,
  new_phone, summary_of,
}

// Restarts a phone whose battery died as it added a batch, which has to be all there or all absent.
fn recover(edit phone: Phone, edit model: Model, batch: [Entry], seed: Int) {
  expect phone.summary == summary_of(model)
  phone = after_power_cut(phone, seed)
  if phone.summary != summary_of(model) { model.add(batch) }
  expect agrees(edit phone, model) and phone.summary == summary_of(model)
}

test "the battery can die at any operation, and nothing accepted or advertised is lost" {
  set_time_limit(120s)
  var phone = new_phone(), model = Model {}, cuts = 0
  for batch in market_day() {
    for dying in after_each_failed_add(phone, :dead_battery, batch) {
      for seed in 0..3 {
        var revived = copy dying, kept = copy model
        recover(edit revived, edit kept, batch, 3 * cuts + seed)

        // What the cut left behind doesn't get in the way of later work.
        revived.add(batch)
        kept.add(batch)
        while revived.regroup() {}
        revived = after_power_cut(revived)
        expect agrees(edit revived, kept)
      }

      cuts += 1
    }

    phone.add(batch)
    model.add(batch)
  }

  expect cuts > 150
}

test "a commit that an app didn't finish is made durable before the next run advertises it" {
  var phone = new_phone()
  phone.disk().drain_battery_after(each(0..5))
  expect phone.add([entry(1, 1, "a")]) fails :no_power

  // The power comes back without a cut, so the unsynced pages can still be read.
  var disk = phone.close()
  disk.drain_battery_after(1000)
  reopened = Store.open(disk)
  expect after_power_cut(reopened, each(0..16)).summary == reopened.summary
}

test "handovers that are cut short again and again deliver everything" (seed: u16) {
  var sender = new_phone(), receiver = new_phone(), model = Model {}
  for batch in market_day() {
    sender.add(batch)
    model.add(batch)
  }

  for meeting in 0..200 {
    if receiver.summary == sender.summary { break }
    receiver.disk().drain_battery_after((seed + 7 * meeting) % 60)
    _ = hand_over(edit sender, edit receiver) catch :no_power { 0 }
    receiver = after_power_cut(receiver, seed + meeting)
  }

  expect agrees(edit receiver, model)
}

data Attempt { samples: List<Sample>, battery: u8, seed: u8 }

test "a phone with a failing battery agrees with a plain list" (attempts: List<Attempt>) {
  var phone = new_phone(), model = Model {}
  for attempt in attempts {
    batch = entries_of(attempt.samples)
    phone.disk().drain_battery_after(attempt.battery % 32)
    _ = phone.add(batch) catch :no_power {
      recover(edit phone, edit model, batch, attempt.seed)
      continue
    }

    model.add(batch)
    phone.disk().drain_battery_after(10_000)
    expect agrees(edit phone, model)
  }
}
