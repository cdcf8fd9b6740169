// Every kind of fault in one life of a phone, since each can leave something that only the next
// one trips over.

import random
import tiplog { Store }
import ../disk { DiskError, Progress }
import ./helpers { Body, Model, Phone, Sample, agrees, default_journal, entries_of, new_phone }

fn random_sample(edit rng: random.Rng) -> Sample {
  Sample { author: u8(rng.below(3)), number: rng.below(8) + 1, body: Body.all[rng.below(5)] }
}

// Opens the file again, perhaps after a power cut and with a worn root, and with any journal limit.
fn revived(take phone: Phone, edit rng: random.Rng) -> Phone {
  var disk = phone.close()
  if rng.chance(0.5) { disk.restart(rng.below(1 << 30)) }
  disk.drain_battery_after(1_000_000)
  if rng.chance(0.5) { disk.flip_bit(rng.below(4), rng.below(400)) }
  Store.open(disk, rng.below(6) + 1)
}

test "disk errors, power cuts and worn roots together lose nothing" (seed: u16) {
  set_time_limit(120s)
  var rng = random.new(seed), phone = new_phone(default_journal), model = Model {}
  first = entries_of([random_sample(edit rng)])
  phone.add(first)
  model.add(first)

  for _ in 0..25 {
    batch = entries_of(List.filled_by(rng.below(4) + 1, _ => random_sample(edit rng)))
    phone.disk().drain_battery_after(rng.below(40))
    phone.disk().glitch_after(rng.below(40), Progress.all[rng.below(3)])
    is_accepted = {
      phone.add(batch)
      true
    } catch DiskError(_) {
      false
    }

    // A fault that the add didn't reach is put off for good.
    phone.disk().glitch_after(1_000_000)
    advertised = phone.summary
    phone = revived(phone, edit rng)
    if is_accepted or phone.summary != advertised { model.add(batch) }
    expect agrees(edit phone, model)
  }
}
