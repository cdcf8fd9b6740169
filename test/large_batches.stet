// Times a batch that fills many gaps against one of as many tips in order. Both run on this machine
// in the same minute, so its speed doesn't matter.

import tiplog { Entry, Store }
import ../disk { SimulatedDisk }
import ../ranges { Number }

const tips = 300_000

// Work that grows with the square of the tips is many times over this.
const max_slowdown = 10

fn batch_of(number_at: fn(Int) -> Number) -> List<Entry> {
  List.filled_by(tips, i => Entry { author: 1, number: number_at(i), body: [] })
}

fn time_to_add_and_reopen(earlier: [Entry], later: [Entry]) -> Duration {
  start = Clock.monotonic()
  var phone = Store.open(SimulatedDisk.new())
  phone.add(earlier)
  phone.add(later)
  phone = Store.open(phone.close())
  if phone.history(1).size != 2 * tips { panic("the history is incomplete") }
  Clock.monotonic() - start
}

fn main() {
  usual = time_to_add_and_reopen(batch_of(i => i + 1), batch_of(i => tips + i + 1))
  taken = time_to_add_and_reopen(batch_of(i => 2 * i + 1), batch_of(i => 2 * i + 2))
  if taken > usual * max_slowdown {
    panic("filling gaps took {taken}, and tips in order {usual}")
  }
}
