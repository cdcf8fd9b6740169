// Runs a store that's too large for the other tests: its catalog takes many pages, and its journal
// grows with the runs. The battery dies every few thousand disk operations.

import random
import tiplog { Entry, Key, Store }
import ../disk { DiskError, SimulatedDisk, page_size }
import ./shared/phones { Phone, recharged }

const authors = 500
const tips_each = 400
const tip_size = 100
const pages_each = (tips_each * tip_size).ceil_div(page_size)

fn body_of(key: Key) -> List<u8> { "{key.author}/{key.number}".pad_end(tip_size).into_bytes() }

fn scattered_phone() -> Phone {
  var keys = List.filled_by(authors * tips_each, i => Key {
    author: u64(i % authors),
    number: i / authors + 1,
  })

  var rng = random.new(1), phone = Store.open(SimulatedDisk.new())
  rng.shuffle(edit keys)

  phone.disk().drain_battery_after(1000)
  for chunk in keys.chunks(100) {
    batch = chunk.map(key => Entry { author: key.author, number: key.number, body: body_of(key) })
    loop {
      _ = phone.add(batch) catch DiskError.no_power {
        phone = recharged(phone, rng.below(1 << 30))
        phone.disk().drain_battery_after(rng.below(5000))
        continue
      }

      break
    }
  }

  recharged(phone, 0)
}

fn main() {
  var phone = scattered_phone()
  for author in reverse u64(0)..authors {
    before = phone.disk().page_reads
    tips = phone.history(author)
    reads = phone.disk().page_reads - before
    if reads > pages_each * 4 / 3 + 2 { panic("a history took {reads} page reads") }
    if tips.size != tips_each { panic("a history has only {tips.size} tips") }
    for tip in tips {
      if tip.content != :single(body_of(Key { author, number: tip.number })) {
        panic("a tip has changed")
      }
    }
  }

  pages = phone.disk().page_count()
  if pages > authors * pages_each * 3 / 2 { panic("the file has grown to {pages} pages") }
}
