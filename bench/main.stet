// Times a store of 100-byte tips that arrive in random order, 100 at a time, and counts its pages.
// The arguments are the number of authors, and the number of tips by each.

import random
import tiplog { Entry, Key, Store }
import ../disk { SimulatedDisk }

type Phone = Store<SimulatedDisk>

const tip_size = 100
const batch_size = 100

fn measure<E>(title: Str, edit phone: Phone, work: fn(edit Phone) fails E) fails E {
  reads = phone.disk().page_reads
  writes = phone.disk().page_writes
  start = Clock.monotonic()
  work(edit phone)
  elapsed = Clock.monotonic() - start
  disk = phone.disk()
  counts = "{disk.page_reads - reads} reads, {disk.page_writes - writes} writes"
  Console.print("{title}: {elapsed.ms()} ms, {counts}, file of {disk.page_count()} pages")
}

fn add_scattered(edit phone: Phone, authors: Size, tips_each: Size) {
  var keys = List.filled_by(authors * tips_each, i => Key {
    author: u64(i % authors),
    number: i / authors + 1,
  })

  var rng = random.new(1)
  rng.shuffle(edit keys)
  for batch in keys.chunks(batch_size) {
    phone.add(batch.map(key => Entry {
      author: key.author,
      number: key.number,
      body: rng.bytes(tip_size),
    }))
  }
}

fn read_histories(edit phone: Phone, tips_each: Size) {
  // Going backward keeps one history from finding its first page left in memory by the last.
  for author in reverse phone.summary.authors() {
    if phone.history(author).size != tips_each { panic("a history is incomplete") }
  }
}

fn main() -> u8 {
  [authors, tips_each] = Env.args().filter_map(arg => Size.of(try arg.to_int())) else {
    Log.line("usage: bench AUTHORS TIPS_EACH")
    return 2
  }

  var phone = Store.open(SimulatedDisk.new()), neighbor = Store.open(SimulatedDisk.new())
  measure("add", edit phone, (edit store) => add_scattered(edit store, authors, tips_each))
  measure("reopen", edit phone, (edit store) => {
    store = Store.open(replace(edit store.disk(), SimulatedDisk.new()))
  })

  measure("read every history", edit phone, (edit store) => read_histories(edit store, tips_each))
  measure("hand everything over", edit neighbor, (edit store) => {
    var plan = phone.plan_handover(store.advertisement())
    while phone.next_parcel(edit plan) is some(parcel) { store.receive(parcel) }
  })

  if neighbor.summary != phone.summary { panic("the handover is incomplete") }
  Console.print("advertisement: {phone.advertisement().size} bytes")
  0
}
