#!/bin/sh
# The package's own code only ever uses the simulated disk, so this app brings another.
set -eu
. test/new_app.inc

start_app own_disk
cat >src/main.stet <<'STET'
import market/tiplog { Entry, Store }
import market/tiplog/disk { Disk, page_size }

type MemoryDisk { pages: List<List<u8>> = [] }

MemoryDisk is Disk {
  fn page_count(self) -> Size { @pages.size }

  fn read(edit self, page: Size, edit into: [u8]) { into.copy_from(@pages[page]) }

  fn write(edit self, page: Size, contents: [u8]) {
    while @pages.size <= page { @pages.push(List.filled(page_size, u8(0))) }
    @pages[page].copy_from(contents)
  }

  fn sync(edit self) {}
}

fn main() {
  var store = Store.open(MemoryDisk {})
  store.add([Entry { author: 7, number: 1, body: "Sprout the seed.".bytes }])
  for tip in store.history(7) {
    :single(body) = tip.content else panic("the tip has forked")
    Console.print("{tip.number}. {body.utf8_lossy()}")
  }
}
STET
passes add "$package" "$name"
app_prints "1. Sprout the seed."
passes prove deps
