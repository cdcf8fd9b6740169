// What a store needs from the file that it lives in, and a simulation of one whose battery can die.

pub module

import random

pub const page_size = 4096
const sector_size = 512

pub type DiskError = no_power | full | io_error

DiskError is Shown {
  fn text(self) -> Text {
    match self {
      :no_power => "the disk has no power"
      :full => "the disk is full"
      :io_error => "the disk reported an error"
    }
  }
}

// One file, which is read and written in pages of page_size bytes.
//
// A read sees every earlier write, and a sync that succeeds makes every earlier write durable. A
// power cut may do anything to a page that has been written since the last such sync, but has to
// leave the other pages alone.
pub trait Disk: Owned {
  page_count(self) -> Size

  // The page is below page_count().
  read(edit self, page: Size, edit into: [u8]) fails DiskError
    require into.size == page_size

  // A write past the end makes the file longer.
  write(edit self, page: Size, contents: [u8]) fails DiskError
    require contents.size == page_size

  sync(edit self) fails DiskError
}

pub type SimulatedDisk {
  saved: List<List<u8>> = [],
  unsynced: Map<Int, List<u8>> = Map(),
  length: Size = 0,       // in pages, including those that aren't synced
  battery: Size? = none,  // how many more operations will work, if it's running out
  pub max_pages: Size? = none,
  pub readonly page_reads: Int = 0,
  pub readonly page_writes: Int = 0,
  pub readonly syncs: Int = 0,
}

pub fn SimulatedDisk.new() -> SimulatedDisk { SimulatedDisk {} }

// Lets this many more reads, writes and syncs work. The rest fail, until the next restart.
pub fn SimulatedDisk.drain_battery_after(edit self, operations: Size) { @battery = operations }

// Cuts the power and restores it. The seed decides whether each unsynced page is saved, lost, torn
// between its old and new sectors, or garbled.
pub fn SimulatedDisk.restart(edit self, seed: Int) {
  var rng = random.new(seed)
  for page, contents in replace(edit @unsynced, Map()) {
    match rng.below(4) {
      0 => {}
      1 => saved_page(edit @saved, page).copy_from(contents)
      2 => tear(edit saved_page(edit @saved, page), contents, edit rng)
      else => saved_page(edit @saved, page).copy_from(rng.bytes(page_size))
    }
  }

  @length = @saved.size
  @battery = none
}

// Flips one bit of a saved page, as worn flash might.
pub fn SimulatedDisk.flip_bit(edit self, page: Size, bit: Size) {
  require page < @saved.size, bit < 8 * page_size

  @saved[page][bit / 8] ^= u8(1) << (bit % 8)
}

pub SimulatedDisk is Disk {
  fn page_count(self) -> Size { @length }

  fn read(edit self, page: Size, edit into: [u8]) {
    if page >= @length { panic("read past the end of the file") }
    @use_battery()
    @page_reads += 1
    if @unsynced.get(page) is some(contents) {
      into.copy_from(contents)
    } else if @saved.get(page) is some(contents) {
      into.copy_from(contents)
    } else {
      into.fill(0)
    }
  }

  fn write(edit self, page: Size, contents: [u8]) {
    @use_battery()
    if @max_pages is some(limit) and page >= limit { fail :full }
    @page_writes += 1
    @unsynced[page] = copy contents
    @length = max(@length, page + 1)
  }

  fn sync(edit self) {
    @use_battery()
    @syncs += 1
    for page, contents in @unsynced { saved_page(edit @saved, page).copy_from(contents) }
    @unsynced.clear()
  }
}

fn SimulatedDisk.use_battery(edit self) {
  left = @battery else return
  if left == 0 { fail DiskError.no_power }
  @battery = left - 1
}

// Returns a page to change, after growing the file with zeros to reach it.
fn saved_page(edit saved: List<List<u8>>, page: Int) -> edit List<u8> {
  while saved.size <= page { saved.push(List.filled(page_size, u8(0))) }
  saved[page]
}

fn tear(edit page: [u8], contents: [u8], edit rng: random.Rng) {
  for at in 0..page_size by sector_size {
    if rng.chance(0.5) {
      page[at..at + sector_size].copy_from(contents[at..at + sector_size])
    }
  }
}
