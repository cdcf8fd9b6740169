// What a store needs from the file that it lives in, and a simulation of one whose battery can die.

pub module

import random

pub const page_size = 4096
const sector_size = 512

pub type DiskError = no_power | full | io_error

DiskError is Shown {
  fn text(self) -> Text {
    match self {
      :no_power => "the disk has no power"
      :full => "the disk is full"
      :io_error => "the disk reported an error"
    }
  }
}

// One file, which is read and written in pages of page_size bytes.
//
// A read sees every earlier write, and a sync that succeeds makes every earlier write durable. A
// power cut may do anything to a page that has been written since the last such sync, but has to
// leave the other pages alone. A call that fails may have done part of its work, so it may have
// changed the page that it was writing, or the buffer that it was reading into. README.md says what
// to do about a page that can never be read.
pub trait Disk: Owned {
  page_count(self) -> Size

  // The page is below page_count().
  read(edit self, page: Size, edit into: [u8]) fails DiskError
    require into.size == page_size

  // A write past the end makes the file longer. The store keeps room back as pages inside the
  // file, so only such a write should fail with `full`.
  write(edit self, page: Size, contents: [u8]) fails DiskError
    require contents.size == page_size

  sync(edit self) fails DiskError
}

// How much of its work an operation does before it reports an io_error.
pub table Progress | bytes: Size {
  nothing          | 0
  half             | page_size / 2
  everything       | page_size
}

data Glitch { operations_before: Size, progress: Progress }

pub type SimulatedDisk {
  saved: List<List<u8>> = [],
  unsynced: Map<Int, List<u8>> = Map(),
  length: Size = 0,       // in pages, including those that aren't synced
  battery: Size? = none,  // how many more operations will work, if it's running out
  glitch: Glitch? = none,
  pub max_pages: Size? = none,
  pub readonly page_reads: Int = 0,
  pub readonly page_writes: Int = 0,
  pub readonly syncs: Int = 0,
}

pub fn SimulatedDisk.new() -> SimulatedDisk { SimulatedDisk {} }

// Lets this many more reads, writes and syncs work. The rest fail, until the next restart.
pub fn SimulatedDisk.drain_battery_after(edit self, operations: Size) { @battery = operations }

// Lets this many more reads, writes and syncs work. The next one fails with io_error, and the rest
// work again.
pub fn SimulatedDisk.glitch_after(edit self, operations: Size, progress: Progress = :nothing) {
  @glitch = Glitch { operations_before: operations, progress }
}

// Cuts the power and restores it. The seed decides whether each unsynced page is saved, lost, torn
// between its old and new sectors, or garbled.
pub fn SimulatedDisk.restart(edit self, seed: Int) {
  var rng = random.new(seed)
  for page, contents in replace(edit @unsynced, Map()) {
    match rng.below(4) {
      0 => {}
      1 => saved_page(edit @saved, page).copy_from(contents)
      2 => tear(edit saved_page(edit @saved, page), contents, edit rng)
      else => saved_page(edit @saved, page).copy_from(rng.bytes(page_size))
    }
  }

  @length = @saved.size
  @battery = none
  @glitch = none
}

// Flips one bit of a saved page, as worn flash might.
pub fn SimulatedDisk.flip_bit(edit self, page: Size, bit: Size) {
  require page < @saved.size, bit < 8 * page_size

  @saved[page][bit / 8] ^= u8(1) << (bit % 8)
}

pub SimulatedDisk is Disk {
  fn page_count(self) -> Size { @length }

  fn read(edit self, page: Size, edit into: [u8]) {
    if page >= @length { panic("read past the end of the file") }
    @use_battery()
    if @due_glitch() is some(progress) {
      @load(page, edit into[..progress.bytes])
      fail :io_error
    }

    @page_reads += 1
    @load(page, edit into)
  }

  fn write(edit self, page: Size, contents: [u8]) {
    @use_battery()
    if @max_pages is some(limit) and page >= limit { fail :full }
    if @due_glitch() is some(progress) {
      var torn = List.filled(page_size, u8(0))
      @load(page, edit torn)
      torn[..progress.bytes].copy_from(contents[..progress.bytes])
      if progress != :nothing { @store(page, torn) }
      fail :io_error
    }

    @page_writes += 1
    @store(page, copy contents)
  }

  fn sync(edit self) {
    @use_battery()
    if @due_glitch() is some(progress) {
      @save_unsynced(progress)
      fail :io_error
    }

    @syncs += 1
    @save_unsynced(:everything)
    @unsynced.clear()
  }
}

// Copies as much of a page as fits.
fn SimulatedDisk.load(self, page: Size, edit into: [u8]) {
  if @unsynced.get(page) is some(contents) {
    into.copy_from(contents[..into.size])
  } else if @saved.get(page) is some(contents) {
    into.copy_from(contents[..into.size])
  } else {
    into.fill(0)
  }
}

fn SimulatedDisk.store(edit self, page: Size, take contents: List<u8>) {
  @unsynced[page] = contents
  @length = max(@length, page + 1)
}

fn SimulatedDisk.save_unsynced(edit self, progress: Progress) {
  if progress == :nothing { return }
  for page, contents in @unsynced {
    saved_page(edit @saved, page)[..progress.bytes].copy_from(contents[..progress.bytes])
  }
}

// Counts an operation, and if it's the one that has to fail, returns how far it gets.
fn SimulatedDisk.due_glitch(edit self) -> Progress? {
  Glitch { operations_before, progress } = try @glitch.take()
  if operations_before == 0 { return progress }
  @glitch_after(operations_before - 1, progress)
  none
}

fn SimulatedDisk.use_battery(edit self) {
  left = @battery else return
  if left == 0 { fail DiskError.no_power }
  @battery = left - 1
}

// Returns a page to change, after growing the file with zeros to reach it.
fn saved_page(edit saved: List<List<u8>>, page: Int) -> edit List<u8> {
  while saved.size <= page { saved.push(List.filled(page_size, u8(0))) }
  saved[page]
}

fn tear(edit page: [u8], contents: [u8], edit rng: random.Rng) {
  for at in 0..page_size by sector_size {
    if rng.chance(0.5) {
      page[at..at + sector_size].copy_from(contents[at..at + sector_size])
    }
  }
}
