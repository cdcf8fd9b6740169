// Some flash gives io_error for a page that was being written at a power cut, until it's written
// again.

import tiplog { Store }
import ../disk { Disk, DiskError, SimulatedDisk }
import ./helpers { tips }

type Flash {
  inner: SimulatedDisk = SimulatedDisk.new(),
  unsynced: List<Size> = [],  // in the order that they were written
  dead: List<Size> = [],
}

Flash is Disk {
  fn page_count(self) -> Size { @inner.page_count() }

  fn read(edit self, page: Size, edit into: [u8]) {
    @inner.read(page, edit into)
    if @dead.has(page) { fail DiskError.io_error }
  }

  fn write(edit self, page: Size, contents: [u8]) {
    @inner.write(page, contents)
    @unsynced.push(page)
    @dead.retain(each => each != page)
  }

  fn sync(edit self) {
    @inner.sync()
    @unsynced.clear()
  }
}

// Cuts the power, which kills up to so many of the unsynced pages, starting with the last.
fn Flash.restart(edit self, seed: Int, most_killed: Size) {
  @dead.extend(@unsynced.last_items(most_killed))
  @unsynced.clear()
  @inner.restart(seed)
}

const all_pages = 1 << 30

fn after_power_cut(phone: Store<Flash>, seed: Int, most_killed: Size = all_pages) -> Store<Flash> {
  var flash = phone.disk()
  flash.restart(seed, most_killed)
  Store.open(flash)
}

fn flash_with_500_tips() -> Flash {
  var phone = Store.open(Flash {})
  phone.add(tips(1, 1, 500))
  phone.close()
}

test "a store opens with its last commit, whichever pages a power cut leaves unreadable" {
  sound = Store.open(flash_with_500_tips())
  most_killed: Size = each(1, all_pages)
  for operations in 0..1000 {
    var dying = copy sound
    dying.disk().inner.drain_battery_after(operations)
    has_returned = (dying.write(1, "last") == 501) catch :no_power { false }
    for seed in 0..16 {
      var phone = after_power_cut(dying, seed, most_killed)
      held = phone.history(1).size
      expect held == 501 or (held == 500 and not has_returned)
      expect phone.write(1, "next") == held + 1
      phone = after_power_cut(phone, seed)
      expect phone.history(1).size == held + 1
    }

    if has_returned { break }
  }
}

test "one unreadable root page costs nothing, whether or not it comes back by itself" {
  var flash = flash_with_500_tips()
  flash.dead = [each(0, 1, 2, 3)]
  var phone = Store.open(flash)
  expect phone.history(1).size == 500
  expect phone.write(1, "next") == 501

  flash = phone.close()
  flash.dead = each<List<Size>>([], [0], [1], [2], [3])
  phone = Store.open(flash)
  expect phone.history(1).size == 501
}
