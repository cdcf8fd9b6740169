// Some flash gives io_error for a page that was being written at a power cut, until it's written
// again.

import random
import tiplog { Choice, Store }
import ../disk { Disk, DiskError, Progress, SimulatedDisk }
import ./helpers { tips, worn_bit }
import ./layout { layout_of }

type Flash {
  inner: SimulatedDisk = SimulatedDisk.new(),
  unsynced: List<Size> = [],  // in the order that they were written
  dead: List<Size> = [],
  shows_dead_as_zeros: Bool = false,  // as README.md suggests

  // After so many writes, it silently does no more writes or syncs. That stands for a power cut in
  // opening, which wouldn't give the disk back if it failed.
  writes_left: Size? = none,
}

Flash is Disk {
  fn page_count(self) -> Size { @inner.page_count() }

  fn read(edit self, page: Size, edit into: [u8]) {
    @inner.read(page, edit into)
    if not @dead.has(page) { return }
    if @shows_dead_as_zeros { into.fill(0) } else { fail DiskError.io_error }
  }

  fn write(edit self, page: Size, contents: [u8]) {
    if @writes_left is some(left) { @writes_left = Size.of(left - 1) else return }
    @inner.write(page, contents)
    @unsynced.push(page)
    @dead.retain(each => each != page)
  }

  fn sync(edit self) {
    if @writes_left == 0 { return }
    @inner.sync()
    @unsynced.clear()
  }
}

// Cuts the power, which kills up to so many of the unsynced pages, starting with the last.
fn Flash.restart(edit self, seed: Int, most_killed: Size) {
  @dead.extend(@unsynced.last_items(most_killed))
  @unsynced.clear()
  @writes_left = none
  @inner.restart(seed)
}

const all_pages = 1 << 30

fn after_power_cut(phone: Store<Flash>, seed: Int, most_killed: Size = all_pages) -> Store<Flash> {
  var flash = phone.disk()
  flash.restart(seed, most_killed)
  Store.open(flash)
}

fn flash_with_500_tips() -> Flash {
  var phone = Store.open(Flash {})
  phone.add(tips(1, 1, 500))
  phone.close()
}

test "a store opens with its last commit, whichever pages a power cut leaves unreadable" {
  sound = Store.open(flash_with_500_tips())
  most_killed: Size = each(1, all_pages)
  for operations in 0..1000 {
    var dying = copy sound
    dying.disk().inner.drain_battery_after(operations)
    has_returned = (dying.write(1, "last") == 501) catch :no_power { false }
    for seed in 0..16 {
      var phone = after_power_cut(dying, seed, most_killed)
      held = phone.history(1).size
      expect held == 501 or (held == 500 and not has_returned)
      expect phone.write(1, "next") == held + 1
      phone = after_power_cut(phone, seed)
      expect phone.history(1).size == held + 1
    }

    if has_returned { break }
  }
}

test "one unreadable root page costs nothing, whether or not it comes back by itself" {
  var flash = flash_with_500_tips()
  flash.dead = [each(0, 1, 2, 3)]
  var phone = Store.open(flash)
  expect phone.history(1).size == 500
  expect phone.write(1, "next") == 501

  flash = phone.close()
  flash.dead = each<List<Size>>([], [0], [1], [2], [3])
  phone = Store.open(flash)
  expect phone.history(1).size == 501
}

// Makes any kind of change, and counts the tips that author 1 is told are saved.
fn make_change(edit phone: Store<Flash>, edit saved: Int, edit rng: random.Rng) {
  match rng.below(6) {
    0 => _ = phone.regroup()
    1 => _ = phone.repair()
    2 => phone.choose(2, Choice.all[rng.below(3)])
    3 => if phone.choices.of(2) != :refused { phone.add(tips(2, 1, rng.below(200) + 1)) }
    else => saved = phone.write(1, "tip".repeat(rng.below(2000)))
  }
}

test "no power cut locks a farmer out, whatever it interrupts and leaves unreadable" (seed: u16) {
  set_time_limit(120s)
  var rng = random.new(seed), flash = Flash {}, saved = 0
  for _ in 0..60 {
    // This may cut short the first opening of a blank disk, or one that mends a root.
    if rng.chance(0.3) {
      flash.writes_left = rng.below(3)
      flash = Store.open(flash).close()
      flash.restart(rng.below(100), rng.below(4))
    }

    var phone = Store.open(flash)
    held = phone.history(1).size
    expect held == saved or held == saved + 1
    saved = held

    phone.disk().inner.drain_battery_after(rng.below(rng.below(40) + 1))
    {
      for _ in 0..100 { make_change(edit phone, edit saved, edit rng) }
    } catch :no_power {}

    flash = phone.close()
    flash.restart(rng.below(100), rng.below(4))
    if rng.chance(0.3) { flash.dead.clear() }
  }
}

test "an error that comes once loses nothing, even beside a root page that's dead or worn" {
  var flash = flash_with_500_tips()
  page: Size = each(0, 1, 2, 3)
  if each(false, true) { flash.dead = [page] } else { flash.inner.flip_bit(page, worn_bit) }
  progress = each(Progress.all)
  for operations in 0..40 {
    var glitching = copy flash
    glitching.inner.glitch_after(operations, progress)
    var phone = Store.open(glitching) catch :io_error { Store.open(flash) }
    expect phone.history(1).size == 500
  }
}

test "if no root page can be read, opening fails and writes nothing" {
  var flash = flash_with_500_tips()
  flash.dead = [0, 1, 2, 3]

  // The battery lasts for the first sync and the reads, so a write would fail with no_power.
  flash.inner.drain_battery_after(1 + 3 * 4)
  expect Store.open(flash) fails :io_error
}

test "a repair saves an unreadable copy of the newest root again" {
  var phone = Store.open(flash_with_500_tips())
  phone.disk().dead = [layout_of(phone.disk().inner).roots[each(0, 1)]]
  expect phone.repair().is_empty() and phone.disk().dead == []
}

test "any other unreadable page is an io_error, unless the disk shows it as worn" {
  var phone = Store.open(flash_with_500_tips())
  while phone.regroup() {}
  phone.disk().dead = layout_of(phone.disk().inner).pages_with(1, 500)
  expect phone.history(1) fails :io_error
  expect phone.repair() fails :io_error

  phone.disk().shows_dead_as_zeros = true
  expect phone.history(1) fails :damaged(_)
  expect phone.repair().keys() == [1] and phone.history(1).size >= 460
}
