import random
import ../disk { SimulatedDisk }

fn noise(size: Size) -> List<u8> { random.new(size).bytes(size) }

// Replaces the catalog, which these tests treat as the file's only contents.
fn save(edit pager: Pager<SimulatedDisk>, bytes: [u8]) {
  (replaced, _) = pager.read(pager.root.catalog)
  pager.begin()
  chain = pager.write(bytes)
  pager.commit(chain.link(), Link {}, replaced.pages)
}

fn load(disk: SimulatedDisk) -> List<u8> {
  var pager = Pager.open(disk)
  pager.read(pager.root.catalog).1
}

fn pager_with(bytes: [u8]) -> Pager<SimulatedDisk> {
  var pager = Pager.open(SimulatedDisk.new())
  save(edit pager, bytes)
  pager
}

test "bytes of any size read back" {
  bytes = noise(each(0, 1, payload_size - 1, payload_size, payload_size + 1, 3 * payload_size))
  expect load(pager_with(bytes).disk) == bytes
}

test "a chain can be continued" {
  var pager = Pager.open(SimulatedDisk.new())
  pager.begin()
  first = pager.write("plant ")
  second = pager.write("deep", first.link())
  (whole, bytes) = pager.read(second.link())
  expect bytes == "plant deep".bytes and whole.pages == first.pages + second.pages
}

test "a root of any size reads back, and one in another format isn't taken for it" (root: Root) {
  var page = List.filled(page_size, u8(0))
  store_root(edit page, root)
  expect load_root(page) == root

  page[..8].copy_from("tiplog/2")
  page.store_le64(root_body_size, xxh64(page[..root_body_size]))
  expect load_root(page) is none
}

test "a page that overstates its payload is reported, even with the right checksum" {
  var pager = pager_with("frost"), page = List.filled(page_size, u8(0))
  page.store_le16(link_size, payload_size + 1)
  pager.disk.write(4, page)
  expect pager.read(Link { page: 4, checksum: xxh64(page) }) fails :damaged(4)
}

test "a page in use can't be a root, be past the end, or be in two places" {
  var pager = pager_with("frost")
  expect pager.free_all_except([3]) fails :damaged(3)
  expect pager.free_all_except([5]) fails :damaged(5)
  expect pager.free_all_except([4, 4]) fails :damaged(4)
}

test "a power cut leaves the old state or the new one" {
  var pager = pager_with(noise(5000))
  save(edit pager, noise(6000))
  pager.disk.drain_battery_after(each(0..9))
  var was_saved = true
  save(edit pager, noise(7000)) catch _ { was_saved = false }

  pager.disk.restart(each(0..20))
  found = load(pager.disk)
  expect found == noise(7000) or (not was_saved and found == noise(6000))
}

test "a disk whose first root was torn opens as blank" {
  var disk = SimulatedDisk.new()
  disk.write(0, noise(page_size))
  disk.write(1, noise(page_size))
  expect load(disk) == []

  disk.write(2, noise(page_size))
  expect load(disk) fails :unrecognized
}

test "a worn root loses nothing, and any other worn page is reported" {
  var pager = pager_with("frost")
  pager.disk.flip_bit(each(0..4), 70)
  expect load(pager.disk) == "frost".bytes

  pager.disk.flip_bit(4, each(0, 130, 150, 8 * page_size - 1))
  expect load(pager.disk) fails :damaged(4)
}

test "opening restores a root's missing copy, and otherwise writes nothing" {
  var pager = pager_with("frost")
  expect Pager.open(pager.disk).disk.page_writes == pager.disk.page_writes

  (first, second) = each((2, 3), (3, 2))
  pager.disk.flip_bit(first, 70)
  var disk = Pager.open(pager.disk).disk
  disk.restart(each(0..4))
  disk.flip_bit(second, 70)
  expect load(disk) == "frost".bytes
}

test "a power cut as a root is being restored spares its only copy" {
  var pager = pager_with("frost")
  pager.disk.flip_bit(each(2, 3), 70)

  // Opening syncs, reads four roots, writes one and syncs again.
  pager.disk.drain_battery_after(each(0..7))
  expect pager.recover() fails :no_power
  pager.disk.restart(each(0..20))
  expect load(pager.disk) == "frost".bytes
}

test "a blank disk's first root has two copies, wherever the power failed" {
  disk = SimulatedDisk.new()
  var pager = Pager { disk, root: Root {}, end: root_pages, buffer: noise(page_size) }
  pager.disk.drain_battery_after(each(0..4))
  expect pager.recover() fails :no_power
  pager.disk.restart(each(0..20))
  pager = Pager.open(pager.disk)
  expect pager.read_roots().roots == [Root {}, Root {}]
}

test "replaced pages are reused" {
  var pager = pager_with("first")
  for _ in 0..20 { save(edit pager, noise(100)) }
  expect pager.disk.page_count() == root_pages + 2

  var reopened = Pager.open(pager.disk)
  reopened.free_all_except([pager.root.catalog.page])
  save(edit reopened, "last")
  expect reopened.disk.page_count() == root_pages + 2
}

test "spare pages are used only on a full disk, and a change fails if it can't give them back" {
  var pager = pager_with("first")
  reserve = Reserve { required: 2, wanted: 2 }
  pager.restore_spare(reserve)
  pager.begin(spare: 2)
  expect pager.write("frost").pages == [7]

  pager.disk.max_pages = 8
  expect pager.write("hail").pages == [6]
  expect pager.keep_spare(reserve, replaced: [4]) succeeds
  expect pager.keep_spare(reserve) fails :full
  expect pager.keep_spare(Reserve { required: 1, wanted: 2 }) succeeds
}

test "nothing more is written after a change fails" {
  var pager = pager_with("first")
  pager.disk.max_pages = 5
  expect save(edit pager, "second") fails :full
  pager.disk.max_pages = none
  expect save(edit pager, "third") fails :must_reopen
}
