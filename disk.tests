fn page_of(byte: u8) -> List<u8> { List.filled(page_size, byte) }

fn SimulatedDisk.contents(edit self, page: Size) -> List<u8> {
  var into = page_of(0)
  @read(page, edit into)
  into
}

test "a power cut spares synced pages, and may do anything to the others" {
  var outcomes = Set<Text>()
  for seed in 0..40 {
    var disk = SimulatedDisk.new()
    disk.write(0, page_of(1))
    disk.write(1, page_of(1))
    disk.sync()
    disk.write(1, page_of(2))
    expect disk.contents(1) == page_of(2)

    disk.restart(seed)
    expect disk.contents(0) == page_of(1)
    outcomes.add(outcome(disk.contents(1)))
  }

  expect outcomes == Set.of<Text>(["lost", "saved", "torn", "garbled"])
}

fn outcome(page: [u8]) -> Text {
  if page == page_of(1) { return "lost" }
  if page == page_of(2) { return "saved" }
  if page.all(byte => byte is 1 | 2) { "torn" } else { "garbled" }
}

test "a dead battery fails everything until a restart" {
  var disk = SimulatedDisk.new()
  disk.drain_battery_after(1)
  disk.write(0, page_of(1))
  expect disk.sync() fails :no_power
  expect disk.contents(0) fails :no_power

  disk.restart(0)
  expect disk.sync() succeeds
}

test "a file grows with zeros, until the disk is full" {
  var disk = SimulatedDisk.new()
  disk.max_pages = 3
  disk.write(2, page_of(7))
  expect disk.page_count() == 3 and disk.contents(1) == page_of(0)
  expect disk.write(3, page_of(7)) fails :full
}

test "a glitch fails one operation, which may have done some of its work" {
  progress = each(Progress.all)
  mixed = page_of(2)[..progress.bytes].list() + page_of(1)[progress.bytes..].list()
  var disk = SimulatedDisk.new()
  disk.glitch_after(2, progress)
  disk.write(0, page_of(1))
  disk.sync()
  expect disk.write(0, page_of(2)) fails :io_error
  expect disk.contents(0) == mixed

  var into = page_of(1)
  disk.write(0, page_of(2))
  disk.glitch_after(0, progress)
  expect disk.read(0, edit into) fails :io_error
  expect into == mixed

  disk.glitch_after(0, progress)
  expect disk.sync() fails :io_error
  expect disk.saved[0] == mixed and disk.contents(0) == page_of(2)
  disk.sync()
  expect disk.saved[0] == page_of(2)
}
