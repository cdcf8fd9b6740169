import system { FakeLog, FakeStdout }

test "Mateo loses a handover, catches up, and keeps both sides of a fork" {
  var stdout = FakeStdout.new()
  code = with Console = edit stdout, Log = FakeLog.new() { main() }
  story = stdout.out.utf8_lossy()
  expect code == 0
  expect story.contains("the disk has no power") and story.contains("Waiting for 2 to 3")
  expect story.count("2. (in conflict)") == 2 and story.count("4. Rest the field") == 2
}
