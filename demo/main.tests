import system { FakeLog, FakeStdout }

test "the demo migrates, catalogs, recalls and repacks" {
  var stdout = FakeStdout.new()
  code = with Console = edit stdout, Log = FakeLog.new() { main() }
  expect code == 0

  printed = stdout.out.utf8_lossy()
  expect printed.contains("migrated runs/1990/ocean.nc\n    and copied runs/1990/air.nc beside it")
  expect printed.contains("That took 0 mounts.")
  expect printed.contains("8 reads took 2 mounts, and recalled 384 KiB.")
  expect printed.contains("Tape 0 has 5120 KiB stale, of 6144.\n  After repacking, it has 0 bytes")
}
