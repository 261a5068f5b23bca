import system { FakeLog, FakeStdout }

test "the first example prints what its comments say" {
  var stdout = FakeStdout.new()
  code = with Console = edit stdout, Log = FakeLog.new() { main() }
  expect code == 0
  expect stdout.out.utf8_lossy() == "runs/1990/ocean.nc\n0 bytes short\n1028 KiB\n"
}
