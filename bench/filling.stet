// Fills archives through a small disk as README.md advises, and checks that each takes seconds.
import hsm { Config, FileSystem, Request }
import ../demo/room { write_making_room }

const disk_size = 4_000_000
const file_count = 200_000
const limit = 10s

// The files are written an hour apart.
data Situation { files_per_folder: Size, copies: Size, min_idle: Duration }

fn hour(number: Int) -> Moment { Moment.epoch() + 1h * number }

fn contents(seed: Int) -> List<u8> { List.filled_by(100, i => u8((seed + i) % 251)) }

fn Situation.check(self) {
  var fs = FileSystem.new(Config {
    disk_size,
    tape_count: 20,
    tape_size: disk_size,
    copies: @copies,
    block_size: 10,
    header_size: 10,
    segment_size: 90,
  })

  paths = List.filled_by(file_count, n => "{n / @files_per_folder}/{n}")
  start = Clock.monotonic()
  for n, path in paths {
    fs.make_folders(path.cut_last('/').0)
    fs.create(path, hour(n))
    write_making_room(edit fs, path, 0, contents(n), disk_size / 20, @min_idle, hour(n))
    if Clock.monotonic() - start > limit {
      Log.line("only {n} files were written in {limit}, in {self}")
      panic("filling was too slow")
    }
  }

  Console.print("{(Clock.monotonic() - start).ms().with_commas().pad_start(7)} ms  {self}")
  requests = paths.map(path => Request { path, offset: 0, size: 100 })
  for n, bytes in fs.read_many(requests, hour(file_count)) {
    if bytes != contents(n) { panic("a file didn't read back") }
  }
}

fn main() {
  for files_per_folder in [100, 1, file_count] {
    for (copies, min_idle) in [(1, 0s), (2, 1h * 20_000)] {
      Situation { files_per_folder, copies, min_idle }.check()
    }
  }
}
