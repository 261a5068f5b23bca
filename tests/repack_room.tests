// Repacking when no one tape has room for all the copies.
import hsm { Config, Error, FileSystem }
import ./helpers { add_file, day, decimal, migrate_all, pattern, read_whole, tapes_of, used_bytes }

// Writes and migrates a/f, b/f and so on, one at a time, and then removes a/f.
fn without_the_first(config: Config, sizes: [Size]) -> FileSystem {
  var fs = FileSystem.new(Config { ..config, spare_tapes: 0 })
  for at, size in sizes {
    add_file(edit fs, "{"abcdefgh"[at..at + 1]}/f", size, day(0))
    _ = migrate_all(edit fs)
  }

  fs.remove("a/f")
  fs
}

test "a copy doesn't take the only room that a later one could use" {
  config = Config { ..decimal, tape_count: 4, copies: 2, header_size: 100, segment_size: 100 }
  var fs = without_the_first(config, [600, 800, 200, 200])
  expect used_bytes(fs) == [1000, 800, 1000, 800]
  fs.repack(0)
  expect used_bytes(fs) == [0, 1000, 1000, 1000]
  expect tapes_of(fs, "c/f") == [1, 2] and tapes_of(fs, "d/f") == [1, 3]
  for (path, size) in [("b/f", 800), ("c/f", 200), ("d/f", 200)] {
    expect read_whole(edit fs, path) == pattern(size, size)
  }
}

test "a header doesn't move when its segment has no room" {
  var fs = without_the_first(Config { ..decimal, tape_count: 3 }, [900, 100, 940, 940])
  copies = fs.copies_of("b/f")
  expect fs.repack(0) fails Error { path: "b/f", reason: :tapes_full }
  expect used_bytes(fs) == [1000, 940, 940] and fs.copies_of("b/f") == copies
}
