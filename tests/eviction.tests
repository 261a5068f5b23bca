// Turning files that have been finished with back into stubs.
import hsm { Config, Error, FileSystem, Reason, Request }
import ./helpers {
  add_file, damage_copy, day, make_room, migrate_all, names, pattern, read_whole, stale_places,
  stub, twofold, used_bytes,
}

fn with_copies(copies: Size) -> Config { Config { ..twofold, copies } }

// The stub, with all of it back on the disk since day 100.
fn recalled(copies: Size) -> FileSystem {
  var fs = stub(with_copies(copies))
  _ = fs.read("f", 0, 280, day(100))
  fs
}

test "a file that has just been read is a stub again" {
  var fs = recalled(each(1, 2))
  expect fs.free_bytes() == 9720
  was = copy fs
  expect fs.evict(["f"]) == 270 and fs.free_bytes() == 9990
  expect fs.info("f") == hsm.FileInfo { size: 280, last_used: day(100), disk_bytes: 10 }
  expect fs.copies_of("f") == was.copies_of("f") and used_bytes(fs) == used_bytes(was)
  expect fs.activity().bytes_written == was.activity().bytes_written

  before = fs.activity()
  expect fs.header("f") == pattern(280, 10) and fs.read("f", 0, 10, day(100)) == pattern(280, 10)
  expect fs.activity() == before
  expect read_whole(edit fs, "f") == pattern(280, 280)
}

test "only what was recalled is freed, and a stub takes no mount" {
  var fs = stub(with_copies(each(1, 2)))
  _ = fs.read("f", 100, 1, day(100))
  expect fs.evict(["f"]) == 90
  before = fs.activity()
  expect fs.evict(["f"]) == 0 and fs.activity() == before
}

test "files that are no larger than a header free nothing, and nor does an empty list" {
  var fs = FileSystem.new(with_copies(each(1, 2)))
  add_file(edit fs, "empty", 0, day(0))
  add_file(edit fs, "tiny", 10, day(0))
  expect fs.evict(["empty", "tiny"]) == 0 and fs.evict([]) == 0
  expect fs.activity().mounts == 0 and fs.info("tiny").disk_bytes == 10
}

test "a bad path evicts no file, and a file that's named twice counts once" {
  var fs = recalled(each(1, 2))
  fs.make_folders("d")
  before = fs.activity()
  expect fs.evict(["f", "nothing"]) fails Error { path: "nothing", reason: :missing }
  expect fs.evict(["f", "d"]) fails Error { path: "d", reason: :is_a_folder }
  expect fs.info("f").disk_bytes == 280 and fs.activity() == before
  expect fs.evict(["f", "/f"]) == 270
}

test "the first bad path fails as it would in a batch of reads" {
  var fs = recalled(1)
  (bad, reason) = each(
    ("", Reason.is_a_folder),
    ("./f", Reason.invalid_path),
    ("f/g", Reason.not_a_folder),
    ("no/such", Reason.missing),
  )
  paths: List<Str> = ["f", bad, "nothing"]
  requests = paths.map(path => Request { path, offset: 0, size: 1 })
  expect fs.read_many(requests, day(100)) fails error and error == Error { path: bad, reason }
  expect fs.evict(paths) fails error and error == Error { path: bad, reason }
  expect fs.info("f").disk_bytes == 280
}

test "a companion is evicted without the rest of its folder" {
  var fs = FileSystem.new(with_copies(each(1, 2)))
  add_file(edit fs, "run/big", 280, day(0))
  add_file(edit fs, "run/small", 100, day(0))
  report = make_room(edit fs, 9700)
  expect report.migrated == ["run/big"] and report.companions == ["run/small"]
  _ = read_whole(edit fs, "run/big")
  expect fs.evict(["run/small"]) == 90
  expect fs.info("run/big").disk_bytes == 280 and fs.free_bytes() == 9710
}

test "files that take turns between two tapes mount each at most once" {
  var fs = FileSystem.new(with_copies(1))
  for path in names(0, 20) { add_file(edit fs, path, 100, day(0)) }
  _ = migrate_all(edit fs)
  expect used_bytes(fs) == [1000, 1000, 0]
  for path in names(0, 20) { _ = read_whole(edit fs, path) }

  paths = List.filled_by(20, n => "f{n / 2 + n % 2 * 10}")
  before = fs.activity()
  expect fs.evict(paths) == 1800
  expect fs.activity().mounts - before.mounts <= 2 and used_bytes(fs) == [1000, 1000, 0]
}

test "what's freed is counted in whole blocks" {
  var fs = FileSystem.new(with_copies(each(1, 2)))
  add_file(edit fs, "f", 11, day(0))
  _ = migrate_all(edit fs)
  _ = read_whole(edit fs, "f")
  expect fs.evict(["f"]) == 10
}

test "a file that has never been copied keeps its blocks, and the others still go" {
  var fs = recalled(each(1, 2))
  add_file(edit fs, "new", 100, day(0))
  before = fs.activity()
  expect fs.evict(["new"]) == 0 and fs.activity() == before
  expect fs.evict(["new", "f"]) == 270 and fs.activity().bytes_written == before.bytes_written
  expect fs.info("new").disk_bytes == 100 and read_whole(edit fs, "new") == pattern(100, 100)
}

test "a segment that has changed keeps its blocks, and a changed header holds nothing back" {
  var fs = recalled(each(1, 2))
  for offset in [0, 100] { fs.write("f", offset, "x", day(100)) }
  var was = copy fs
  expect fs.evict(["f"]) == 180 and fs.info("f").disk_bytes == 100
  expect fs.copies_of("f") == was.copies_of("f") and used_bytes(fs) == used_bytes(was)
  expect read_whole(edit fs, "f") == read_whole(edit was, "f")
}

test "a segment whose copy was damaged after its recall keeps its blocks until a migration" {
  (copies, tape) = each((1, 0), (2, 0), (2, 1))
  var fs = recalled(copies)
  damage_copy(edit fs, "f", 100, tape)
  before = fs.activity()
  expect fs.evict(["f"]) == 180 and fs.info("f").disk_bytes == 100
  expect stale_places(fs) == [(100, tape, :damaged)] and fs.files_at_risk() == []
  expect fs.activity().bytes_written == before.bytes_written
  expect fs.activity().mounts - before.mounts == copies - 1

  expect read_whole(edit fs, "f") == pattern(280, 280)
  expect migrate_all(edit fs).migrated == ["f"] and fs.copies_of("f").size == 4 * copies
}

test "a segment with both copies damaged still reads from the disk" {
  var fs = recalled(2)
  for tape in 0..2 { damage_copy(edit fs, "f", 100, tape) }
  expect fs.evict(["f"]) == 180
  expect stale_places(fs) == [(100, 0, :damaged), (100, 1, :damaged)]
  expect read_whole(edit fs, "f") == pattern(280, 280)
}

test "a segment that a read left with one copy of two keeps its blocks, and takes no mount" {
  var fs = stub()
  damage_copy(edit fs, "f", 100, 0)
  _ = fs.read("f", 100, 1, day(100))
  before = fs.activity()
  expect fs.evict(["f"]) == 0 and fs.activity() == before
  expect fs.info("f").disk_bytes == 100 and fs.files_at_risk() == []
}
