// Which files are at risk once a call has found damage that it couldn't get past.
import hsm { Config, Error, FileSystem, Scrub }
import ./helpers { add_file, damage_copy, day, migrate_all, pattern, stub, twofold }

// The offset and the tape of each of a file's copies that has been found damaged.
fn found_damaged(fs: FileSystem, path: Str) -> List<(Size, Size)> {
  fs.copies_of(path)
    .filter(entry => entry.is_found_damaged)
    .map(entry => (entry.label.offset, entry.tape))
}

test "a file with a lost segment is at risk until that's overwritten" {
  copies = each(1, 2)
  var fs = stub(Config { ..twofold, copies })
  for tape in 0..copies { damage_copy(edit fs, "f", 100, tape) }
  expect fs.files_at_risk() == [] and found_damaged(fs, "f") == []
  if each(true, false) {
    expect fs.scrub(0) == Scrub { lost: ["f"] }
  } else {
    expect fs.read("f", 100, 1, day(0)) fails Error { reason: :damaged(_), .. }
  }

  before = fs.activity()
  expect fs.files_at_risk() == ["f"] and fs.stale_copies() == []
  expect found_damaged(fs, "f") == if copies == 1 { [(100, 0)] } else { [(100, 0), (100, 1)] }
  expect fs.activity() == before
  fs.write("f", 100, pattern(1, 90), day(0))
  expect fs.files_at_risk() == []
}

test "damage that a failed repack found puts its file at risk until a scrub mends it" {
  var fs = FileSystem.new(twofold)
  for path in ["a", "b"] { add_file(edit fs, path, 100, day(0)) }
  _ = migrate_all(edit fs)
  for (path, tape) in [("a", 0), ("b", 0), ("b", 1)] { damage_copy(edit fs, path, 10, tape) }
  expect fs.scrub(1) == Scrub { lost: ["b"] } and fs.files_at_risk() == ["b"]
  expect fs.repack(0) fails Error { path: "b", reason: :damaged(0) }
  expect fs.files_at_risk() == ["a", "b"] and fs.stale_copies() == []
  expect found_damaged(fs, "a") == [(10, 0)]
  expect fs.scrub(each(0, 1)) == Scrub { lost: ["b"], mended: ["a"] }
  expect fs.files_at_risk() == ["b"]
}
