import hsm { Config, FileSystem, Label, Staleness, TapeCopy }
import ./helpers { add_file, archive, day, make_room, read_whole, small }

fn stale(fs: FileSystem) -> List<(Size, Staleness?)> {
  fs.stale_copies().map(entry => (entry.label.offset, entry.staleness))
}

test "reading and renaming leave every copy current" {
  var fs = archive()
  _ = read_whole(edit fs, "a")
  fs.rename("a", "z")
  fs.resize("b", 60, day(0))
  expect fs.stale_copies() == [] and fs.worth_repacking(0) == []
}

test "a write makes only its own segment's copy stale, and only that is copied again" {
  var fs = archive()
  fs.write("b", 13, "x", day(0))
  expect fs.stale_copies() == [
    TapeCopy {
      label: Label { path: "b", offset: 12 },
      tape: 1,
      position: 12,
      size: 8,
      staleness: :changed,
    },
  ]

  _ = make_room(edit fs, 200)
  expect fs.activity().bytes_written == 3 * 60 + 8 and fs.stale_copies().size == 1
}

test "cutting a file short makes its last copies stale" {
  var fs = archive()
  fs.resize("a", 42, day(0))
  expect stale(fs) == [(36, :changed), (44, :deleted), (52, :deleted)]
}

test "removing a stub makes all of its copies stale, with no mount" {
  var fs = archive()
  before = fs.activity()
  fs.remove("a")
  expect fs.tapes()[0].stale_bytes == 60 and stale(fs).size == 8 and fs.activity() == before
}

test "by default, a tape is worth repacking once half of it is stale" {
  var fs = FileSystem.new(Config { ..small, tape_size: 200 })
  stale_size = each(49, 50)
  add_file(edit fs, "a", stale_size, day(0))
  add_file(edit fs, "b", 100 - stale_size, day(0))
  _ = make_room(edit fs, 200)
  fs.remove("a")
  expect fs.worth_repacking().is_empty() == (stale_size == 49)
}

test "tapes that are stale enough are reported, with the largest gain first" {
  var fs = archive()
  fs.resize("a", 36, day(0))
  fs.resize("b", 28, day(0))
  fs.remove("c")
  expect fs.worth_repacking().map(usage => (usage.tape, usage.stale_bytes)) == [(2, 60), (1, 32)]
  expect fs.worth_repacking(each(0, 40)).map(usage => usage.tape) == [2, 1, 0]
  expect fs.worth_repacking(41).map(usage => usage.tape) == [2, 1]
  expect fs.worth_repacking(100).map(usage => usage.tape) == [2]
}
