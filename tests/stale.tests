import hsm { Config, FileSystem, Label, Staleness, TapeCopy }
import ./helpers {
  add_file, archive, damage_copy, day, decimal, make_room, migrate_all, read_whole, small, stub,
}

fn stale(fs: FileSystem) -> List<(Size, Staleness?)> {
  fs.stale_copies().map(entry => (entry.label.offset, entry.staleness))
}

test "reading and renaming leave every copy current" {
  var fs = archive()
  _ = read_whole(edit fs, "a")
  fs.rename("a", "z")
  fs.resize("b", 60, day(0))
  expect fs.stale_copies() == [] and fs.worth_repacking(0) == []
}

test "a write makes only its own segment's copy stale, and only that is copied again" {
  var fs = archive()
  fs.write("b", 13, "x", day(0))
  expect fs.stale_copies() == [
    TapeCopy {
      label: Label { path: "b", offset: 12 },
      tape: 1,
      position: 12,
      size: 8,
      staleness: :changed,
    },
  ]

  _ = make_room(edit fs, 200)
  expect fs.activity().bytes_written == 3 * 60 + 8 and fs.stale_copies().size == 1
}

test "cutting a file short makes its last copies stale" {
  var fs = archive()
  fs.resize("a", 42, day(0))
  expect stale(fs) == [(36, :changed), (44, :deleted), (52, :deleted)]
}

test "removing a stub makes all of its copies stale, with no mount" {
  var fs = archive()
  before = fs.activity()
  fs.remove("a")
  expect fs.tapes()[0].stale_bytes == 60 and stale(fs).size == 8 and fs.activity() == before
}

test "by default, a tape is worth repacking once half of it is stale" {
  var fs = FileSystem.new(Config { ..small, tape_size: 200 })
  stale_size = each(49, 50)
  add_file(edit fs, "a", stale_size, day(0))
  add_file(edit fs, "b", 100 - stale_size, day(0))
  _ = make_room(edit fs, 200)
  fs.remove("a")
  expect fs.worth_repacking().is_empty() == (stale_size == 49)
}

test "tapes that are stale enough are reported, with the largest gain first" {
  var fs = archive()
  fs.resize("a", 36, day(0))
  fs.resize("b", 28, day(0))
  fs.remove("c")
  expect fs.worth_repacking().map(usage => (usage.tape, usage.stale_bytes)) == [(2, 60), (1, 32)]
  expect fs.worth_repacking(each(0, 40)).map(usage => usage.tape) == [2, 1, 0]
  expect fs.worth_repacking(41).map(usage => usage.tape) == [2, 1]
  expect fs.worth_repacking(100).map(usage => usage.tape) == [2]
}

test "a tape with nothing stale but copies that were spoiled as they were written isn't listed" {
  var fs = FileSystem.new(decimal)
  for tape in 0..2 {
    for position in [50, 150] { fs.damage_tape(tape, position) }
  }

  add_file(edit fs, "f", 100, day(0))
  _ = migrate_all(edit fs)
  expect fs.tapes()[0].used_bytes == 280 and fs.tapes()[0].stale_bytes == 180
  expect stale(fs) == [(10, :damaged), (10, :damaged)]
  expect fs.worth_repacking(each(0, 50)) == []
  fs.remove("f")
  expect fs.worth_repacking(100) == [fs.tapes()[0]]
}

test "such copies count neither for a tape's share nor for its place in the order" {
  var fs = FileSystem.new(decimal)
  fs.damage_tape(0, 50)
  for (folder, f_size, g_size) in [("a", 100, 810), ("b", 180, 820)] {
    add_file(edit fs, "{folder}/f", f_size, day(0))
    add_file(edit fs, "{folder}/g", g_size, day(0))
    _ = migrate_all(edit fs)
  }

  for path in ["a/f", "b/f"] { fs.remove(path) }
  expect fs.worth_repacking(10).map(usage => (usage.tape, usage.used_bytes, usage.stale_bytes))
    == [(1, 1000, 180), (0, 1000, 190)]
  expect fs.worth_repacking(11).map(usage => usage.tape) == [1]
}

test "a copy that's damaged after it was written does count" {
  var fs = stub()
  damage_copy(edit fs, "f", 10, 0)
  _ = read_whole(edit fs, "f")
  expect fs.worth_repacking(32).map(usage => usage.tape) == [0] and fs.worth_repacking(33) == []
}
