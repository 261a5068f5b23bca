import hsm { Config, Error, FileSystem, Migration }
import ./helpers {
  add_file, blank_tapes, day, decimal, fifty_files, free_more, make_room, migrate_all, names,
  pattern, read_whole, tapes_of, used_bytes,
}

test "migration leaves one tape blank" {
  var fs = fifty_files()
  expect migrate_all(edit fs)
    == Migration { migrated: names(0, 40), unfinished: names(40, 50), shortfall: 1400 }
  expect used_bytes(fs) == [1000, 1000, 1000, 1000, 0]
}

test "full tapes that are mostly stale are repacked, and then take more" {
  var fs = fifty_files()
  _ = migrate_all(edit fs)
  for n in 0..40 {
    if n % 10 != 0 { fs.remove("f{n}") }
  }

  expect fs.worth_repacking(90).map(usage => usage.tape) == [0, 1, 2, 3]
  for tape in 0..4 {
    fs.repack(tape)
    expect blank_tapes(fs) >= 1
  }

  expect migrate_all(edit fs) == Migration { migrated: names(40, 50), shortfall: 140 }
  for n in 0..50 {
    if n % 10 == 0 or n >= 40 { expect read_whole(edit fs, "f{n}") == pattern(n, 100) }
  }
}

test "with no spare, migration fills every tape, and none can be repacked" {
  var fs = fifty_files(Config { ..decimal, spare_tapes: 0 })
  expect migrate_all(edit fs) == Migration { migrated: names(0, 50), shortfall: 500 }
  expect fs.repack(each(0..5)) fails Error { reason: :tapes_full, .. }
}

test "migration can be left with just one tape" {
  (tape_count, spare_tapes): (Size, Size?) = each((5, some(4)), (1, none))
  var fs = fifty_files(Config { ..decimal, tape_count, spare_tapes })
  expect migrate_all(edit fs)
    == Migration { migrated: names(0, 10), unfinished: names(10, 50), shortfall: 4100 }
  expect blank_tapes(fs) == tape_count - 1
}

test "spares that leave migration no tape are refused" {
  (tape_count, spares) = each((5, 5), (5, 6), (1, 1), (0, 1))
  expect FileSystem.new(Config { ..decimal, tape_count, spare_tapes: spares }) fails error
    and error == :too_many_spares
    and "{error}".contains("leaves migration no tape")
}

test "a library of no tapes needs no spare" {
  spare_tapes: Size? = each(none, some(0))
  expect FileSystem.new(Config { ..decimal, tape_count: 0, spare_tapes }).tape_count() == 0
}

test "companions don't count on a spare's room" {
  var fs = FileSystem.new(Config { ..decimal, tape_count: 2 })
  add_file(edit fs, "large", 820, day(0))
  add_file(edit fs, each("companion", "neighbor"), 280, day(0))
  expect make_room(edit fs, 9000) == Migration { migrated: ["large"] }
  expect used_bytes(fs) == [820, 0]
}

test "a copy that's written again after damage doesn't get a spare" {
  var fs = FileSystem.new(Config { ..decimal, tape_count: 2 })
  for tape in 0..2 { fs.damage_tape(tape, 50) }
  add_file(edit fs, "a", 1000, day(0))
  expect migrate_all(edit fs).unfinished == ["a"] and blank_tapes(fs) == 1
  expect read_whole(edit fs, "a") == pattern(1000, 1000)
}

test "nor does one that's found to have decayed at release" {
  var fs = FileSystem.new(Config { ..decimal, tape_count: 2 })
  add_file(edit fs, "a", 1000, day(0))
  _ = migrate_all(edit fs)
  _ = read_whole(edit fs, "a")
  fs.damage_tape(0, 50)
  expect migrate_all(edit fs).unfinished == ["a"] and blank_tapes(fs) == 1
  expect read_whole(edit fs, "a") == pattern(1000, 1000)
}

test "a header isn't copied when only a spare has room for the next segment" {
  var fs = FileSystem.new(Config { ..decimal, tape_count: 2 })
  for (path, size) in [("a", 950), ("b", 100), ("c", 50)] { add_file(edit fs, path, size, day(0)) }
  report = migrate_all(edit fs)
  expect report.migrated == ["a", "c"] and report.unfinished == ["b"] and fs.copies_of("b") == []
}

test "a file that only a spare could take whole is split among the tapes that are begun" {
  var fs = FileSystem.new(Config { ..decimal, tape_count: 3 })
  for (path, size) in [("x/a", 600), ("y/b", 600), ("z/c", 500)] {
    add_file(edit fs, path, size, day(0))
    expect migrate_all(edit fs).migrated == [path]
  }

  expect tapes_of(fs, "z/c") == [0, 1] and blank_tapes(fs) == 1
}

test "a tape that has just been erased is the spare, even while it's mounted" {
  var fs = fifty_files(Config { ..decimal, tape_count: 2, drive_count: 2 })
  _ = migrate_all(edit fs)
  fs.remove("f0")
  fs.repack(0)
  expect fs.tapes()[0].is_mounted
  expect migrate_all(edit fs).migrated == ["f10"] and used_bytes(fs) == [0, 1000]
}

test "once damage has cost a spare, migration begins no blank tape, but fills the others" {
  var fs = fifty_files(Config { ..decimal, tape_count: 4, spare_tapes: 3 })
  _ = migrate_all(edit fs)
  fs.damage_tape(1, 50)
  fs.repack(0)
  expect used_bytes(fs) == [0, 1000, 90, 0]
  expect migrate_all(edit fs).migrated == names(10, 19) and used_bytes(fs) == [0, 1000, 990, 0]
}

test "once damage has cost a spare, companions can count on that tape's room" {
  var fs = FileSystem.new(Config { ..decimal, tape_count: 4, spare_tapes: 3 })
  add_file(edit fs, "f", 1000, day(0))
  _ = migrate_all(edit fs)
  fs.damage_tape(1, 50)
  fs.repack(0)
  expect used_bytes(fs) == [0, 1000, 90, 0]

  for (path, size) in [("a/f", 280), ("a/g", 100)] { add_file(edit fs, path, size, day(0)) }
  expect free_more(edit fs, 1) == Migration { migrated: ["a/f"], companions: ["a/g"] }
  expect used_bytes(fs) == [0, 1000, 470, 0]
}

test "a damaged spare takes a repack only if it also has room for the copy that's spoiled" {
  var fs = fifty_files(Config { ..decimal, tape_count: 2 })
  _ = migrate_all(edit fs)
  fs.damage_tape(1, 50)
  if each(true, false) {
    fs.remove("f0")
    fs.repack(0)
    expect used_bytes(fs) == [0, 990]
  } else {
    expect fs.repack(0) fails Error { path: "f9", reason: :tapes_full }
    expect used_bytes(fs) == [1000, 1000]
  }

  for n in 1..10 { expect read_whole(edit fs, "f{n}") == pattern(n, 100) }
}
