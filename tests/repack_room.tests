// Repacking when no one tape has room for all the copies.
import hsm { Config, Error, FileSystem }
import random { Rng }
import ./helpers {
  add_file, damage_copy, day, decimal, fit_as_largest, migrate_all, pattern, read_whole, tapes_of,
  used_bytes,
}

// Writes and migrates a/f, b/f and so on, one at a time, and then removes a/f.
fn without_the_first(config: Config, sizes: [Size]) -> FileSystem {
  var fs = FileSystem.new(Config { ..config, spare_tapes: 0 })
  for at, size in sizes {
    add_file(edit fs, "{"abcdefgh"[at..at + 1]}/f", size, day(0))
    _ = migrate_all(edit fs)
  }

  fs.remove("a/f")
  fs
}

test "a copy doesn't take the only room that a later one could use" {
  config = Config { ..decimal, tape_count: 4, copies: 2, header_size: 100, segment_size: 100 }
  var fs = without_the_first(config, [600, 800, 200, 200])
  expect used_bytes(fs) == [1000, 800, 1000, 800]
  fs.repack(0)
  expect used_bytes(fs) == [0, 1000, 1000, 1000]
  expect tapes_of(fs, "c/f") == [1, 2] and tapes_of(fs, "d/f") == [1, 3]
  for (path, size) in [("b/f", 800), ("c/f", 200), ("d/f", 200)] {
    expect read_whole(edit fs, path) == pattern(size, size)
  }
}

test "a header doesn't move when its segment has no room" {
  var fs = without_the_first(Config { ..decimal, tape_count: 3 }, [900, 100, 940, 940])
  copies = fs.copies_of("b/f")
  expect fs.repack(0) fails Error { path: "b/f", reason: :tapes_full }
  expect used_bytes(fs) == [1000, 940, 940] and fs.copies_of("b/f") == copies
}

test "copies of different sizes still go through when they fit in their order" {
  var fs = without_the_first(Config { ..decimal, tape_count: 3 }, [800, 190, 900, 910])
  fs.repack(0)
  expect used_bytes(fs) == [0, 1000, 1000]
}

test "a twin that's found damaged leaves its tape free for the new copy" {
  var fs = without_the_first(Config { ..decimal, tape_count: 4, copies: 2 }, [200, 100, 940])

  // This mounts the twins' tape, so that they're read first.
  _ = fs.scrub(0)
  if each(true, false) {
    damage_copy(edit fs, "b/f", 10, 0)
    fs.repack(1)
    expect used_bytes(fs) == [390, 0, 950, 940]
  } else {
    expect fs.repack(1) fails Error { path: "b/f", reason: :tapes_full }
    expect used_bytes(fs) == [300, 300, 940, 940]
  }
}

test "a repack still goes through when it takes a spoiled copy to turn the rest to better tapes" {
  config = Config { ..decimal, tape_count: 4, tape_size: 300, copies: 2 }
  var fs = without_the_first(config, [30, 190, 110, 80, 20])
  if each(true, false) {
    fs.damage_tape(3, 110)
    fs.repack(0)
    expect used_bytes(fs) == [0, 240, 300, 300]
  } else {
    expect fs.repack(0) fails Error { reason: :tapes_full, .. }
    expect used_bytes(fs) == [300, 240, 210, 110]
  }
}

// A file's segments are all the same size, or else its header and its last may be smaller.
fn crowded_config(edit rng: Rng) -> Config {
  Config {
    disk_size: 10_000,
    tape_count: rng.between(3, 6),
    tape_size: rng.between(20, 60),
    spare_tapes: 0,
    copies: rng.between(1, 2),
    drive_count: rng.between(1, 3),
    block_size: 1,
    header_size: if rng.below(2) == 0 { 4 } else { rng.between(1, 4) },
    segment_size: 4,
  }
}

// The size of each current copy on a tape, and the tape of its twin.
fn copies_on(fs: FileSystem, paths: [Text], tape: Size) -> List<(Size, Size?)> {
  paths.flat_map(path => {
    copies = fs.copies_of(path)
    copies.filter(entry => entry.tape == tape).map(entry => {
      twin =
        copies.first_where(other => other.label.offset == entry.label.offset and other != entry)
      (entry.size, twin?.tape)
    })
  })
}

// The random work in model/ seldom has every tape begun, with room on several.
test "on crowded tapes, a repack goes through if it surely fits, or else writes nothing" (
  seed: u32,
) {
  set_time_limit(120s)
  var rng = random.new(seed)
  config = crowded_config(edit rng)
  var fs = FileSystem.new(config), paths = List<Text>()
  for n in 0..60 {
    size = 4 * rng.between(2, 8) - if config.header_size == 4 { 0 } else { rng.below(4) }
    add_file(edit fs, "{n}/f", size, day(0))
    paths.push("{n}/f")
    _ = migrate_all(edit fs)
    while paths.sum(path => fs.info(path).size) * config.copies * 3
        > config.tape_count * config.tape_size * 2 {
      fs.remove(paths.remove(rng.below(paths.size)))
    }

    // Every tape's repack is tried, and the work goes on from one of them.
    was = copy fs
    kept = rng.below(config.tape_count)
    for tape in 0..config.tape_count {
      var trial = copy was
      trial.repack(tape) catch error {
        expect error.reason == :tapes_full
        expect not fit_as_largest(was, tape, copies_on(was, paths, tape))
        expect trial.activity().bytes_written == was.activity().bytes_written
        continue
      }

      expect trial.tapes()[tape].used_bytes == 0
      if tape == kept { fs = trial }
    }
  }

  for path in paths {
    size = fs.info(path).size
    expect read_whole(edit fs, path) == pattern(size, size)
  }
}
