import hsm { Config }
import random

// The least that a caller can do, which is to migrate just enough each time.
fn can_be_written(take fs: FileSystem, path: Str, offset: Size, bytes: [u8], now: Moment) -> Bool {
  loop {
    fs.write(path, offset, bytes, now) catch error {
      :disk_full(needed) = error.reason else return false
      if fs.migrate(Policy { free_target: needed, min_idle: 2h }, now).shortfall > 0 {
        return false
      }

      continue
    }

    return true
  }
}

test "a write goes through whenever migrating just enough would get it through" (seed: u32) {
  var rng = random.new(seed)
  var fs = FileSystem.new(Config {
    disk_size: 200,
    tape_count: rng.between(3, 6),
    tape_size: rng.between(20, 200),
    copies: rng.between(1, 2),
    block_size: 2,
    header_size: 4,
    segment_size: 8,
  })

  for n in 0..12 { fs.create("{n}", Moment.epoch()) }
  for step in 0..60 {
    if rng.below(8) == 0 {
      fs.damage_tape(rng.below(fs.tape_count()), rng.below(fs.tape_size()))
    }

    (n, now) = (rng.below(12), Moment.epoch() + 1h * step)
    (offset, bytes) = (rng.below(30), rng.bytes(rng.between(1, 40)))
    expected = can_be_written(fs, "{n}", offset, bytes, now)
    write_making_room(edit fs, "{n}", offset, bytes, rng.below(200), 2h, now) catch _ {
      expect not expected
      continue
    }

    var reader = copy fs
    expect expected and reader.read("{n}", offset, bytes.size, now) == bytes
  }
}
