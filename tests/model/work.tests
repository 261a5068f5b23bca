// Draws random work, and has each call made and checked against the model in world.tests. The disk
// and the tapes are small enough to fill up.
import hsm { Config, FileSystem, Request }
import random { Rng }
import ../helpers { day, tapes_of }
import ./audit { check_everything }
import ./changes { check_remove, check_rename, check_resize, check_write }
import ./copies { copies_in }
import ./eviction { check_evict }
import ./migration { check_migrate }
import ./reading { check_read }
import ./repacking { check_repack, check_repacking_ends, check_worth_repacking }
import ./scrubbing { check_scrub }
import ./world { PlainFile, World }

const paths: List<Text> = ["x/a", "x/b", "x/c", "y/d", "y/e", "f"]

// Damage at random positions seldom hits both of a segment's copies, or several that one call
// reads.
fn World.damage_copies(edit self, edit rng: Rng, path: Str) {
  for entry in copies_in(@fs, path) {
    if rng.below(4) == 0 { @damage(entry.tape, entry.position + rng.below(entry.size)) }
  }
}

// Reads some files whole, and then evicts them. Damage seldom falls between the two by chance.
fn World.run_job(edit self, edit rng: Rng, has_faults: Bool) {
  inputs = @files.keys().filter(_ => rng.below(2) == 0)
  check_read(edit self, inputs.map(path => Request {
    path,
    offset: 0,
    size: @files[path].bytes.size,
  }))

  if has_faults and inputs.first() is some(path) { @damage_copies(edit rng, path) }
  check_evict(edit self, inputs)
}

fn World.step(edit self, edit rng: Rng, serial: Int, has_faults: Bool) {
  path = paths[rng.below(paths.size)]
  if not @files.has(path) {
    @fs.create(path, day(@today))
    @files[path] = PlainFile { bytes: [], last_used: @today, serial }
  }

  match rng.below(22) {
    0..=3 => check_write(edit self, path, rng.below(30), 1 + rng.below(24))
    4 => check_resize(edit self, path, rng.below(50))
    5..=8 => {
      names = @files.keys()
      check_read(edit self, List.filled_by(1 + rng.below(4), _ => Request {
        path: names[rng.below(names.size)],
        offset: rng.below(45),
        size: rng.below(20),
      }))
    }
    9..=12 => check_migrate(edit self, @fs.free_bytes() + rng.below(60), rng.below(4))
    13 => {
      new_path = paths[rng.below(paths.size)]
      if @files.has(new_path) {
        check_remove(edit self, path)
      } else {
        check_rename(edit self, path, new_path)
      }
    }
    14 => {
      check_repack(edit self, rng.below(@config.tape_count))
      share = max(Int(rng.below(151)) - 50, 0)
      check_repacking_ends(self, edit rng, share)
      check_worth_repacking(self, share)
    }
    15 | 16 => {
      tapes = tapes_of(@fs, path) + [Size(rng.below(@config.tape_count))]
      check_scrub(edit self, tapes[rng.below(tapes.size)])
    }
    17 => {
      names = @files.keys()
      check_evict(edit self, List.filled_by(rng.below(8), _ => names[rng.below(names.size)]))
    }
    18 => @run_job(edit rng, has_faults)
    19 => if has_faults { @damage_copies(edit rng, path) }
    else => if has_faults {
      @damage(rng.below(@config.tape_count), rng.below(@config.tape_size))
    }
  }

  @today += rng.below(3)
}

// A header may be smaller than a segment, the same size or larger, and a tape may hold only one.
fn random_config(edit rng: Rng, copies: Int) -> Config {
  block_size = rng.between(1, 5)
  header_size = block_size * rng.between(1, 20 / block_size)
  segment_size = block_size * rng.between(1, 12 / block_size)
  tape_count = rng.between(copies, 12)
  spare_tapes: Size? = match rng.below(3) {
    0 if copies == 1 or tape_count > 2 => none
    1 => 0
    else => rng.below(tape_count - copies + 1)
  }

  Config {
    disk_size: rng.between(60, 240).round_up(block_size),
    tape_count,
    spare_tapes,
    copies,
    tape_size: rng.between(max(header_size, segment_size), 120),
    drive_count: rng.between(1, 3),
    block_size,
    header_size,
    segment_size,
  }
}

fn run_random_work(seed: u32, has_faults: Bool, copies: Int) {
  var rng = random.new(seed)
  config = random_config(edit rng, copies)
  var world = World { fs: FileSystem.new(config), config }
  for folder in ["x", "y"] { world.fs.make_folders(folder) }
  for serial in 0..100 {
    world.step(edit rng, serial, has_faults)
    check_everything(world)
  }

  for path in world.files.keys() {
    for offset in 0..60 by config.block_size {
      check_read(edit world, [Request { path, offset, size: config.block_size }])
    }
  }
}

test "the file system agrees with plain lists, and keeps every rule" (seed: u32, has_faults: Bool) {
  set_time_limit(120s)
  run_random_work(seed, has_faults, 1)
}

test "so it does with two copies" (seed: u32, has_faults: Bool) {
  set_time_limit(120s)
  run_random_work(seed, has_faults, 2)
}
