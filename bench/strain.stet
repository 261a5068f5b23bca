// Checks that no call's time grows much faster than the archive, whatever state that's in. Each is
// compared with the time that it took to write the files, so the machine's speed doesn't matter.
// The argument is how many copies each segment gets.
import hsm { Config, FileSystem, Policy, Request }
import ../tests/helpers { day }
import ./timing { time_of }

const file_count = 20_000
const largest_file = 256
const tape_count = 10

// The calls take at most a few times as long as writing did, and one whose time grows with the
// square of the files takes hundreds of times as long.
const most_times_slower = 30

// A busy machine can hold up any call for this long.
const pause = 2s

data Situation {
  files_per_folder: Size,
  // How large the tapes are, as a share of the most that the files could need.
  tape_percent: Size,
  spare_tapes: Size,
  copies: Size,
  // How much more free space each migration is asked for.
  wanted: Size,
  // How much of the start of each tape is damaged.
  damaged_percent: Size,
}

fn Situation.check(self) {
  var fs = FileSystem.new(Config {
    disk_size: largest_file * file_count,
    tape_count,
    spare_tapes: @spare_tapes,
    copies: @copies,
    tape_size: @copies * largest_file * file_count / tape_count * @tape_percent / 100,
    block_size: 16,
    header_size: 16,
    segment_size: 128,
  })

  paths = List.filled_by(file_count, n => "{n / @files_per_folder}/{n}")
  contents = List.filled(largest_file, u8(7))
  writing = time_of(() => {
    for n, path in paths {
      fs.make_folders(path.cut_last('/').0)
      fs.create(path, day(n % 100))
      fs.write(path, 0, contents[n % 200..], day(n % 100))
    }
  })

  limit = writing * most_times_slower + pause
  @check_time("damage_tape", limit, () => {
    for tape in 0..tape_count {
      for position in reverse 0..fs.tape_size() * @damaged_percent / 100 {
        fs.damage_tape(tape, position)
      }
    }
  })

  now = day(100)
  for wanted in [@wanted, largest_file * file_count, @wanted] {
    policy = Policy { free_target: fs.free_bytes() + wanted, min_idle: 0s }
    @check_time("migrate", limit, () => { _ = fs.migrate(policy, now) })
  }

  // Scratches damage some of what has been written, and some of where it would be written again.
  var scratched = copy fs
  if @damaged_percent > 0 {
    for tape in 0..tape_count {
      for position in 0..fs.tape_size() by 500 + tape { scratched.damage_tape(tape, position) }
    }
  }

  @check_time("scrub", limit, () => {
    for tape in 0..tape_count { _ = scratched.scrub(tape) }
  })

  requests = paths.map(path => Request { path, offset: 0, size: largest_file })
  @check_time("read_many", limit, () => { _ = fs.read_many(requests, now) })
  @check_time("remove", limit, () => {
    for n in 0..file_count by 2 { fs.remove(paths[n]) }
  })

  @check_time("repack", limit, () => {
    for tape in 0..tape_count {
      fs.repack(tape) catch hsm.Error { reason: :tapes_full, .. } {}
    }
  })
}

fn Situation.check_time<E>(self, call: Str, limit: Duration, work: fn() fails E) fails E {
  taken = time_of(work)
  if taken > limit {
    Log.line("{call} took {taken}, and was allowed {limit}, in {self}")
    panic("a call was too slow")
  }
}

fn main() -> u8 {
  copies = match Env.args() {
    [text] if text.to_int() is some(n) and 1 <= n <= 2 => n
    else => {
      Log.line("the argument is the number of copies, which is 1 or 2")
      return 2
    }
  }

  for files_per_folder in [1, 100, file_count] {
    for (tape_percent, spare_tapes) in [(1, 0), (30, 0), (30, 1), (200, 0)] {
      for wanted in [1, 1000] {
        for damaged_percent in [0, 10] {
          Situation {
            files_per_folder,
            tape_percent,
            spare_tapes,
            copies,
            wanted,
            damaged_percent,
          }.check()
        }
      }
    }
  }

  0
}
