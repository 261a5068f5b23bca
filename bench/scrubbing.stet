// Checks that a round of scrubs takes little longer when each tape has a flaw than when none has,
// however the files are arranged.
import hsm { Config, FileSystem, Policy }
import random
import ./timing { time_of }

pub const file_count = 200_000
const most_times_slower = 3

pub data Situation {
  files_per_folder: Size,
  copies: Size = 2,
  // Whether the files' names, and so their places on tape, are out of the order of their making.
  is_shuffled: Bool = false,
  scrubbed_tapes: Size = 40,
}

fn check_scrub(edit fs: FileSystem, tape: Size, mended: Size) {
  if fs.scrub(tape).mended.size != mended { panic("a scrub mended the wrong number of files") }
}

pub fn Situation.check(self) {
  var sound = FileSystem.new(Config {
    disk_size: 100 * file_count,
    tape_count: 1011,
    tape_size: 40_000,
    copies: @copies,
    block_size: 10,
    header_size: 10,
    segment_size: 90,
  })

  var numbers = List.filled_by(file_count, n => n), rng = random.new(1)
  if @is_shuffled { rng.shuffle(edit numbers) }
  now = Moment.epoch()
  for n in numbers {
    path = "{n / @files_per_folder}/{n}"
    sound.make_folders(path.cut('/').0)
    sound.create(path, now)
    sound.write(path, 0, List.filled(100, u8(7)), now)
  }

  _ = sound.migrate(Policy { free_target: 100 * file_count, min_idle: 0s }, now)

  // With one copy the flaw is in a header, since only what's on the disk can be mended.
  var flawed = copy sound
  for tape in 0..@scrubbed_tapes {
    flawed.damage_tape(tape, if @copies == 1 { 0 } else { 50 + 100 * (tape % 2) })
  }

  // The two take turns, so that a busy machine holds them both up alike.
  var checking = 0s, mending = 0s
  for tape in 0..@scrubbed_tapes {
    checking += time_of(() => check_scrub(edit sound, tape, 0))
    mending += time_of(() => check_scrub(edit flawed, tape, 1))
  }

  Console.print("{mending.ms()} ms with flaws, and {checking.ms()} ms without, in {self}")
  if mending > checking * most_times_slower { panic("mending was too slow") }
}

fn main() {
  for files_per_folder in [100, file_count / 4, file_count] {
    for (copies, is_shuffled) in [(1, false), (2, true)] {
      Situation { files_per_folder, copies, is_shuffled }.check()
    }
  }

  Situation { files_per_folder: file_count, scrubbed_tapes: 100 }.check()
}
