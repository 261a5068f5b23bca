// Checks that a round of scrubs takes little longer when each tape has a flaw than when none has.
import hsm { Config, FileSystem, Policy }

const file_count = 200_000
const scrubbed_tapes = 1000
const most_times_slower = 3

fn time_scrub(edit fs: FileSystem, tape: Size, mended: Size) -> Duration {
  start = Clock.monotonic()
  report = fs.scrub(tape)
  if report.mended.size != mended { panic("a scrub mended the wrong number of files") }
  Clock.monotonic() - start
}

fn main() {
  var sound = FileSystem.new(Config {
    disk_size: 100 * file_count,
    tape_count: 1011,
    tape_size: 40_000,
    copies: 2,
    block_size: 10,
    header_size: 10,
    segment_size: 90,
  })

  now = Moment.epoch()
  for n in 0..file_count {
    sound.create("{n}", now)
    sound.write("{n}", 0, List.filled(100, u8(7)), now)
  }

  _ = sound.migrate(Policy { free_target: 100 * file_count, min_idle: 0s }, now)
  var flawed = copy sound
  for tape in 0..scrubbed_tapes { flawed.damage_tape(tape, 50 + 100 * (tape % 2)) }

  // The two take turns, so that a busy machine holds them both up alike.
  var checking = 0s, mending = 0s
  for tape in 0..scrubbed_tapes {
    checking += time_scrub(edit sound, tape, 0)
    mending += time_scrub(edit flawed, tape, 1)
  }

  Console.print("{mending.ms()} ms with flaws, and {checking.ms()} ms without")
  if mending > checking * most_times_slower { panic("mending was too slow") }
}
