// Times each call on a large archive, and checks what comes back. An argument multiplies the amount
// of data, which is 256 MiB in large files and then 50,000 small files.
import hsm { Config, FileSystem, Policy, Request }
import random
import ../tests/helpers { day }
import ./timing { print_time_of }

const mib = 1 << 20

fn check(is_right: Bool, what: Str) {
  if not is_right { panic("wrong: {what}") }
}

// Damages the first copy on each of up to ten tapes, if it has a twin, and then scrubs that tape.
fn scrub_some(edit fs: FileSystem, copies: Size) {
  tapes = fs.tapes().filter(usage => usage.used_bytes > 0).first_items(10)
  print_time_of("scrub {tapes.size} tapes", () => {
    for usage in tapes {
      if copies == 2 { fs.damage_tape(usage.tape, 0) }
      report = fs.scrub(usage.tape)
      check(report.mended.size == copies - 1 and report.lost.is_empty(), "a scrub")
    }
  })

  print_time_of(
    "list the files at risk",
    () => check(fs.files_at_risk().is_empty(), "none is at risk"),
  )
}

// Evicts files that have all their copies.
fn evict_all(edit fs: FileSystem, paths: [Text]) {
  before = fs.activity()
  recalled = paths.sum(path => fs.info(path).disk_bytes - fs.header_size())
  print_time_of("evict {recalled / mib} MiB of {paths.size} files", () => {
    check(fs.evict(paths) == recalled, "only the headers are left")
  })

  check(fs.activity().bytes_written == before.bytes_written, "evicting writes nothing")
  check(
    fs.activity().mounts - before.mounts <= fs.tapes().count(tape => tape.used_bytes > 0),
    "the mounts of an eviction",
  )
}

// Eight times as much data as the disk holds, in files of 8 MiB.
fn large_files(scale: Size, copies: Size) {
  file_count = 32 * scale
  var fs = FileSystem.new(Config {
    disk_size: 32 * mib * scale,
    tape_count: 12 * copies,
    copies,
    tape_size: 40 * mib * scale,
    drive_count: 2,
  })

  var rng = random.new(1)

  // Each file is a different window on this noise.
  noise = rng.bytes(8 * mib + file_count)
  paths = List.filled_by(file_count, n => "runs/{n / 4}/{n % 4}.nc")
  print_time_of("write and migrate {8 * file_count} MiB", () => {
    for n, path in paths {
      check(
        fs.migrate(Policy { free_target: 8 * mib, min_idle: 0s }, day(n)).shortfall == 0,
        "room",
      )
      fs.make_folders("runs/{n / 4}")
      fs.create(path, day(n))
      fs.write(path, 0, noise[n..][..8 * mib], day(n))
    }
  })

  now = day(file_count)
  everything = Policy { free_target: 1 << 56, min_idle: 0s }
  _ = fs.migrate(everything, now)
  picks = List.filled_by(1000 * scale, _ => (rng.below(file_count), rng.below(8 * mib - 100)))
  requests = picks.map(((n, offset)) => Request { path: paths[n], offset, size: 100 })
  mounts = fs.activity().mounts
  print_time_of("read {picks.size} scattered ranges in one batch", () => {
    results = fs.read_many(requests, now)
    for at, (n, offset) in picks { check(results[at] == noise[n + offset..][..100], "a range") }
  })

  check(fs.activity().mounts - mounts <= fs.tapes().count(tape => tape.used_bytes > 0), "mounts")
  evict_all(edit fs, paths)
  _ = fs.read_many(requests, now)
  _ = fs.migrate(everything, now)
  scrub_some(edit fs, copies)
  for path in paths {
    fs.resize(path, 3 * mib, now)
    _ = fs.migrate(everything, now)
  }

  stale = fs.worth_repacking()
  check(not stale.is_empty(), "the repacking report")
  print_time_of("repack {stale.size} tapes", () => {
    for usage in stale { fs.repack(usage.tape) }
  })

  print_time_of("read {3 * file_count} MiB back", () => {
    for n, path in paths {
      check(fs.read(path, 0, 8 * mib, now) == noise[n..][..3 * mib], path)
    }
  })
}

// Half of the files are in one folder, and the rest in folders of ten.
fn small_files(scale: Size, copies: Size) {
  file_count = 50_000 * scale
  var fs = FileSystem.new(Config {
    disk_size: 256 * file_count,
    tape_count: 1000 * copies,
    copies,
    tape_size: file_count / 2,
    block_size: 64,
    header_size: 64,
    segment_size: 128,
  })

  paths = List.filled_by(file_count, n => if n % 2 == 0 { "flat/{n}" } else { "deep/{n / 20}/{n}" })
  contents = List.filled_by(256, i => u8(i))
  print_time_of("create {file_count} files", () => {
    for n, path in paths {
      fs.make_folders(path.cut_last('/').0)
      fs.create(path, day(n % 1000))
      fs.write(path, 0, contents, day(n % 1000))
    }
  })

  print_time_of(
    "list a folder of {file_count / 2}",
    () => check(fs.list("flat").size == file_count / 2, "list"),
  )
  for title in ["migrate the first of them", "migrate one more"] {
    print_time_of(title, () => {
      report = fs.migrate(Policy { free_target: fs.free_bytes() + 1, min_idle: 0s }, day(1000))
      check(report.migrated.size == 1, title)
    })
  }

  print_time_of("migrate the rest", () => {
    report = fs.migrate(Policy { free_target: 192 * file_count, min_idle: 0s }, day(1000))
    check(report.migrated.size == file_count - 2 and report.shortfall == 0, "the rest")
  })

  scrub_some(edit fs, copies)

  before = fs.activity()
  print_time_of("read every header", () => {
    for path in paths {
      check(fs.read(path, 0, 64, day(1000)) == contents[..64], path)
    }
  })

  check(fs.activity() == before, "headers need no tape")
  requests = paths.map(path => Request { path, offset: 0, size: 256 })
  print_time_of("recall them all in one batch", () => {
    results = fs.read_many(requests, day(1000))
    check(results.all(bytes => bytes == contents), "the batch")
  })

  evict_all(edit fs, paths)
  _ = fs.read_many(requests, day(1000))
  print_time_of("remove them all", () => {
    for path in paths { fs.remove(path) }
  })

  check(fs.tapes().all(tape => tape.stale_bytes == tape.used_bytes), "every copy is stale")
}

fn main() -> u8 {
  scale = match Env.args() {
    [] => 1
    [text] if text.to_int() is some(n) and n >= 1 => n
    else => {
      Log.line("the argument is how many times as much data to use")
      return 2
    }
  }

  for copies in 1..=2 {
    Console.print("With {copies.with_noun("copy", "copies")}:")
    large_files(scale, copies)
    small_files(scale, copies)
  }

  0
}
