// A climate institute writes 24 MiB of model output to a disk that holds 10 MiB.
import hsm { Config, FileSystem, Policy, Request }

const kib = 1024
const mib = 1024 * kib
const years = [1990, 1991, 1992, 1993]

// A line that describes the data, and then the data.
fn model_output(title: Str, size: Size) -> List<u8> {
  var bytes = concat(["{title}\n"])
  bytes.grow_to(size, '~')
  bytes
}

// Runs the model for a year, first making room for each file that it writes.
fn run_model(edit fs: FileSystem, year: Int, now: Moment) {
  fs.make_folders("runs/{year}")
  for (name, size) in [("ocean", 3 * mib), ("air", 2 * mib), ("ice", mib)] {
    report = fs.migrate(Policy { free_target: size, min_idle: 24h * 30 }, now)
    for path in report.migrated { Console.print("  migrated {path}") }
    for path in report.companions { Console.print("    and copied {path} beside it") }

    path = "runs/{year}/{name}.nc"
    fs.create(path, now)
    fs.write(path, 0, model_output("Daily {name} temperatures, {year}", size), now)
  }
}

fn print_catalog(fs: FileSystem, folder: Str) {
  for entry in fs.list(folder) {
    :file(info) = entry.kind else continue
    title = fs.header("{folder}/{entry.name}").cut('\n').0.utf8_lossy()
    Console.print(
      "  {entry.name}: {info.disk_bytes / kib} of {info.size / kib} KiB on disk, \"{title}\""
    )
  }
}

fn main() {
  var fs = FileSystem.new(Config {
    disk_size: 10 * mib,
    tape_count: 4,
    tape_size: 8 * mib,
    segment_size: 64 * kib,
  })

  Console.print("Running four years of the model:")
  start = Moment.epoch()
  for at, year in years { run_model(edit fs, year, start + 24h * 60 * at) }

  Console.print("\nThe stubs of 1990:")
  before = fs.activity()
  print_catalog(fs, "runs/1990")
  Console.print("  That took {fs.activity().mounts - before.mounts} mounts.")

  Console.print("\nSampling each year's ocean on two dates:")
  var requests = List<Request>()
  paths = years.map(year => "runs/{year}/ocean.nc")
  for offset in [mib, 2 * mib] {
    for path in paths { requests.push(Request { path, offset, size: 100 }) }
  }

  samples = fs.read_many(requests, start + 24h * 200)
  mounts = fs.activity().mounts - before.mounts
  recalled = fs.activity().bytes_read - before.bytes_read
  Console.print("  {samples.size} reads took {mounts} mounts, and recalled {recalled / kib} KiB.")

  Console.print("\nRemoving the ocean and air of 1990:")
  for name in ["ocean", "air"] { fs.remove("runs/1990/{name}.nc") }
  for usage in fs.worth_repacking() {
    Console.print(
      "  Tape {usage.tape} has {usage.stale_bytes / kib} KiB stale, of {usage.used_bytes / kib}."
    )
    fs.repack(usage.tape)
    Console.print("  After repacking, it has {fs.tapes()[usage.tape].used_bytes} bytes in use.")
  }
}
