// README.md's first example.
import hsm { Config, FileSystem, Policy }

const mib = 1 << 20

fn main() {
  var fs = FileSystem.new(Config { disk_size: 16 * mib, tape_count: 4, tape_size: 64 * mib })
  written = Clock.now()
  fs.make_folders("runs/1990")
  fs.create("runs/1990/ocean.nc", written)
  fs.write("runs/1990/ocean.nc", 0, List.filled(10 * mib, u8(7)), written)

  later = written + 24h * 90
  report = fs.migrate(Policy { free_target: 12 * mib, min_idle: 24h * 30 }, later)
  Console.print(report.migrated.join(", "))        // runs/1990/ocean.nc
  Console.print("{report.shortfall} bytes short")  // 0 bytes short

  // This recalls one segment, which joins the 4 KiB header on the disk.
  _ = fs.read("runs/1990/ocean.nc", 5 * mib, 100, later)
  Console.print("{fs.info("runs/1990/ocean.nc").disk_bytes / 1024} KiB")  // 1028 KiB
}
