// The devices that every file's bytes are kept on.
import ./config { BadConfig, Config }
import ./disk { Disk }
import ./layout { Layout }
import ./tapes { Library }

pub data Storage { layout: Layout, disk: Disk, library: Library }

pub fn Storage.new(config: Config) -> Storage fails BadConfig {
  config.check()
  Storage {
    layout: Layout { header_size: config.header_size, segment_size: config.segment_size },
    disk: Disk.new(config.block_size, config.disk_size / config.block_size),
    library: Library.new(
      config.tape_count,
      config.tape_size,
      config.drive_count,
      config.spare_count(),
      config.copies,
    ),
  }
}

pub fn Storage.free_bytes(self) -> Int { @disk.free_blocks * @disk.block_size }

// Whether all that was on the disk or a tape in an earlier state is still there.
pub spec fn Storage.keeps_bytes_of(self, earlier: Storage) -> Bool {
  @disk.keeps_bytes_of(earlier.disk) and @library.keeps_copies_of(earlier.library)
}
