// What a file holds, apart from its name.
import ./config { BadConfig, Config }
import ./disk { Disk, Extent }
import ./error { Reason }
import ./layout { Layout }

// Where every file's bytes are kept.
pub data Storage { layout: Layout, disk: Disk }

pub fn Storage.new(config: Config) -> Storage fails BadConfig {
  config.check()
  Storage {
    layout: Layout { header_size: config.header_size, segment_size: config.segment_size },
    disk: Disk.new(config.block_size, config.disk_size / config.block_size),
  }
}

pub type File { pub readonly size: Size, pub last_used: Moment, segments: List<Extent> }

pub fn File.new(now: Moment) -> File { File { size: 0, last_used: now, segments: [] } }

pub fn File.disk_blocks(self) -> Int { @segments.sum(segment => segment.block_count()) }

// Returns the bytes in a range, or as many of them as the file has.
pub fn File.read(self, storage: Storage, offset: Size, size: Size) -> List<u8> {
  end = min(offset + size, @size)
  var out = List.filled(max(end - offset, 0), u8(0))
  for piece in storage.layout.pieces(offset, end) {
    at = piece.offset_in_file - offset
    storage.disk.read(
      @segments[piece.index],
      piece.offset_in_segment,
      edit out[at..at + piece.size],
    )
  }

  out
}

// Writes at any offset, and fills a gap before it with zeros.
pub fn File.write(edit self, edit storage: Storage, offset: Size, bytes: [u8]) fails Reason {
  end = offset + bytes.size
  new_size = max(@size, end)
  storage.check_room(storage.disk.blocks_for(new_size) - storage.disk.blocks_for(@size))

  @segments.grow_to(storage.layout.count_for(new_size), Extent.new())
  for gap in storage.layout.pieces(@size, offset) {
    storage.disk.write(edit @segments[gap.index], gap.offset_in_segment + gap.size, [])
  }

  for piece in storage.layout.pieces(offset, end) {
    at = piece.offset_in_file - offset
    storage.disk.write(
      edit @segments[piece.index],
      piece.offset_in_segment,
      bytes[at..at + piece.size],
    )
  }

  @size = new_size
}

pub fn File.truncate(edit self, edit storage: Storage, size: Size) {
  require size <= @size

  for cut in storage.layout.pieces(size, @size) {
    storage.disk.truncate(edit @segments[cut.index], cut.offset_in_segment)
  }

  @segments.truncate(storage.layout.count_for(size))
  @size = size
}

fn Storage.check_room(self, blocks: Int) fails Reason {
  if blocks > @disk.free_blocks { fail :disk_full(blocks * @disk.block_size) }
}
