// What a file holds, apart from its name.
import ./error { Reason }
import ./segment { Segment }
import ./storage { Storage }

pub type File { pub readonly size: Size, pub last_used: Moment, segments: List<Segment> }

pub fn File.new(now: Moment) -> File { File { size: 0, last_used: now, segments: [] } }

pub fn File.disk_blocks(self) -> Int { @segments.sum(segment => segment.disk_blocks()) }

// Returns the bytes in a range, or as many of them as the file has.
pub fn File.read(self, storage: Storage, offset: Size, size: Size) -> List<u8> {
  end = min(offset + size, @size)
  var out = List.filled(max(end - offset, 0), u8(0))
  for piece in storage.layout.pieces(offset, end) {
    at = piece.offset_in_file - offset
    @segments[piece.index].read(storage, piece.offset_in_segment, edit out[at..at + piece.size])
  }

  out
}

// Writes at any offset, and fills a gap before it with zeros.
pub fn File.write(edit self, edit storage: Storage, offset: Size, bytes: [u8]) fails Reason {
  end = offset + bytes.size
  new_size = max(@size, end)
  check_room(storage, storage.disk.blocks_for(new_size) - storage.disk.blocks_for(@size))

  @segments.grow_to(storage.layout.count_for(new_size), Segment.new())
  for gap in storage.layout.pieces(@size, offset) {
    @segments[gap.index].write(edit storage, gap.offset_in_segment + gap.size, [])
  }

  for piece in storage.layout.pieces(offset, end) {
    at = piece.offset_in_file - offset
    @segments[piece.index].write(edit storage, piece.offset_in_segment, bytes[at..at + piece.size])
  }

  @size = new_size
}

pub fn File.truncate(edit self, edit storage: Storage, size: Size) {
  require size <= @size

  for cut in storage.layout.pieces(size, @size) {
    @segments[cut.index].truncate(edit storage, cut.offset_in_segment)
  }

  @segments.truncate(storage.layout.count_for(size))
  @size = size
}

fn check_room(storage: Storage, blocks: Int) fails Reason {
  if blocks > storage.disk.free_blocks { fail :disk_full(blocks * storage.disk.block_size) }
}
