// What a file holds, apart from its name.
import ./error { Reason }
import ./placement { Destination }
import ./segment { Segment }
import ./storage { Storage }
import ./tapes { CopyId, Label }

pub type File {
  pub readonly size: Size,
  pub last_used: Moment,
  pub readonly segments: List<Segment>,
}
  // The header never leaves the disk.
  claim @segments.is_empty() or @segments[0].is_on_disk()

pub fn File.new(now: Moment) -> File { File { size: 0, last_used: now, segments: [] } }

pub fn File.disk_blocks(self) -> Int { @segments.sum(segment => segment.disk_blocks()) }

// The blocks that migration could free, which are all but the header's.
pub fn File.releasable_blocks(self) -> Int {
  claim result == @blocks_past_header()

  if @segments.is_empty() { 0 } else { @segments[1..].sum(segment => segment.disk_blocks()) }
}

pub spec fn File.blocks_past_header(self) -> Int {
  claim result >= 0

  @segments[min(1, @segments.size)..].sum(segment => segment.disk_blocks())
}

pub spec fn File.differs_only_in_copies(self, other: File) -> Bool {
  @size == other.size
    and @last_used == other.last_used
    and @segments.size == other.segments.size
    and every index, segment in @segments { segment.has_blocks_of(other.segments[index]) }
}

// How much of the file is on the disk, and has fewer current copies than it should.
pub fn File.uncopied_bytes(self, storage: Storage) -> Int {
  @segments.sum(segment => if segment.awaits_copying(storage) { segment.size } else { 0 })
}

pub fn File.copies(self) -> List<CopyId> {
  var ids = List<CopyId>()
  for segment in @segments { segment.on_tape.each_id(id => ids.push(id)) }

  ids
}

// Gives each segment that has no copy its only one, until the tapes run out.
pub fn File.copy_once(edit self, edit storage: Storage, edit to: Destination, path: Str) {
  claim @segments.size == old @segments.size
    and @blocks_past_header() == (old self).blocks_past_header()
  claim every index, segment in @segments { segment.is_as_placed((old @segments)[index]) }
  claim identical(storage.disk, old storage.disk)
  claim storage.library.keeps_copies_of(old storage.library)
  claim to.purpose == old to.purpose
  claim if to.purpose == :migration { storage.library.keeps_spares_of(old storage.library) }

  // A header's copy frees no block, so it isn't worth any tape unless a segment could follow it.
  body = @segments[min(1, @segments.size)..]
  if body.first_where(segment => segment.on_tape.is_empty()) is some(next)
      and not to.has_room(storage.library, next.size) {
    return
  }

  for index, edit segment in @segments {
    if not segment.on_tape.is_empty() { continue }
    label = Label { path, offset: storage.layout.start_of(index) }
    if not segment.copy_once(edit storage, edit to, label) { return }
  }
}

pub fn File.move_copy(
  edit self,
  edit storage: Storage,
  edit to: Destination,
  path: Str,
  index: Size,
  bytes: [u8],
) -> Bool {
  label = Label { path, offset: storage.layout.start_of(index) }
  @segments[index].move_copy(edit storage, edit to, label, bytes)
}

pub fn File.add_copy(
  edit self,
  edit storage: Storage,
  tape: Size,
  path: Str,
  index: Size,
  bytes: [u8],
) -> Bool {
  claim @blocks_past_header() == (old self).blocks_past_header()

  label = Label { path, offset: storage.layout.start_of(index) }
  @segments[index].add_copy(edit storage, tape, label, bytes)
}

pub fn File.compare(edit self, edit storage: Storage, index: Size, id: CopyId) -> Bool {
  claim @blocks_past_header() == (old self).blocks_past_header()

  @segments[index].compare(edit storage, id)
}

// Frees the blocks of a segment whose copies have been compared. The header is never released.
pub fn File.release(edit self, edit storage: Storage, index: Size) {
  proved require @segments.get(index) is some(segment) and segment.is_safe_on_tape(storage)
  require index >= 1
  claim @blocks_past_header() <= (old self).blocks_past_header()
  claim storage.disk.free_blocks + @blocks_past_header()
    == old storage.disk.free_blocks + (old self).blocks_past_header()

  @segments[index].release(edit storage)
}

// Runs one of a segment's copies through a drive, and returns whether it's sound. Fails if it
// isn't, and the bytes can't be anywhere else either.
pub fn File.load(edit self, edit storage: Storage, index: Size, id: CopyId) -> Bool fails Reason {
  edit segment = @segments[index]
  if segment.load(edit storage, id) { return true }
  if segment.is_lost(storage) { fail :damaged(id.tape) }
  false
}

// Loads a copy of a segment that's only on tape. If it's sound, it's kept on the disk too if
// there's room.
pub fn File.recall(edit self, edit storage: Storage, index: Size, id: CopyId) -> Bool fails Reason {
  if not @load(edit storage, index, id) { return false }
  edit segment = @segments[index]
  if storage.disk.can_grow(0, segment.size) { segment.restore(edit storage, id) }
  true
}

// The opening bytes, which stay on the disk even in a stub.
pub fn File.header(self, storage: Storage) -> List<u8> {
  segment = @segments.first() else return []
  segment.contents(storage)
}

// Writes at any offset, and fills a gap before it with zeros.
pub fn File.write(edit self, edit storage: Storage, offset: Size, bytes: [u8]) fails Reason {
  end = offset + bytes.size
  new_size = max(@size, end)
  var needed = storage.disk.blocks_for(new_size) - storage.disk.blocks_for(@size)

  // A segment on tape needs its blocks again, but its bytes only if some of them survive the write.
  var partly_kept = List<Int>()
  for piece in storage.layout.pieces(min(offset, @size), end) {
    segment = @segments.get(piece.index) else break
    if segment.is_on_disk() { continue }
    needed += storage.disk.blocks_for(segment.size)
    if piece.offset_in_segment > 0 or piece.size < segment.size { partly_kept.push(piece.index) }
  }

  check_room(storage, needed)
  for index in partly_kept {
    loaded = @load_any(edit storage, index)
    @segments[index].restore(edit storage, loaded)
  }

  @segments.grow_to(storage.layout.count_for(new_size), Segment.new())
  for gap in storage.layout.pieces(@size, offset) {
    @segments[gap.index].write(edit storage, gap.offset_in_segment + gap.size, [])
  }

  for piece in storage.layout.pieces(offset, end) {
    at = piece.offset_in_file - offset
    @segments[piece.index].write(edit storage, piece.offset_in_segment, bytes[at..at + piece.size])
  }

  @size = new_size
}

pub fn File.truncate(edit self, edit storage: Storage, size: Size) fails Reason {
  require size <= @size

  cuts = storage.layout.pieces(size, @size).list()

  // If the new end is inside a segment that's on tape, the start of that segment is recalled.
  var loaded: CopyId? = none
  if cuts.first() is some(cut)
      and cut.offset_in_segment > 0
      and not @segments[cut.index].is_on_disk() {
    freed = @segments[cut.index..].sum(segment => segment.disk_blocks())
    check_room(storage, storage.disk.blocks_for(cut.offset_in_segment) - freed)
    loaded = @load_any(edit storage, cut.index)
  }

  // Going backward frees those blocks before they're needed.
  for cut in reverse cuts {
    @segments[cut.index].truncate(edit storage, cut.offset_in_segment, loaded)
  }

  @segments.truncate(storage.layout.count_for(size))
  @size = size
}

// Gives up the blocks and the copies of a file that has been removed.
pub fn File.discard(take self, edit storage: Storage) {
  for edit segment in @segments { segment.truncate(edit storage, 0) }
}

// Loads a sound copy of a segment that's only on tape, trying one on a mounted tape first.
fn File.load_any(edit self, edit storage: Storage, index: Size) -> CopyId fails Reason {
  var ids = List<CopyId>()
  @segments[index].on_tape.each_id(id => ids.push(id))
  ids.sort_by(id => storage.library.reading_order(id))
  for id in ids {
    if @load(edit storage, index, id) { return id }
  }

  panic("loading the last copy fails unless it's sound")
}

fn check_room(storage: Storage, blocks: Int) fails Reason {
  if blocks > storage.disk.free_blocks { fail :disk_full(blocks * storage.disk.block_size) }
}
