// The unit that moves between disk and tape. Only this module can part a segment from its blocks or
// from its copies, so it's the one to read for why no data is lost.
import ./copies { Copies }
import ./disk { Extent }
import ./placement { Destination, store_on }
import ./storage { Storage }
import ./tapes { CopyId, Label, Staleness }

// A change drops `on_tape`, so a copy that's there is always current.
pub type Segment { pub readonly size: Size, on_disk: Extent?, pub readonly on_tape: Copies }
  // A segment is always somewhere.
  claim @on_disk is not none or not @on_tape.is_empty()
  claim if @on_disk is some(extent) { extent.size == @size }

pub fn Segment.new() -> Segment {
  Segment { size: 0, on_disk: Extent.new(), on_tape: Copies.new() }
}

pub fn Segment.is_on_disk(self) -> Bool { @on_disk is not none }

pub fn Segment.disk_blocks(self) -> Size { @on_disk.map(extent => extent.block_count()) else 0 }

pub fn Segment.lacks_copies(self, storage: Storage) -> Bool {
  @on_tape.size() < storage.library.copy_count
}

// Migration only copies what's on the disk.
pub fn Segment.awaits_copying(self, storage: Storage) -> Bool {
  @is_on_disk() and @lacks_copies(storage)
}

// Whether it's off the disk, and has too few copies besides those that have been found damaged.
pub fn Segment.is_at_risk(self, storage: Storage) -> Bool {
  not @is_on_disk()
    and @on_tape.count(id => not storage.library.is_found_damaged(id)) < storage.library.copy_count
}

// Whether it's off the disk, and every copy has been found damaged.
pub fn Segment.is_lost(self, storage: Storage) -> Bool {
  not @is_on_disk() and @on_tape.all(id => storage.library.is_found_damaged(id))
}

// Whether these are the bytes that a read would find: on the disk, or failing that on tape.
pub spec fn Segment.has_bytes(self, storage: Storage, bytes: [u8]) -> Bool {
  if @on_disk is some(extent) {
    storage.disk.has_bytes(extent, bytes)
  } else {
    @copy_has_bytes(storage, bytes)
  }
}

// Whether a copy has these bytes, and any other either has them too or would fail to load.
pub spec fn Segment.copy_has_bytes(self, storage: Storage, bytes: [u8]) -> Bool {
  library = storage.library
  @on_tape.first is some(first)
    and if @on_tape.second is some(second) {
      if library.has_bytes(first, bytes) {
        library.has_bytes(second, bytes) or library.is_unreadable(second)
      } else {
        library.has_bytes(second, bytes) and library.is_unreadable(first)
      }
    } else {
      library.has_bytes(first, bytes)
    }
}

// Whether the segment is on the disk, and a copy has exactly the bytes that are there.
pub spec fn Segment.matches(self, storage: Storage, id: CopyId) -> Bool {
  @on_disk is some(extent) and every bytes: List<u8> {
    if storage.disk.has_bytes(extent, bytes) { storage.library.has_bytes(id, bytes) }
  }
}

// Whether it has as many copies as were asked for, and each matches the disk.
pub spec fn Segment.is_safe_on_tape(self, storage: Storage) -> Bool {
  @on_tape.size() >= storage.library.copy_count and every id: CopyId {
    if @on_tape.has(id) { @matches(storage, id) }
  }
}

pub spec fn Segment.has_blocks_of(self, other: Segment) -> Bool {
  @size == other.size and identical(@on_disk, other.on_disk)
}

// Whether a read would go to the same blocks as for another segment, or else to the same copy.
pub spec fn Segment.is_as_placed(self, other: Segment) -> Bool {
  identical(@on_disk, other.on_disk) and (@on_disk is not none or @on_tape == other.on_tape)
}

// Fills out from a segment that's on disk.
pub fn Segment.read(self, storage: Storage, offset: Size, edit out: [u8]) {
  extent = @on_disk else panic("the segment is on disk")
  storage.disk.read(extent, offset, edit out)
}

pub fn Segment.contents(self, storage: Storage) -> List<u8> {
  claim @has_bytes(storage, result)

  var bytes = List.filled(@size, u8(0))
  @read(storage, 0, edit bytes)
  bytes
}

// The segment's bytes, from the disk or else from a sound copy that has just been loaded.
pub fn Segment.contents_or_copy(self, storage: Storage, loaded: CopyId) -> List<u8> {
  if @is_on_disk() { @contents(storage) } else { copy storage.library.loaded(loaded) }
}

// Gives a segment that has no copy its only one. Returns false if no tape has room.
pub fn Segment.copy_once(
  edit self,
  edit storage: Storage,
  edit to: Destination,
  label: Label,
) -> Bool {
  require @on_tape.is_empty(), @size > 0
  claim result == not @on_tape.is_empty()
  claim every bytes: List<u8> {
    if result and @has_bytes(storage, bytes) { @copy_has_bytes(storage, bytes) }
  }

  claim identical(@on_disk, old @on_disk) and identical(storage.disk, old storage.disk)
  claim storage.library.keeps_copies_of(old storage.library)
  claim to.purpose == old to.purpose
  claim if to.purpose == :migration { storage.library.keeps_spares_of(old storage.library) }

  bytes = @contents(storage)
  @on_tape.add(to.store(edit storage.library, label, bytes) else return false)
  true
}

// Adds a copy of the segment's bytes, which the caller has read, on a tape that has none of it.
// Returns false if that tape is a spare or has no room.
pub fn Segment.add_copy(
  edit self,
  edit storage: Storage,
  tape: Size,
  label: Label,
  bytes: [u8],
) -> Bool {
  require bytes.size == @size, @lacks_copies(storage), @on_tape.on(tape) is none
  claim if (old self).has_bytes(old storage, bytes) { @has_bytes(storage, bytes) }
  claim every id: CopyId {
    if @on_tape.has(id) {
      (old @on_tape).has(id) or storage.library.has_bytes(id, bytes)
    }
  }

  claim @has_blocks_of(old self) and identical(storage.disk, old storage.disk)
  claim storage.library.keeps_copies_of(old storage.library)
  claim storage.library.keeps_spares_of(old storage.library)

  @on_tape.add(store_on(edit storage.library, tape, label, bytes) else return false)
  true
}

// Writes a new copy of the segment's bytes, which the caller has read, in place of the one on the
// tape that a repack is emptying. If no tape has room, it keeps the old one and returns false.
pub fn Segment.move_copy(
  edit self,
  edit storage: Storage,
  edit to: Destination,
  label: Label,
  bytes: [u8],
) -> Bool {
  require bytes.size == @size, @size > 0
  require to.purpose is :repack(source) and (@on_tape.size() < 2 or @on_tape.on(source) is not none)
  claim if (old self).has_bytes(old storage, bytes) { @has_bytes(storage, bytes) }
  claim every id: CopyId {
    if @on_tape.has(id) {
      (old @on_tape).has(id) or storage.library.has_bytes(id, bytes)
    }
  }

  claim if result {
    to.purpose is :repack(source) and @on_tape.on(source) is none
  } else {
    @on_tape == old @on_tape
  }

  claim to.purpose == old to.purpose
  claim identical(@on_disk, old @on_disk) and identical(storage.disk, old storage.disk)
  claim storage.library.keeps_copies_of(old storage.library)

  :repack(source) = to.purpose else panic("only a repack moves a copy")
  twin = @on_tape.apart_from(source)?.tape
  id = to.store(edit storage.library, label, bytes, twin) else return false

  // The old one has gone already if it was found damaged.
  previous = @on_tape.remove(source)
  @on_tape.add(id)
  if previous is some(moved) { storage.library.retire(moved, :repacked) }
  true
}

// Reads a copy back, and returns whether it has exactly the bytes that are on the disk. If not, it
// has decayed since it was written, and is given up.
pub fn Segment.compare(edit self, edit storage: Storage, id: CopyId) -> Bool {
  require @on_tape.has(id)
  claim @on_disk is some(blocks)
    and result == storage.disk.has_bytes(blocks, storage.library.on_tape(id))
  claim if result { @matches(storage, id) and @on_tape == old @on_tape }
  claim storage.library.keeps_spares_of(old storage.library)
  claim identical(@on_disk, old @on_disk) and identical(storage.disk, old storage.disk)
  claim storage.library.keeps_copies_of(old storage.library)

  extent = @on_disk else panic("the segment is on disk")
  storage.library.pass_over(id)
  if storage.disk.holds(extent, storage.library.loaded(id)) { return true }
  @drop_damaged(edit storage, id)
  false
}

// Gives up the disk blocks of a segment that has all its copies, each of which has been compared.
pub fn Segment.release(edit self, edit storage: Storage) {
  proved require @is_safe_on_tape(storage)
  claim every bytes: List<u8> {
    if (old self).has_bytes(old storage, bytes) { @has_bytes(storage, bytes) }
  }

  claim storage.keeps_bytes_of(old storage)
  claim @on_tape == old @on_tape and not @is_on_disk()

  edit extent = @on_disk else panic("the segment is on disk")
  storage.disk.truncate(edit extent, 0)
  @on_disk = none
}

// Runs a copy through a drive, and returns whether it's sound. A copy that has been found damaged
// is given up as soon as the bytes are known to be sound elsewhere, and no sooner.
pub fn Segment.load(edit self, edit storage: Storage, id: CopyId) -> Bool {
  require @on_tape.has(id)
  claim every bytes: List<u8> {
    if (old self).has_bytes(old storage, bytes) {
      @has_bytes(storage, bytes)
        and if result and not @is_on_disk() { storage.library.has_bytes(id, bytes) }
    }
  }

  claim every kept: CopyId {
    if @on_tape.has(kept) { (old @on_tape).has(kept) }
  }

  claim @has_blocks_of(old self) and identical(storage.disk, old storage.disk)
  claim storage.library.keeps_copies_of(old storage.library)
  claim storage.library.keeps_spares_of(old storage.library)

  if not storage.library.load(id) {
    if @is_on_disk() { @drop_damaged(edit storage, id) }
    return false
  }

  if @on_tape.apart_from(id.tape) is some(twin) and storage.library.is_found_damaged(twin) {
    @drop_damaged(edit storage, twin)
  }

  true
}

// Puts a copy that has just been loaded back on the disk, which has room for it.
pub fn Segment.restore(edit self, edit storage: Storage, loaded: CopyId) {
  @restore_start(edit storage, loaded, @size)
}

// A segment that's only on tape has to be overwritten whole.
pub fn Segment.write(edit self, edit storage: Storage, offset: Size, bytes: [u8]) {
  require @is_on_disk() or (offset == 0 and bytes.size >= @size)
  require storage.disk.can_grow(if @is_on_disk() { @size } else { 0 }, offset + bytes.size)
  claim @on_tape.is_empty()

  var extent = @on_disk.take() else Extent.new()
  storage.disk.write(edit extent, offset, bytes)
  @size = extent.size
  @on_disk = extent
  @drop_copies(edit storage, :changed)
}

// If the segment is only on tape and some of it is kept, a copy has just been loaded, and the disk
// has room for that part.
pub fn Segment.truncate(edit self, edit storage: Storage, size: Size, loaded: CopyId? = none) {
  require size < @size
  claim @on_tape.is_empty()

  if edit @on_disk is some(extent) {
    storage.disk.truncate(edit extent, size)
  } else if size == 0 {
    @on_disk = Extent.new()
  } else {
    @restore_start(edit storage, loaded else panic("a copy has been loaded"), size)
  }

  @size = size
  @drop_copies(edit storage, if size == 0 { :deleted } else { :changed })
}

fn Segment.restore_start(edit self, edit storage: Storage, id: CopyId, size: Size) {
  require not @is_on_disk(), @on_tape.has(id)

  var extent = Extent.new()
  storage.disk.write(edit extent, 0, storage.library.loaded(id)[..size])
  @size = size
  @on_disk = extent
}

fn Segment.drop_damaged(edit self, edit storage: Storage, id: CopyId) {
  require @on_tape.has(id)
  proved require @is_on_disk() or @on_tape.size() == 2

  _ = @on_tape.remove(id.tape)
  storage.library.retire(id, :damaged)
}

fn Segment.drop_copies(edit self, edit storage: Storage, why: Staleness) {
  require @is_on_disk()

  replace(edit @on_tape, Copies.new()).each_id(id => storage.library.retire(id, why))
}
