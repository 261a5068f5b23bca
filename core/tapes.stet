// A simulated tape library. Tapes can only be appended to, and have to be mounted in one of a few
// drives before they're read or written. placement.stet decides which tape a copy goes to.
import xxh
import ./layout { Positive }

// What the library has done so far. A rewind is a move backward along a mounted tape.
pub data Activity { mounts: Int = 0, rewinds: Int = 0, bytes_read: Int = 0, bytes_written: Int = 0 }

// Refers to a copy that read back correctly when it was written. Only this module can make one.
pub type CopyId { pub readonly tape: Size, pub readonly index: Size }

// Which part of which file a copy is of. The path is the one that the file had at the time.
pub data Label { path: Text, offset: Size }

// Why no file needs a copy any more.
pub type Staleness = changed | deleted | damaged | repacked

// One segment's copy on a tape. It's current for as long as `staleness` is none.
pub data TapeCopy {
  label: Label,
  tape: Size,
  position: Size,
  size: Size,
  staleness: Staleness?,
  // A copy that has been found damaged stays current until its bytes are found sound elsewhere.
  is_found_damaged: Bool = false,
}

pub data TapeUsage { tape: Size, used_bytes: Size, stale_bytes: Size, is_mounted: Bool }

pub type CopyCount = Size where 1 <= it <= 2

type Record { entry: TapeCopy, checksum: u64 }

type Tape {
  bytes: List<u8> = [],
  records: List<Record> = [],
  stale_bytes: Size = 0,
  // How many of those are in copies that were spoiled as they were written.
  spoiled_bytes: Size = 0,
  // The positions where the tape garbles what it's given.
  flaws: Set<Size> = Set(),
  // Those that haven't been written to yet, so that a write only has to look at the ones it meets.
  flaws_ahead: Heap<Size> = Heap(),
  head: Size = 0,
}

pub type Library {
  tapes: List<Tape>,
  pub readonly tape_size: Size,
  drive_count: Positive,
  // How many blank tapes migration leaves for repacking. No particular ones are set apart.
  pub readonly spare_tapes: Size,
  // How many copies each segment gets.
  pub readonly copy_count: CopyCount,
  pub readonly blank_count: Size,
  // The tape that was used last is at the end.
  pub readonly mounted: List<Size> = [],
  pub readonly activity: Activity = Activity {},
}
  claim @blank_count == @tapes.count(tape => tape.bytes.size == 0)
  claim every method except [record] {
    @spare_tapes == old @spare_tapes and @copy_count == old @copy_count
  }

pub fn Library.new(
  tape_count: Size,
  tape_size: Size,
  drive_count: Positive,
  spare_tapes: Size = 0,
  copy_count: CopyCount = 1,
) -> Library {
  Library {
    tapes: List.filled(tape_count, Tape {}),
    tape_size,
    drive_count,
    spare_tapes,
    copy_count,
    blank_count: tape_count,
  }
}

pub fn Library.tape_count(self) -> Size { @tapes.size }

pub fn Library.is_mounted(self, tape: Size) -> Bool { @mounted.has(tape) }

pub fn Library.room_on(self, tape: Size) -> Int { @tape_size - @tapes[tape].bytes.size }

// How much of a tape is in current copies.
pub fn Library.current_bytes(self, tape: Size) -> Int {
  @tapes[tape].bytes.size - @tapes[tape].stale_bytes
}

pub fn Library.is_blank(self, tape: Size) -> Bool { @tapes[tape].is_blank() }

// Every blank tape is a spare, once there are no more of them than should be left.
pub fn Library.is_spare(self, tape: Size) -> Bool {
  @blank_count <= @spare_tapes and @is_blank(tape)
}

// Sorting copies by this lets them be read with no tape mounted twice or wound back between them.
// The mounted tapes go first, before another can take their drives.
pub fn Library.reading_order(self, id: CopyId) -> (Bool, Size, Size) {
  (not @is_mounted(id.tape), id.tape, id.index)
}

pub fn Library.describe(self, id: CopyId) -> read TapeCopy { @record(id).entry }

pub fn Library.usage(self) -> List<TapeUsage> {
  List.filled_by(@tapes.size, tape => TapeUsage {
    tape,
    used_bytes: @tapes[tape].bytes.size,
    stale_bytes: @tapes[tape].stale_bytes,
    is_mounted: @is_mounted(tape),
  })
}

pub fn Library.spoiled_bytes(self, tape: Size) -> Size { @tapes[tape].spoiled_bytes }

pub fn Library.stale_copies(self) -> List<TapeCopy> {
  var stale = List<TapeCopy>()
  for tape in @tapes {
    for record in tape.records {
      if record.entry.staleness is not none { stale.push(record.entry) }
    }
  }

  stale
}

// Records that no file needs a copy any more. Its space stays used.
pub fn Library.retire(edit self, id: CopyId, why: Staleness) {
  require @describe(id).staleness is none
  claim @keeps_copies_of(old self)

  @record(id).entry.staleness = why
  if why == :damaged { @record(id).entry.is_found_damaged = true }
  @tapes[id.tape].stale_bytes += @describe(id).size
}

// Makes a tape blank, once no file needs anything on it.
pub fn Library.erase(edit self, number: Size) {
  require @tapes[number].stale_bytes == @tapes[number].bytes.size
  claim every id: CopyId {
    every bytes: List<u8> {
      if id.tape != number and (old self).has_bytes(id, bytes) { @has_bytes(id, bytes) }
    }
  }

  claim every id: CopyId {
    if id.tape != number and (old self).is_unreadable(id) { @is_unreadable(id) }
  }

  worn = replace(edit @tapes[number], Tape {})
  if not worn.is_blank() { @blank_count += 1 }
  @tapes[number].flaws_ahead = Heap.of(worn.flaws.keys(), is_nearer)
  @tapes[number].flaws = worn.flaws
}

// Writes a copy at the end of a tape. As on a real drive, a second head reads what the first has
// just written. A copy that doesn't read back correctly is spoiled: it goes stale at once, and this
// returns none.
pub fn Library.write(edit self, tape: Size, label: Label, bytes: [u8]) -> CopyId? {
  proved require not bytes.is_empty()
  require bytes.size <= @room_on(tape)
  claim if result is some(id) { @has_bytes(id, bytes) and id.tape == tape }
  claim @keeps_copies_of(old self)
  claim if not (old self).is_spare(tape) { @keeps_spares_of(old self) }

  id = @append(tape, label, bytes)
  if @bytes_of(id) == bytes { return id }
  @retire(id, :damaged)
  @tapes[tape].spoiled_bytes += bytes.size
  none
}

// Runs a copy through a drive, and returns whether it still matches its checksum.
pub fn Library.load(edit self, id: CopyId) -> Bool {
  claim result == not (old self).is_unreadable(id)
  claim @keeps_copies_of(old self)

  @pass_over(id)
  if xxh.xxh64(@bytes_of(id)) != @record(id).checksum { @record(id).entry.is_found_damaged = true }
  not @is_found_damaged(id)
}

// This takes no mount.
pub fn Library.is_found_damaged(self, id: CopyId) -> Bool { @describe(id).is_found_damaged }

// Runs a copy through a drive, for a caller that will check its bytes itself.
pub fn Library.pass_over(edit self, id: CopyId) {
  claim @keeps_copies_of(old self)

  size = @describe(id).size
  @move_head(id.tape, @describe(id).position, size)
  @activity.bytes_read += size
}

// Whatever is on the tape now where a copy was written.
pub spec fn Library.on_tape(self, id: CopyId) -> [u8] { @bytes_of(id) }

// Whether a tape has a copy with this id, and exactly these bytes are where it was written.
pub spec fn Library.has_bytes(self, id: CopyId, bytes: [u8]) -> Bool {
  @tapes.get(id.tape) is some(tape)
    and tape.records.get(id.index) is some(record)
    and record.entry.size == bytes.size
    and appears_at(tape.bytes, bytes, record.entry.position)
}

// Whether a tape has a copy with this id, which has been found damaged.
pub spec fn Library.has_found_damaged(self, id: CopyId) -> Bool {
  @tapes.get(id.tape) is some(tape)
    and tape.records.get(id.index) is some(record)
    and record.entry.is_found_damaged
}

// Whether a tape has a copy with this id, which would fail to load.
pub spec fn Library.is_unreadable(self, id: CopyId) -> Bool {
  @tapes.get(id.tape) is some(tape)
    and tape.records.get(id.index) is some(record)
    and record.entry.position + record.entry.size <= tape.bytes.size
    and (record.entry.is_found_damaged or xxh.xxh64(@bytes_of(id)) != record.checksum)
}

// Whether every copy that an earlier library had is still there, with the same bytes, and none
// that was unreadable would now load.
pub spec fn Library.keeps_copies_of(self, earlier: Library) -> Bool {
  every id: CopyId {
    every bytes: List<u8> {
      if earlier.has_bytes(id, bytes) { @has_bytes(id, bytes) }
    } and if earlier.is_unreadable(id) { @is_unreadable(id) }
  }
}

// How many tapes have no used bytes.
pub spec fn Library.blank_tapes(self) -> Int { @tapes.count(tape => tape.bytes.size == 0) }

// Whether there are still as many blank tapes as should be spare, or as an earlier library had if
// that's fewer.
pub spec fn Library.keeps_spares_of(self, earlier: Library) -> Bool {
  @spare_tapes == earlier.spare_tapes and @blank_tapes() >= min(earlier.blank_tapes(), @spare_tapes)
}

// The bytes of a copy that has just been loaded.
pub fn Library.loaded(self, id: CopyId) -> [u8] {
  require @is_mounted(id.tape)
  claim @has_bytes(id, result)

  @bytes_of(id)
}

// Damages one position of a tape for good, along with the byte that's there now.
pub fn Library.damage(edit self, number: Size, position: Size) {
  edit tape = @tapes[number]
  if not tape.flaws.add(position) { return }
  if position < tape.bytes.size {
    tape.garble(position)
  } else {
    tape.flaws_ahead.push(position, is_nearer)
  }
}

// Follows what some writes would do to the tapes and the drives, without making them.
pub type DryRun {
  library: read Library,
  with_flaws: Bool,
  // How many bytes each tape would have gained.
  pub readonly written: List<Size>,
  pub readonly mounted: List<Size>,
  flaws_ahead: Map<Size, Heap<Size>> = Map(),
}

pub fn Library.dry_run(self, with_flaws: Bool) -> DryRun {
  DryRun {
    library: self,
    with_flaws,
    written: List.filled(@tapes.size, Size(0)),
    mounted: @mounted,
  }
}

// Returns whether the copy would read back correctly, as it always would without the flaws.
pub fn DryRun.write(edit self, number: Size, size: Size) -> Bool {
  @written[number] += size
  use_drive(edit @mounted, @library.drive_count, number)
  if not @with_flaws { return true }
  tape = @library.tapes[number]
  edit ahead = @flaws_ahead.get_or_insert_by(number, () => tape.flaws_ahead)
  not passes_flaw(edit ahead, tape.bytes.size + @written[number])
}

fn is_nearer(a: Size, b: Size) -> Bool { a < b }

// Drops the flaws that are before a position, and returns whether there were any.
fn passes_flaw(edit ahead: Heap<Size>, position: Int) -> Bool {
  count = ahead.size
  while ahead.peek() is some(flaw) and flaw < position { ahead.pop(is_nearer) }
  ahead.size < count
}

fn Tape.is_blank(self) -> Bool { @bytes.is_empty() }

fn Tape.garble(edit self, position: Size) { @bytes[position] = ~@bytes[position] }

fn Library.record(self, id: CopyId) -> edit Record { @tapes[id.tape].records[id.index] }

fn Library.bytes_of(self, id: CopyId) -> [u8] {
  entry = @describe(id)
  @tapes[id.tape].bytes[entry.position..entry.position + entry.size]
}

fn Library.append(edit self, number: Size, label: Label, bytes: [u8]) -> CopyId {
  proved require not bytes.is_empty()
  claim @blank_count == old @blank_count - if (old @tapes)[number].is_blank() { 1 } else { 0 }
  claim @keeps_copies_of(old self)

  position = @tapes[number].bytes.size
  @move_head(number, position, bytes.size)
  @activity.bytes_written += bytes.size

  edit tape = @tapes[number]
  if tape.is_blank() { @blank_count -= 1 }
  tape.bytes.extend(bytes)
  while tape.flaws_ahead.peek() is some(flaw) and flaw < tape.bytes.size {
    invariant tape.bytes.size >= position and tape.bytes[..position] == (old @tapes)[number].bytes

    if flaw < position { panic("no earlier write has met this flaw") }
    tape.garble(flaw)
    tape.flaws_ahead.pop(is_nearer)
  }

  entry = TapeCopy { label, tape: number, position, size: bytes.size, staleness: none }
  tape.records.push(Record { entry, checksum: xxh.xxh64(bytes) })
  CopyId { tape: number, index: tape.records.size - 1 }
}

fn Library.move_head(edit self, tape: Size, position: Size, size: Size) {
  @mount(tape)
  if position < @tapes[tape].head { @activity.rewinds += 1 }
  @tapes[tape].head = position + size
}

fn Library.mount(edit self, tape: Size) {
  if not @is_mounted(tape) {
    @tapes[tape].head = 0
    @activity.mounts += 1
  }

  use_drive(edit @mounted, @drive_count, tape)
}

// If every drive is taken, this unloads the tape that has been idle the longest.
fn use_drive(edit mounted: List<Size>, drive_count: Positive, tape: Size) {
  if mounted.find(tape) is some(at) {
    mounted.remove(at)
  } else if mounted.size == drive_count {
    mounted.remove(0)
  }

  mounted.push(tape)
}
