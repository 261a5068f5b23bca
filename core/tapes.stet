// A simulated tape library. Tapes can only be appended to, and have to be mounted in one of a few
// drives before they're read or written.
import xxh
import ./layout { Positive }

// What the library has done so far. A rewind is a move backward along a mounted tape.
pub data Activity { mounts: Int = 0, rewinds: Int = 0, bytes_read: Int = 0, bytes_written: Int = 0 }

// Refers to a copy that read back correctly when it was written. Only this module can make one.
pub type CopyId { pub readonly tape: Size, pub readonly index: Size }

// Which part of which file a copy is of. The path is the one that the file had at the time.
pub data Label { path: Text, offset: Size }

// Why no file needs a copy any more.
pub type Staleness = changed | deleted | damaged | repacked

// One segment's copy on a tape. It's current for as long as `staleness` is none.
pub data TapeCopy {
  label: Label,
  tape: Size,
  position: Size,
  size: Size,
  staleness: Staleness?,
  // A copy that has been found damaged stays current until its bytes are found sound elsewhere.
  is_found_damaged: Bool = false,
}

pub data TapeUsage { tape: Size, used_bytes: Size, stale_bytes: Size, is_mounted: Bool }

pub type CopyCount = Size where 1 <= it <= 2

type Record { entry: TapeCopy, checksum: u64 }

type Tape {
  bytes: List<u8> = [],
  records: List<Record> = [],
  stale_bytes: Size = 0,
  // How many of those are in copies that were spoiled as they were written.
  spoiled_bytes: Size = 0,
  // The positions where the tape garbles what it's given.
  flaws: Set<Size> = Set(),
  // Those that haven't been written to yet, so that a write only has to look at the ones it meets.
  flaws_ahead: Heap<Size> = Heap(),
  head: Size = 0,
}

pub type Library {
  tapes: List<Tape>,
  pub readonly tape_size: Size,
  drive_count: Positive,
  // How many blank tapes migration leaves for repacking. No particular ones are set apart.
  pub readonly spare_tapes: Size,
  // How many copies each segment gets.
  pub readonly copy_count: CopyCount,
  blank_count: Size,
  // The tape that was used last is at the end.
  mounted: List<Size> = [],
  pub readonly activity: Activity = Activity {},
}
  claim @blank_count == @tapes.count(tape => tape.bytes.size == 0)
  claim every method except [record] {
    @spare_tapes == old @spare_tapes and @copy_count == old @copy_count
  }

// Where a group of copies that belong together is being written, and how much of it is left.
pub type Destination {
  pub readonly tape: Size?,
  remaining: Int,
  // The tape that a repack is emptying. It's none in a migration.
  pub readonly avoided: Size? = none,
}
  claim @tape is none or @tape != @avoided

// A copy that a repack has to write, and the tape that holds its twin.
pub data Move { size: Positive, twin: Size? }

// Has the next copy go to this tape, if that still has room for it.
pub fn Destination.turn_to(edit self, tape: Size) {
  require tape != @avoided

  @tape = tape
}

pub fn Library.new(
  tape_count: Size,
  tape_size: Size,
  drive_count: Positive,
  spare_tapes: Size = 0,
  copy_count: CopyCount = 1,
) -> Library {
  Library {
    tapes: List.filled(tape_count, Tape {}),
    tape_size,
    drive_count,
    spare_tapes,
    copy_count,
    blank_count: tape_count,
  }
}

pub fn Library.tape_count(self) -> Size { @tapes.size }

pub fn Library.is_mounted(self, tape: Size) -> Bool { @mounted.has(tape) }

pub fn Library.room_on(self, tape: Size) -> Int { @tape_size - @tapes[tape].bytes.size }

// Sorting copies by this lets them be read with no tape mounted twice or wound back between them.
// The mounted tapes go first, before another can take their drives.
pub fn Library.reading_order(self, id: CopyId) -> (Bool, Size, Size) {
  (not @is_mounted(id.tape), id.tape, id.index)
}

pub fn Library.describe(self, id: CopyId) -> read TapeCopy { @record(id).entry }

pub fn Library.usage(self) -> List<TapeUsage> {
  List.filled_by(@tapes.size, tape => TapeUsage {
    tape,
    used_bytes: @tapes[tape].bytes.size,
    stale_bytes: @tapes[tape].stale_bytes,
    is_mounted: @is_mounted(tape),
  })
}

pub fn Library.spoiled_bytes(self, tape: Size) -> Size { @tapes[tape].spoiled_bytes }

pub fn Library.stale_copies(self) -> List<TapeCopy> {
  var stale = List<TapeCopy>()
  for tape in @tapes {
    for record in tape.records {
      if record.entry.staleness is not none { stale.push(record.entry) }
    }
  }

  stale
}

// Records that no file needs a copy any more. Its space stays used.
pub fn Library.retire(edit self, id: CopyId, why: Staleness) {
  require @describe(id).staleness is none
  claim @keeps_copies_of(old self)

  @record(id).entry.staleness = why
  if why == :damaged { @record(id).entry.is_found_damaged = true }
  @tapes[id.tape].stale_bytes += @describe(id).size
}

// How many bytes of segments migration can surely give all their copies, flaws aside, if none is
// larger than this. A copy is never split, so the end of each tape may go unused.
pub fn Library.sure_room(self, largest_copy: Positive) -> i128 {
  sure_size = max(@tape_size - (largest_copy - 1), 0)
  on_spares = i128(min(@spare_tapes, @blank_count)) * sure_size
  total = @tapes.sum(tape => i128(max(sure_size - tape.bytes.size, 0))) - on_spares
  if @copy_count == 1 { return total }

  // A segment can have both copies until all the tapes but one are full. That takes more than
  // either of the two emptiest would hold, and more than the others would hold between them.
  rooms = @tapes.filter_map(tape => if tape.is_blank() {
    none
  } else {
    max(sure_size - tape.bytes.size, 0)
  }) + List.filled(max(@blank_count - @spare_tapes, 0), sure_size)

  [.., second, emptiest] = rooms.sorted() else return 0
  max(i128(second), (total - emptiest) / 2)
}

// Chooses a tape for a group that's being migrated, trying the preferred ones first.
pub fn Library.destination(self, size: Int, preferred: [Size] = []) -> Destination {
  tape = preferred.first_where(tape => @takes(tape, size)) else @choose_tape(size)
  Destination { tape, remaining: size }
}

// Whether a copy of this size could be stored, flaws aside.
pub fn Library.has_room(self, to: Destination, size: Size) -> Bool {
  @takes(to.tape, size, to.avoided) or @takes(@choose_tape(size, to.avoided), size, to.avoided)
}

// Chooses where the current copies of a tape go, or returns none if the others are plainly too
// full. `twins` says how many of those bytes have their other copy on each tape.
pub fn Library.destination_from(self, source: Size, twins: Map<Size, Int>) -> Destination? {
  claim if result is some(to) { to.avoided == source }

  size = @tapes[source].bytes.size - @tapes[source].stale_bytes
  room = @tapes.sum(tape => i128(@tape_size - tape.bytes.size)) - @room_on(source)
  if room < size or twins.any((tape, bytes) => room - @room_on(tape) < bytes) { return none }
  Destination { tape: @choose_tape(size, source, twins.keys()), remaining: size, avoided: source }
}

// Goes through what `store` would do with each of a repack's copies in turn, and writes nothing.
// Returns the position of the first that would find no room.
pub fn Library.rehearse(self, to: Destination, moves: [Move], with_flaws: Bool = false) -> Size? {
  var room = @room_for(to), mounted = copy @mounted, flaws = Map<Size, Heap<Size>>()
  var chosen = to.tape, remaining = to.remaining, at = 0
  while moves.get(at) is some(Move { size, twin }) {
    if not (chosen is some(last) and last != twin and room[last] >= size) {
      chosen = choose_among(room.size, mounted, max(remaining, size), tape => {
        if tape == to.avoided or tape == twin { none } else { room[tape] }
      })
    }

    tape = chosen else return at
    if room[tape] < size { return at }
    room[tape] -= size
    use_drive(edit mounted, @drive_count, tape)
    if with_flaws {
      edit ahead = flaws.get_or_insert_by(tape, () => @tapes[tape].flaws_ahead)
      if passes_flaw(edit ahead, @tape_size - room[tape]) { continue }
    }

    remaining -= size
    at += 1
  }

  none
}

// How much of each tape a repack can use.
pub fn Library.room_for(self, to: Destination) -> List<Int> {
  List.filled_by(@tapes.size, tape => if tape == to.avoided { 0 } else { @room_on(tape) })
}

// Makes a tape blank, once no file needs anything on it.
pub fn Library.erase(edit self, number: Size) {
  require @tapes[number].stale_bytes == @tapes[number].bytes.size
  claim every id: CopyId {
    every bytes: List<u8> {
      if id.tape != number and (old self).has_bytes(id, bytes) { @has_bytes(id, bytes) }
    }
  }

  claim every id: CopyId {
    if id.tape != number and (old self).is_unreadable(id) { @is_unreadable(id) }
  }

  worn = replace(edit @tapes[number], Tape {})
  if not worn.is_blank() { @blank_count += 1 }
  @tapes[number].flaws_ahead = Heap.of(worn.flaws.keys(), is_nearer)
  @tapes[number].flaws = worn.flaws
}

// Writes a copy and verifies it, trying again further along until it reads back correctly. Returns
// none if no tape has room, apart from the one that holds its twin.
pub fn Library.store(
  edit self,
  edit to: Destination,
  label: Label,
  bytes: [u8],
  twin: Size? = none,
) -> CopyId? {
  require not bytes.is_empty()
  claim if result is some(id) {
    @has_bytes(id, bytes) and id.tape != to.avoided and id.tape != twin
  }

  claim to.avoided == old to.avoided
  claim @keeps_copies_of(old self)
  claim if to.avoided is none { @keeps_spares_of(old self) }

  loop {
    invariant if to.avoided is none { @keeps_spares_of(old self) }

    if to.tape == twin or not @takes(to.tape, bytes.size, to.avoided) {
      shunned: List<Size> = if twin is some(tape) { [tape] } else { [] }
      to.tape = @choose_tape(max(to.remaining, bytes.size), to.avoided, shunned)
    }

    tape = try to.tape
    if @room_on(tape) < bytes.size { return none }
    if @append_verified(tape, label, bytes) is some(id) {
      to.remaining -= bytes.size
      return id
    }
  }
}

// Does the same on just one tape, and returns none if that's a spare or has no room.
pub fn Library.store_on(edit self, tape: Size, label: Label, bytes: [u8]) -> CopyId? {
  require not bytes.is_empty()
  claim if result is some(id) { @has_bytes(id, bytes) and id.tape == tape }
  claim @keeps_copies_of(old self) and @keeps_spares_of(old self)

  while @takes(tape, bytes.size) {
    invariant @keeps_copies_of(old self) and @keeps_spares_of(old self)

    if @append_verified(tape, label, bytes) is some(id) { return id }
  }

  none
}

// Runs a copy through a drive, and returns whether it still matches its checksum.
pub fn Library.load(edit self, id: CopyId) -> Bool {
  claim result == not (old self).is_unreadable(id)
  claim @keeps_copies_of(old self)

  @pass_over(id)
  if xxh.xxh64(@bytes_of(id)) != @record(id).checksum { @record(id).entry.is_found_damaged = true }
  not @is_found_damaged(id)
}

// This takes no mount.
pub fn Library.is_found_damaged(self, id: CopyId) -> Bool { @describe(id).is_found_damaged }

// Runs a copy through a drive, for a caller that will check its bytes itself.
pub fn Library.pass_over(edit self, id: CopyId) {
  claim @keeps_copies_of(old self)

  size = @describe(id).size
  @move_head(id.tape, @describe(id).position, size)
  @activity.bytes_read += size
}

// Whatever is on the tape now where a copy was written.
pub spec fn Library.on_tape(self, id: CopyId) -> [u8] { @bytes_of(id) }

// Whether a tape has a copy with this id, and exactly these bytes are where it was written.
pub spec fn Library.has_bytes(self, id: CopyId, bytes: [u8]) -> Bool {
  @tapes.get(id.tape) is some(tape)
    and tape.records.get(id.index) is some(record)
    and record.entry.size == bytes.size
    and appears_at(tape.bytes, bytes, record.entry.position)
}

// Whether a tape has a copy with this id, which has been found damaged.
pub spec fn Library.has_found_damaged(self, id: CopyId) -> Bool {
  @tapes.get(id.tape) is some(tape)
    and tape.records.get(id.index) is some(record)
    and record.entry.is_found_damaged
}

// Whether a tape has a copy with this id, which would fail to load.
pub spec fn Library.is_unreadable(self, id: CopyId) -> Bool {
  @tapes.get(id.tape) is some(tape)
    and tape.records.get(id.index) is some(record)
    and record.entry.position + record.entry.size <= tape.bytes.size
    and (record.entry.is_found_damaged or xxh.xxh64(@bytes_of(id)) != record.checksum)
}

// Whether every copy that an earlier library had is still there, with the same bytes, and none
// that was unreadable would now load.
pub spec fn Library.keeps_copies_of(self, earlier: Library) -> Bool {
  every id: CopyId {
    every bytes: List<u8> {
      if earlier.has_bytes(id, bytes) { @has_bytes(id, bytes) }
    } and if earlier.is_unreadable(id) { @is_unreadable(id) }
  }
}

// How many tapes have no used bytes.
pub spec fn Library.blank_tapes(self) -> Int { @tapes.count(tape => tape.bytes.size == 0) }

// Whether there are still as many blank tapes as should be spare, or as an earlier library had if
// that's fewer.
pub spec fn Library.keeps_spares_of(self, earlier: Library) -> Bool {
  @spare_tapes == earlier.spare_tapes and @blank_tapes() >= min(earlier.blank_tapes(), @spare_tapes)
}

// The bytes of a copy that has just been loaded.
pub fn Library.loaded(self, id: CopyId) -> [u8] {
  require @is_mounted(id.tape)
  claim @has_bytes(id, result)

  @bytes_of(id)
}

// Damages one position of a tape for good, along with the byte that's there now.
pub fn Library.damage(edit self, number: Size, position: Size) {
  edit tape = @tapes[number]
  if not tape.flaws.add(position) { return }
  if position < tape.bytes.size {
    tape.garble(position)
  } else {
    tape.flaws_ahead.push(position, is_nearer)
  }
}

fn is_nearer(a: Size, b: Size) -> Bool { a < b }

// Drops the flaws that are before a position, and returns whether there were any.
fn passes_flaw(edit ahead: Heap<Size>, position: Int) -> Bool {
  count = ahead.size
  while ahead.peek() is some(flaw) and flaw < position { ahead.pop(is_nearer) }
  ahead.size < count
}

fn Tape.is_blank(self) -> Bool { @bytes.is_empty() }

fn Tape.garble(edit self, position: Size) { @bytes[position] = ~@bytes[position] }

fn Library.record(self, id: CopyId) -> edit Record { @tapes[id.tape].records[id.index] }

fn Library.bytes_of(self, id: CopyId) -> [u8] {
  entry = @describe(id)
  @tapes[id.tape].bytes[entry.position..entry.position + entry.size]
}

// A repack may write to any tape but its own, and migration to any but a spare.
fn Library.is_open(self, tape: Size, avoided: Size?) -> Bool {
  match avoided {
    some(source) => tape != source
    none => @blank_count > @spare_tapes or not @tapes[tape].is_blank()
  }
}

pub fn Library.takes(self, tape: Size?, size: Int, avoided: Size? = none) -> Bool {
  tape is some(number) and @room_on(number) >= size and @is_open(number, avoided)
}

fn Library.choose_tape(self, size: Int, avoided: Size? = none, shunned: [Size] = []) -> Size? {
  claim result is none or result != avoided
  claim if result is some(tape) {
    tape < @tapes.size and @is_open(tape, avoided) and not shunned.has(tape)
  }

  choose_among(@tapes.size, @mounted, size, tape => {
    room = @room_on(tape)
    if @is_open(tape, avoided) and not shunned.has(tape) { room } else { none }
  })
}

// Prefers a tape that takes the whole group, and among those one that needs no mount. If the group
// has to be split, the emptiest tapes split it least. A tape that can't be used has none for its
// room.
fn choose_among(tape_count: Size, mounted: [Size], size: Int, room_on: fn(Size) -> Int?) -> Size? {
  for tape in reverse mounted {
    if room_on(tape) is some(room) and room >= size { return tape }
  }

  var emptiest: Size? = none, most_room = 0
  for tape in 0..tape_count {
    room = room_on(tape) else continue
    if room >= size { return tape }
    if emptiest is none or room > most_room {
      emptiest = tape
      most_room = room
    }
  }

  emptiest
}

// As on a real drive, a second head reads what the first has just written. A copy that doesn't read
// back correctly is spoiled, and goes stale at once.
fn Library.append_verified(edit self, tape: Size, label: Label, bytes: [u8]) -> CopyId? {
  proved require not bytes.is_empty()

  id = @append(tape, label, bytes)
  if @bytes_of(id) == bytes { return id }
  @retire(id, :damaged)
  @tapes[tape].spoiled_bytes += bytes.size
  none
}

fn Library.append(edit self, number: Size, label: Label, bytes: [u8]) -> CopyId {
  proved require not bytes.is_empty()
  claim @blank_count == old @blank_count - if (old @tapes)[number].is_blank() { 1 } else { 0 }
  claim @keeps_copies_of(old self)

  position = @tapes[number].bytes.size
  @move_head(number, position, bytes.size)
  @activity.bytes_written += bytes.size

  edit tape = @tapes[number]
  if tape.is_blank() { @blank_count -= 1 }
  tape.bytes.extend(bytes)
  while tape.flaws_ahead.peek() is some(flaw) and flaw < tape.bytes.size {
    invariant tape.bytes.size >= position and tape.bytes[..position] == (old @tapes)[number].bytes

    if flaw < position { panic("no earlier write has met this flaw") }
    tape.garble(flaw)
    tape.flaws_ahead.pop(is_nearer)
  }

  entry = TapeCopy { label, tape: number, position, size: bytes.size, staleness: none }
  tape.records.push(Record { entry, checksum: xxh.xxh64(bytes) })
  CopyId { tape: number, index: tape.records.size - 1 }
}

fn Library.move_head(edit self, tape: Size, position: Size, size: Size) {
  @mount(tape)
  if position < @tapes[tape].head { @activity.rewinds += 1 }
  @tapes[tape].head = position + size
}

fn Library.mount(edit self, tape: Size) {
  if not @is_mounted(tape) {
    @tapes[tape].head = 0
    @activity.mounts += 1
  }

  use_drive(edit @mounted, @drive_count, tape)
}

// If every drive is taken, this unloads the tape that has been idle the longest.
fn use_drive(edit mounted: List<Size>, drive_count: Positive, tape: Size) {
  if mounted.find(tape) is some(at) {
    mounted.remove(at)
  } else if mounted.size == drive_count {
    mounted.remove(0)
  }

  mounted.push(tape)
}
