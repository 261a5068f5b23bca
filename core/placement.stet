// Decides which tape each copy goes to, and keeps the spares for repacking.
import ./layout { Positive }
import ./tapes { CopyId, Label, Library }

// What copies are being written for. A repack names the tape that it's emptying.
pub type Purpose = migration | repack(Size)

// How much of a tape may be used. Migration gets none of a spare, and a repack none of its own.
pub fn Purpose.room_on(self, library: Library, tape: Size) -> Int {
  may_use = match self {
    :migration => not library.is_spare(tape)
    :repack(source) => tape != source
  }

  if may_use { library.room_on(tape) } else { 0 }
}

pub fn Purpose.rooms(self, library: Library) -> List<Int> {
  List.filled_by(library.tape_count(), tape => @room_on(library, tape))
}

// Prefers a tape that takes a whole group of this size, and among those one that needs no mount. If
// the group has to be split, the emptiest tapes split it least. Returns none if no tape has any
// room.
pub fn choose_tape(
  size: Positive,
  tape_count: Size,
  mounted: [Size],
  room_on: pure fn(Size) -> Int,
) -> Size? {
  claim if result is some(tape) { room_on(tape) > 0 }

  for tape in reverse mounted {
    if room_on(tape) >= size { return tape }
  }

  var emptiest: Size? = none, most_room = 0
  for tape in 0..tape_count {
    // A tape with no room is never the emptiest, so a caller can rule one out by giving it 0.
    invariant most_room >= 0 and if emptiest is some(best) { room_on(best) > 0 }

    room = room_on(tape)
    if room == 0 { continue }  // This is the usual case once the tapes are full.
    if room >= size { return tape }
    if room > most_room {
      emptiest = tape
      most_room = room
    }
  }

  emptiest
}

// Where a group of copies that belong together is being written, and how much of it is left.
pub type Destination { pub readonly purpose: Purpose, tape: Size?, remaining: Int }
  claim if @tape is some(tape) { @purpose != :repack(tape) }

// Chooses a tape for a group that's being migrated, trying the preferred ones first.
pub fn Destination.for_migration(
  library: Library,
  size: Positive,
  preferred: [Size] = [],
) -> Destination {
  purpose = Purpose.migration
  first = preferred.first_where(tape => purpose.room_on(library, tape) >= size) else choose_tape(
    size,
    library.tape_count(),
    library.mounted,
    tape => purpose.room_on(library, tape),
  )
  Destination { purpose, tape: first, remaining: size }
}

// Chooses where the current copies of a tape go, or returns none if the others are plainly too
// full. `twins` says how many of those bytes have their other copy on each tape.
pub fn Destination.for_repack(
  library: Library,
  source: Size,
  twins: Map<Size, Int>,
) -> Destination? {
  require library.current_bytes(source) > 0
  claim if result is some(to) { to.purpose == :repack(source) }

  purpose = Purpose.repack(source)
  size = library.current_bytes(source)
  room = purpose.rooms(library).sum(bytes => i128(bytes))
  if room < size or twins.any((tape, bytes) => room - library.room_on(tape) < bytes) { return none }
  first = choose_tape(size, library.tape_count(), library.mounted, tape => {
    if twins.has(tape) { 0 } else { purpose.room_on(library, tape) }
  })

  Destination { purpose, tape: first, remaining: size }
}

// Has the next copy go to this tape, if that still has room for it.
pub fn Destination.turn_to(edit self, tape: Size) {
  require @purpose != :repack(tape)

  @tape = tape
}

// Whether a copy of this size could be stored, flaws aside.
pub fn Destination.has_room(self, library: Library, size: Positive) -> Bool {
  if @tape is some(tape) and @purpose.room_on(library, tape) >= size { return true }
  best = choose_tape(
    size,
    library.tape_count(),
    library.mounted,
    tape => @purpose.room_on(library, tape),
  )
  best is some(tape) and @purpose.room_on(library, tape) >= size
}

// Writes a copy and verifies it, trying again further along until it reads back correctly. Returns
// none if no tape has room, apart from the one that holds its twin.
pub fn Destination.store(
  edit self,
  edit library: Library,
  label: Label,
  bytes: [u8],
  twin: Size? = none,
) -> CopyId? {
  require not bytes.is_empty()
  claim if result is some(id) {
    library.has_bytes(id, bytes) and @purpose != :repack(id.tape) and id.tape != twin
  }

  claim @purpose == old @purpose
  claim library.keeps_copies_of(old library)
  claim if @purpose == :migration { library.keeps_spares_of(old library) }

  purpose = @purpose
  loop {
    next = try @next_tape(bytes.size, twin, library.tape_count(), library.mounted, tape => {
      purpose.room_on(library, tape)
    })

    if library.write(next, label, bytes) is some(id) {
      @remaining -= bytes.size
      return id
    }
  }
}

// A copy that a repack has to write, and the tape that holds its twin.
pub data Move { size: Positive, twin: Size? }

// A rehearsal that's stuck gives the position of the first copy that would find no room.
pub type Rehearsal = all_fit | stuck_at(Size)

// Goes through storing each of a repack's copies in turn, and writes nothing.
pub fn Destination.rehearse(
  self,
  library: Library,
  moves: [Move],
  with_flaws: Bool = false,
) -> Rehearsal {
  require @purpose is :repack(_)

  var to = copy self, run = library.dry_run(with_flaws), at = 0
  while moves.get(at) is some(Move { size, twin }) {
    // The room below is for this purpose, so it never leads `to` onto the tape being emptied.
    invariant to.purpose == @purpose

    next = to.next_tape(size, twin, library.tape_count(), run.mounted, tape => {
      @purpose.room_on(library, tape) - run.written[tape]
    }) else return :stuck_at(at)

    if run.write(next, size) {
      to.remaining -= size
      at += 1
    }
  }

  :all_fit
}

// Chooses the tape for one copy, in a store and in a rehearsal alike. It stays on the last tape for
// as long as that can take the copies, and then looks for one that takes all the rest.
fn Destination.next_tape(
  edit self,
  size: Positive,
  twin: Size?,
  tape_count: Size,
  mounted: [Size],
  room_on: pure fn(Size) -> Int,
) -> Size? {
  if @tape is some(last) and last != twin and room_on(last) >= size { return last }
  @tape = choose_tape(max(@remaining, size), tape_count, mounted, tape => {
    if tape == twin { 0 } else { room_on(tape) }
  })

  if room_on(try @tape) >= size { @tape } else { none }
}

// Whether a tape has room for a copy, flaws aside, and isn't a spare.
pub fn can_store_on(library: Library, tape: Size, size: Size) -> Bool {
  library.room_on(tape) >= size and not library.is_spare(tape)
}

// Stores a copy on a tape that the caller has chosen, trying again further along if it's spoiled.
// Returns none if that tape is a spare or has no room.
pub fn store_on(edit library: Library, tape: Size, label: Label, bytes: [u8]) -> CopyId? {
  require not bytes.is_empty()
  claim if result is some(id) { library.has_bytes(id, bytes) and id.tape == tape }
  claim library.keeps_copies_of(old library) and library.keeps_spares_of(old library)

  while can_store_on(library, tape, bytes.size) {
    if library.write(tape, label, bytes) is some(id) { return id }
  }

  none
}

// How many bytes of segments migration can surely give all their copies, flaws aside, if none is
// larger than this. A copy is never split, so the end of each tape may go unused.
pub fn sure_room(library: Library, largest_copy: Positive) -> i128 {
  unused = largest_copy - 1
  on_blank = max(library.tape_size - unused, 0)
  var total: i128 = 0
  for tape in 0..library.tape_count() { total += max(library.room_on(tape) - unused, 0) }

  // Damage can leave fewer blank tapes than should be spare.
  total -= i128(min(library.spare_tapes, library.blank_count)) * on_blank
  if library.copy_count == 1 { return total }

  // A segment can have both copies until all the tapes but one are full. That takes more than
  // either of the two emptiest would hold, and more than the others would hold between them.
  var rooms = List<Int>()
  for tape in 0..library.tape_count() {
    if not library.is_blank(tape) { rooms.push(max(library.room_on(tape) - unused, 0)) }
  }

  rooms.grow_by(max(library.blank_count - library.spare_tapes, 0), on_blank)
  rooms.sort()
  [.., second, emptiest] = rooms else return 0
  max(i128(second), (total - emptiest) / 2)
}
