// Sets room aside for both copies of each segment before either is written. That way no first copy
// is written without room for its second, and the writing can go tape by tape.
import ./placement { choose_tape }
import ./tapes { Library }

// A segment that has fewer than two copies.
pub data Need {
  // Its file's position in a group of files that belong together.
  member: Size,
  index: Size,
  size: Size,
  // The tape of the copy that it has, if it has one.
  held: Size? = none,
  // The tapes where room has been set aside for it.
  planned: List<Size> = [],
}

pub fn Need.is_met(self) -> Bool {
  @planned.size == if @held is none { 2 } else { 1 }
}

fn Need.can_use(self, tape: Size) -> Bool {
  not @is_met() and @held != tape and not @planned.has(tape)
}

pub type Ledger {
  tape_size: Size,
  // What will be left of each tape.
  room: List<Int>,
  // How many more blank tapes may be begun.
  blanks_left: Int,
  // The tapes that copies go on to when they rejoin none. At first, those that are mounted.
  filling: List<Size>,
}

pub fn Ledger.new(library: Library) -> Ledger {
  Ledger {
    tape_size: library.tape_size,
    room: List.filled_by(library.tape_count(), tape => library.room_on(tape)),
    blanks_left: library.blank_count - library.spare_tapes,
    filling: library.mounted.sorted(),
  }
}

// Gives a group's copies to each of its folder's tapes that has room for all that it could hold.
pub fn Ledger.rejoin(edit self, edit needs: [Need], homes: Set<Size>) {
  for tape in homes {
    if needs.all(need => need.is_met()) { return }
    if not @takes_all(tape, needs) { continue }
    for edit need in needs {
      if need.can_use(tape) { @set_aside(edit need, tape) }
    }
  }
}

// Finds tapes for the rest of a group's copies. A file's segments get them in order, up to the
// first that can't have both, and from there on nothing stays set aside for that file.
pub fn Ledger.spread(edit self, edit needs: [Need]) {
  var rest = needs.sum(need => if need.is_met() { 0 } else { need.size })
  if rest == 0 { return }
  @filling = @filling.filter(tape => @takes(tape, rest))

  var stopped: Size? = none
  for at in 0..needs.size {
    (member, wanted) = (needs[at].member, rest)
    if not needs[at].is_met() { rest -= needs[at].size }
    if member == stopped
        or @is_lone_header(needs[at..], wanted)
        or not @meet(edit needs[at], wanted) {
      stopped = member
      @give_back(edit needs[at], 0)
    }
  }
}

// A header's copies free no block, so they aren't worth any tape unless a segment could follow.
fn Ledger.is_lone_header(edit self, needs: [Need], rest: Int) -> Bool {
  [header, next, ..] = needs else return false
  if header.index > 0 or next.member != header.member { return false }
  var trial = copy next
  has_room = @meet(edit trial, rest)
  @give_back(edit trial, next.planned.size)
  not has_room
}

fn Ledger.meet(edit self, edit need: Need, rest: Int) -> Bool {
  while not need.is_met() {
    @filling.retain(tape => @room[tape] >= need.size)

    // The writing goes tape by tape, so the tapes being filled stand in for the mounted ones.
    tape = @filling.first_where(tape => need.can_use(tape) and @takes(tape, need.size))
      else choose_tape(rest, @room.size, [], tape => @room_for(need, tape))
      else return false
    @filling.push_unique(tape)
    @set_aside(edit need, tape)
  }

  true
}

// How much of a tape is left, or 0 if it can't take a copy of this segment.
fn Ledger.room_for(self, need: Need, tape: Size) -> Int {
  if @takes(tape, need.size) and need.can_use(tape) { @room[tape] } else { 0 }
}

fn Ledger.is_blank(self, tape: Size) -> Bool { @room[tape] == @tape_size }

fn Ledger.takes(self, tape: Size, size: Int) -> Bool {
  @room[tape] >= size and (@blanks_left > 0 or not @is_blank(tape))
}

// This stops early at a full tape, since a large folder can have many of them.
fn Ledger.takes_all(self, tape: Size, needs: [Need]) -> Bool {
  var size = 0
  for need in needs {
    if need.can_use(tape) { size += need.size }
    if not @takes(tape, size) { return false }
  }

  true
}

fn Ledger.set_aside(edit self, edit need: Need, tape: Size) {
  if @is_blank(tape) { @blanks_left -= 1 }
  @room[tape] -= need.size
  need.planned.push(tape)
}

// Frees the room on all but the first few of the tapes that are planned for a segment.
fn Ledger.give_back(edit self, edit need: Need, kept: Size) {
  for tape in need.planned.split_off(kept) {
    @room[tape] += need.size
    if @is_blank(tape) { @blanks_left += 1 }
  }
}
