// Checks what a repack moves and why it's refused, and which tapes are worth repacking.
import hsm { Error, FileSystem, Label, Percent, TapeCopy }
import random { Rng }
import ../helpers { blank_tapes, fit_as_largest, room_for_repack, tapes_in }
import ./copies {
  by_segment, copies_in, covers, in_reading_order, on_tape, sole_copies, stale_in, total_size,
}
import ./world { World }

// What a repack did with one of its tape's current copies.
data Move {
  path: Text,
  from: TapeCopy,
  // The copy that took its place, if any did.
  to: TapeCopy?,
  // All that its segment had, and those of them that were given up with none in their place.
  copies: List<TapeCopy>,
  dropped: List<TapeCopy>,
  is_on_disk: Bool,
}

fn Move.twin(self) -> TapeCopy? { @copies.first_where(entry => entry != @from) }

pub fn check_repack(edit world: World, tape: Size) {
  was = copy world.fs
  var refusal: Error? = none
  world.fs.repack(tape) catch error { refusal = error }

  // With a spare and no damage, it goes through and leaves as many blank tapes.
  if world.spare_tapes() > 0 and world.flaws.is_empty() {
    expect refusal is none and blank_tapes(world.fs) >= blank_tapes(was)
  }

  moves = world.files.keys()
    .flat_map(path => world.expect_moves(was, tape, path))
    .sorted_by(move => move.from.position)
  expect_moved_in_order(moves)
  found = world.expect_fetched(was, tape, moves, refusal is none)

  // A segment whose bytes are sound nowhere stops it before it moves any.
  lost = moves.filter(move => not move.is_on_disk and world.are_flawed(move.copies))
  error = refusal else {
    expect world.fs.tapes()[tape].used_bytes == 0 and lost.is_empty()
    expect moves.all(move => move.to is not none)
    world.found_damaged.retain(entry => entry.tape != tape)
    world.late_flaws.retain(((flawed, _)) => flawed != tape)
    return
  }

  world.expect_harmless_refusal(was, tape, moves, found)
  if error.reason == :tapes_full {
    world.expect_no_room_promised(was, tape, moves)
    expect world.is_plainly_too_full(tape, moves)
      or world.may_be_crowded_out(was, tape, moves, found, error.path)
  } else {
    expect error.reason == :damaged(tape) and lost.any(move => move.path == error.path)
    expect moves.all(move => move.to is none)
  }
}

// Returns what became of a file's copies on the tape. It checks that each new copy is sound and in
// place of an old one, and that the rest of the file is as it was.
fn World.expect_moves(self, was: FileSystem, tape: Size, path: Str) -> List<Move> {
  (before, after) = (by_segment(copies_in(was, path)), by_segment(copies_in(@fs, path)))
  expect @fs.info(path) == was.info(path) and after.size == before.size
  sole = sole_copies(was, path)
  var moves = List<Move>()
  for at, copies in before {
    from = copies.first_where(entry => entry.tape == tape) else {
      expect after[at] == copies
      continue
    }

    added = after[at].filter(entry => not copies.has(entry))
    expect added.size <= 1
    for to in added {
      expect to.tape != tape and not @is_flawed(to) and not after[at].has(from)
      expect to.label == Label { path, offset: from.label.offset }
    }

    dropped =
      copies.filter(entry => not after[at].has(entry) and (entry != from or added.is_empty()))
    moves.push(Move {
      path,
      from,
      to: added.first(),
      copies,
      dropped,
      is_on_disk: not sole.has(from),
    })
  }

  moves
}

// The copies go in order, so those that didn't are the last, and they keep that order on each tape.
fn expect_moved_in_order(moves: [Move]) {
  added = moves.filter_map(move => move.to)
  expect moves[..added.size].all(move => move.to is not none)
  for _, neighbors in added.group_by(entry => entry.tape) {
    expect neighbors.map(entry => entry.position).is_sorted()
  }
}

// Checks which copies were read, and returns those that went stale as damaged. No other is given up
// with none in its place.
fn World.expect_fetched(
  edit self,
  was: FileSystem,
  tape: Size,
  moves: [Move],
  is_erased: Bool,
) -> List<TapeCopy> {
  fetched = moves.filter(move => not move.is_on_disk).map(move => move.copies)
  tried = in_reading_order(was, fetched.flat_map(copies => @tried(was, copies, tape)), tape)
  if is_erased { expect @activity_since(was).bytes_read == total_size(tried) }

  // Once the tape is erased, there's no telling which of its own were found damaged.
  surviving = tried.filter(entry => not is_erased or entry.tape != tape)
  found = @expect_damage_found(was, fetched, surviving, is_erased)
  expect moves.flat_map(move => move.dropped).all(entry => found.has(entry))
  found
}

fn World.has_spoiled_a_copy(self, was: FileSystem) -> Bool {
  stale_in(@fs).any(entry => entry.position >= was.tapes()[entry.tape].used_bytes)
}

// A refused repack doesn't erase its tape, and writes nothing unless a copy that it writes is
// spoiled. Any that it has moved by then are stale where they were.
fn World.expect_harmless_refusal(
  self,
  was: FileSystem,
  tape: Size,
  moves: [Move],
  found: [TapeCopy],
) {
  expect @fs.tapes()[tape].used_bytes == was.tapes()[tape].used_bytes
  expect @has_spoiled_a_copy(was) or @activity_since(was).bytes_written == 0
  for move in moves.filter(move => move.to is not none) {
    expect found.has(move.from) or stale_in(@fs).has(TapeCopy { ..move.from, staleness: :repacked })
  }
}

// A repack is promised room in two cases, so one that found none was in neither.
fn World.expect_no_room_promised(self, was: FileSystem, tape: Size, moves: [Move]) {
  // The first is if it spoils no copy, and they would fit with each as large as the largest.
  expect @has_spoiled_a_copy(was)
    or not fit_as_largest(was, tape, moves.map(move => (move.from.size, move.twin()?.tape)))

  // The second is if a blank tape could take them all, even if each of its flaws spoiled a copy.
  for blank in was.tapes().filter(usage => usage.used_bytes == 0) {
    spoiled = @largest_copy() * @flaws.count(((flawed, _)) => flawed == blank.tape)
    expect moves.sum(move => move.from.size) + spoiled > @config.tape_size
  }
}

// One real cause for :tapes_full, which stops a repack before it moves any. The other tapes have
// too little room for all the copies, or for those whose twins share a tape.
fn World.is_plainly_too_full(self, tape: Size, moves: [Move]) -> Bool {
  if moves.any(move => move.to is not none) { return false }
  rooms = room_for_repack(@fs, tape)
  twins = moves.filter_map(move => move.twin())
  rooms.sum() < moves.sum(move => move.from.size)
    or tapes_in(twins).any(other => rooms.sum() - rooms[other] < total_size(on_tape(twins, other)))
}

// The other real cause. A copy of the file that the error names has no room, or may have none once
// the copies ahead of it are written. The model doesn't know where those would go, so it supposes
// the worst.
fn World.may_be_crowded_out(
  self,
  was: FileSystem,
  tape: Size,
  moves: [Move],
  found: [TapeCopy],
  path: Str,
) -> Bool {
  var waiting = moves.filter(move => move.to is none)

  // A repack that has begun to write only stops at the very copy that has no room.
  if @has_spoiled_a_copy(was) { waiting.truncate(1) }

  var bytes_ahead = 0
  for move in waiting {
    var rooms = room_for_repack(@fs, tape)
    if move.twin() is some(twin) and not found.has(twin) { rooms[twin.tape] = 0 }
    if move.path == path and bytes_ahead >= bytes_to_crowd_out(move.from.size, rooms) {
      return true
    }

    bytes_ahead += move.from.size
  }

  false
}

// The fewest bytes that could leave every tape too short for a copy of this size.
fn bytes_to_crowd_out(size: Size, rooms: [Int]) -> Int {
  rooms.sum(room => max(room - (size - 1), 0))
}

// A tape is judged as if the copies that were spoiled as they were written weren't on it.
pub fn check_worth_repacking(world: World, share: Percent) {
  early_flaws = world.flaws.difference(world.late_flaws)
  spoiled = stale_in(world.fs).filter(entry => covers(entry, early_flaws))
  var listed = List<(Int, Size)>()
  for usage in world.fs.tapes() {
    left_out = total_size(on_tape(spoiled, usage.tape))
    (stale, used) = (usage.stale_bytes - left_out, usage.used_bytes - left_out)
    if stale > 0 and stale * 100 / used >= share { listed.push((-stale, usage.tape)) }
  }

  expect world.fs.worth_repacking(share)
    == listed.sorted().map(((_, tape)) => world.fs.tapes()[tape])
}

// Repacks listed tapes, in a copy of the file system, until none is left or one is refused. A tape
// is only listed again if a repack finds a copy on it that was damaged already.
pub fn check_repacking_ends(world: World, edit rng: Rng, share: Percent) {
  var fs = copy world.fs
  damaged =
    world.files.keys().sum(path => copies_in(fs, path).count(entry => world.is_flawed(entry)))
  for _ in 0..world.config.tape_count + damaged {
    listed = fs.worth_repacking(share)
    if listed.is_empty() { return }
    fs.repack(listed[rng.below(listed.size)].tape) catch _ { return }
  }

  expect fs.worth_repacking(share) == []
}
