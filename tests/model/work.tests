// Draws random work, and has each call made and checked against the model in world.tests. The disk
// and the tapes are small enough to fill up.
import hsm { Config, Error, FileSystem, Label, Migration, Percent, Policy, Request, TapeCopy }
import random { Rng }
import ../helpers { blank_tapes, day, fit_as_largest, room_for_repack, room_on, tapes_in, tapes_of }
import ./audit { check_everything }
import ./changes { check_remove, check_rename, check_resize, check_write }
import ./copies {
  by_segment, copies_in, covers, in_reading_order, on_tape, sole_copies, stale_in, total_size,
  unmounted,
}
import ./eviction { check_evict }
import ./reading { check_read }
import ./scrubbing { check_scrub }
import ./world { PlainFile, World }

const paths: List<Text> = ["x/a", "x/b", "x/c", "y/d", "y/e", "f"]

fn World.is_stub(self, fs: FileSystem, path: Str) -> Bool {
  fs.info(path).disk_bytes <= @config.header_size
}

// What's left of each tape that migration may use, which is those that are begun and the blank ones
// beyond the spares.
fn World.usable_room(self, fs: FileSystem) -> List<Int> {
  begun = fs.tapes().filter(usage => usage.used_bytes > 0)
  begun.map(usage => room_on(fs, usage.tape))
    + List.filled(max(blank_tapes(fs) - @spare_tapes(), 0), Int(@config.tape_size))
}

fn World.migrate(edit self, free_target: Size, idle_days: Int) {
  was = copy @fs
  cold = @files.keys().filter(path => @today - @files[path].last_used >= idle_days)
  ranked = cold
    .filter(path => not @is_stub(was, path))
    .sorted_by(
      path => (-@files[path].bytes.size * (@today - @files[path].last_used), @files[path].serial)
    )
  report = @fs.migrate(Policy { free_target, min_idle: 24h * idle_days }, day(@today))
  taken = ranked.first_items(report.migrated.size + report.unfinished.size)
  @expect_rank_order(was, ranked, taken, free_target, report)

  // A file is only unfinished when the tapes are full, apart from the spares.
  expect report.unfinished.is_empty()
    or @usable_room(@fs).count(room => room >= @largest_copy()) < @config.copies
  @expect_spares_kept(was)

  released = @expect_released(was, taken)
  @expect_companions(was, cold, taken, report)

  // The rest depends on how much room there is, which nobody can know of a damaged tape.
  if not @flaws.is_empty() { return }
  @expect_companions_get_slack(was, cold, taken, report)
  @expect_folder_rejoins(was)
  for path in report.unfinished { @expect_no_wasted_tape(was, path) }
  if report.unfinished.is_empty() { @expect_few_mounts(was, released) }
}

// The files that were taken are the first of the ranking, and each was needed when its turn came.
fn World.expect_rank_order(
  self,
  was: FileSystem,
  ranked: [Text],
  taken: [Text],
  free_target: Size,
  report: Migration,
) {
  expect report.migrated == taken.filter(path => @is_stub(@fs, path))
  expect report.unfinished == taken.filter(path => not @is_stub(@fs, path))
  var free = was.free_bytes()
  for path in taken {
    expect free < free_target
    free += was.info(path).disk_bytes - @fs.info(path).disk_bytes
  }

  expect @fs.free_bytes() == free and report.shortfall == max(free_target - free, 0)
  expect free >= free_target or taken == ranked
}

// Checks which segments left the disk, and returns their copies.
fn World.expect_released(self, was: FileSystem, taken: [Text]) -> List<TapeCopy> {
  var released = List<TapeCopy>()
  for path in @files.keys() {
    sole = sole_copies(was, path)
    released.append(sole_copies(@fs, path).filter(entry => not sole.has(entry)))
    if taken.has(path) {
      // Every segment that found room for all its copies has left the disk, apart from the header.
      expect sole_copies(@fs, path)
        == by_segment(copies_in(@fs, path))
          .filter(copies => copies[0].label.offset > 0)
          .filter(copies => copies.size == @config.copies or sole.has(copies[0]))
          .flat_map(copies => copies)
    } else {
      expect @fs.info(path) == was.info(path)
        and copies_in(@fs, path).size >= copies_in(was, path).size
    }
  }

  // No segment is released with a damaged copy, however damaged the tapes are.
  expect released.all(entry => not @is_flawed(entry))
  released
}

// Tape that goes to an unfinished file has to free some of its blocks. The one exception is a
// header that took the very room that the next segment would have had.
fn World.expect_no_wasted_tape(self, was: FileSystem, path: Str) {
  copies = @new_copies(was, path)
  if copies.is_empty() or copies.any(entry => sole_copies(@fs, path).has(entry)) { return }
  copied = copies_in(@fs, path).map(entry => entry.label.offset)
  next = @segment_starts(path).first_where(start => not copied.has(start))
    else panic("an unfinished file has a segment with no copy")
  next_size = min(@segment_end(next), @files[path].bytes.size) - next
  expect copies.size == @config.copies and by_segment(copies).size == 1
  expect copies.any(entry => entry.position + next_size <= @config.tape_size)
}

fn folder_of(path: Str) -> Str { path[..path.find_last('/') else 0] }

// How much of a file is on the disk and lacks a copy.
fn World.uncopied_bytes(self, fs: FileSystem, path: Str) -> Int {
  fs.info(path).size
    - by_segment(copies_in(fs, path))
      .filter(copies => copies.size == @config.copies or sole_copies(fs, path).has(copies[0]))
      .sum(copies => copies[0].size)
}

fn World.copied_files(self, was: FileSystem) -> List<Text> {
  @files.keys().filter(path => not @new_copies(was, path).is_empty())
}

// Only the cold files of the taken files' folders are copied, and the report lists the companions.
fn World.expect_companions(self, was: FileSystem, cold: [Text], taken: [Text], report: Migration) {
  copied = @copied_files(was)
  for path in copied {
    expect cold.has(path) and taken.any(other => folder_of(other) == folder_of(path))
    expect @new_copies(was, path).all(entry => entry.label.path == path and not @is_flawed(entry))
  }

  expect report.companions.sorted()
    == copied.filter(path => not taken.has(path) and @uncopied_bytes(@fs, path) == 0).sorted()
}

// Companions take no tape that a chosen file needs.
fn World.expect_companions_get_slack(
  self,
  was: FileSystem,
  cold: [Text],
  taken: [Text],
  report: Migration,
) {
  expect report.unfinished.is_empty() or @copied_files(was).all(path => taken.has(path))

  // With tape to spare, no companion is left out.
  rooms = @usable_room(was).map(bytes => max(bytes - @largest_copy(), 0)).sorted().reversed()
  sure_room = if @config.copies == 1 {
    rooms.sum()
  } else {
    max(rooms.get(1) else 0, rooms[min(1, rooms.size)..].sum() / 2)
  }

  if sure_room >= cold.sum(path => @uncopied_bytes(was, path)) {
    for path in cold {
      if taken.any(
        other => folder_of(other) == folder_of(path) and @uncopied_bytes(was, other) > 0
      ) {
        expect @uncopied_bytes(@fs, path) == 0
      }
    }
  }
}

// If one folder has the tapes to itself, its copies join its files wherever they all fit.
fn World.expect_folder_rejoins(self, was: FileSystem) {
  copied = @copied_files(was)
  [folder] = Set.of(copied.map(path => copy folder_of(path))).keys() else return
  files = @files.keys().filter(path => folder_of(path) == folder)
  homes = tapes_in(files.flat_map(path => copies_in(was, path)))
  size = copied.sum(path => @uncopied_bytes(was, path))
  rejoining = min(homes.count(tape => room_on(was, tape) >= size), @config.copies)
  for path in copied {
    expect by_segment(@new_copies(was, path))
      .all(copies => copies.count(entry => homes.has(entry.tape)) >= rejoining)
  }
}

// The tapes that were written to, if each folder's new copies all went to one that it had files on.
fn World.tapes_rejoined(self, was: FileSystem) -> Set<Size>? {
  var rejoined = Set<Size>()
  for _, files in @files.keys().group_by(path => copy folder_of(path)) {
    copies = files.flat_map(path => @new_copies(was, path))
    first = copies.first() else continue
    had_files = files.any(path => copies_in(was, path).any(entry => entry.tape == first.tape))
    if not had_files or copies.any(entry => entry.tape != first.tape) { return none }
    rejoined.add(first.tape)
  }

  rejoined
}

// Checks the cost of a migration that met no damage, and had room for all that it chose.
fn World.expect_few_mounts(self, was: FileSystem, released: [TapeCopy]) {
  // Writing can cost a mount each time that a file starts or goes on to another tape.
  runs = @files.keys().sum(path => @new_copies(was, path).chunks_by(entry => entry.tape).size)
  if runs == 0 { @expect_one_pass(was, released) }

  tapes = tapes_in(released)
  spent = @activity_since(was)
  expect spent.mounts <= runs + tapes.size
  if @tapes_rejoined(was) is some(rejoined) {
    expect spent.mounts <= unmounted(was, rejoined) + tapes.size
  }

  // Two copies are always written tape by tape.
  if @config.copies == 2 {
    written = tapes_in(@files.keys().flat_map(path => @new_copies(was, path)))
    expect spent.mounts <= unmounted(was, written) + tapes.size
  }

  expect spent.rewinds <= min(tapes.size, @config.drive_count)
  expect spent.bytes_read == total_size(released)
  expect stale_in(@fs) == stale_in(was)
}

// What a repack did with one of its tape's current copies.
data Move {
  path: Text,
  from: TapeCopy,
  // The copy that took its place, if any did.
  to: TapeCopy?,
  // All that its segment had, and those of them that were given up with none in their place.
  copies: List<TapeCopy>,
  dropped: List<TapeCopy>,
  is_on_disk: Bool,
}

fn Move.twin(self) -> TapeCopy? { @copies.first_where(entry => entry != @from) }

fn World.repack(edit self, tape: Size) {
  was = copy @fs
  var refusal: Error? = none
  @fs.repack(tape) catch error { refusal = error }

  // With a spare and no damage, it goes through and leaves as many blank tapes.
  if @spare_tapes() > 0 and @flaws.is_empty() {
    expect refusal is none and blank_tapes(@fs) >= blank_tapes(was)
  }

  moves = @files.keys()
    .flat_map(path => @expect_moves(was, tape, path))
    .sorted_by(move => move.from.position)
  expect_moved_in_order(moves)
  found = @expect_fetched(was, tape, moves, refusal is none)

  // A segment whose bytes are sound nowhere stops it before it moves any.
  lost = moves.filter(move => not move.is_on_disk and @are_flawed(move.copies))
  error = refusal else {
    expect @fs.tapes()[tape].used_bytes == 0 and lost.is_empty()
    expect moves.all(move => move.to is not none)
    @found_damaged.retain(entry => entry.tape != tape)
    @late_flaws.retain(((flawed, _)) => flawed != tape)
    return
  }

  @expect_harmless_refusal(was, tape, moves, found)
  if error.reason == :tapes_full {
    @expect_no_room_promised(was, tape, moves)
    expect @is_plainly_too_full(tape, moves)
      or @may_be_crowded_out(was, tape, moves, found, error.path)
  } else {
    expect error.reason == :damaged(tape) and lost.any(move => move.path == error.path)
    expect moves.all(move => move.to is none)
  }
}

// Returns what became of a file's copies on the tape. It checks that each new copy is sound and in
// place of an old one, and that the rest of the file is as it was.
fn World.expect_moves(self, was: FileSystem, tape: Size, path: Str) -> List<Move> {
  (before, after) = (by_segment(copies_in(was, path)), by_segment(copies_in(@fs, path)))
  expect @fs.info(path) == was.info(path) and after.size == before.size
  sole = sole_copies(was, path)
  var moves = List<Move>()
  for at, copies in before {
    from = copies.first_where(entry => entry.tape == tape) else {
      expect after[at] == copies
      continue
    }

    added = after[at].filter(entry => not copies.has(entry))
    expect added.size <= 1
    for to in added {
      expect to.tape != tape and not @is_flawed(to) and not after[at].has(from)
      expect to.label == Label { path, offset: from.label.offset }
    }

    dropped =
      copies.filter(entry => not after[at].has(entry) and (entry != from or added.is_empty()))
    moves.push(Move {
      path,
      from,
      to: added.first(),
      copies,
      dropped,
      is_on_disk: not sole.has(from),
    })
  }

  moves
}

// The copies go in order, so those that didn't are the last, and they keep that order on each tape.
fn expect_moved_in_order(moves: [Move]) {
  added = moves.filter_map(move => move.to)
  expect moves[..added.size].all(move => move.to is not none)
  for _, neighbors in added.group_by(entry => entry.tape) {
    expect neighbors.map(entry => entry.position).is_sorted()
  }
}

// Checks which copies were read, and returns those that went stale as damaged. No other is given up
// with none in its place.
fn World.expect_fetched(
  edit self,
  was: FileSystem,
  tape: Size,
  moves: [Move],
  is_erased: Bool,
) -> List<TapeCopy> {
  fetched = moves.filter(move => not move.is_on_disk).map(move => move.copies)
  tried = in_reading_order(was, fetched.flat_map(copies => @tried(was, copies, tape)), tape)
  if is_erased { expect @activity_since(was).bytes_read == total_size(tried) }

  // Once the tape is erased, there's no telling which of its own were found damaged.
  surviving = tried.filter(entry => not is_erased or entry.tape != tape)
  found = @expect_damage_found(was, fetched, surviving, is_erased)
  expect moves.flat_map(move => move.dropped).all(entry => found.has(entry))
  found
}

fn World.has_spoiled_a_copy(self, was: FileSystem) -> Bool {
  stale_in(@fs).any(entry => entry.position >= was.tapes()[entry.tape].used_bytes)
}

// A refused repack doesn't erase its tape, and writes nothing unless a copy that it writes is
// spoiled. Any that it has moved by then are stale where they were.
fn World.expect_harmless_refusal(
  self,
  was: FileSystem,
  tape: Size,
  moves: [Move],
  found: [TapeCopy],
) {
  expect @fs.tapes()[tape].used_bytes == was.tapes()[tape].used_bytes
  expect @has_spoiled_a_copy(was) or @activity_since(was).bytes_written == 0
  for move in moves.filter(move => move.to is not none) {
    expect found.has(move.from) or stale_in(@fs).has(TapeCopy { ..move.from, staleness: :repacked })
  }
}

// A repack is promised room in two cases, so one that found none was in neither.
fn World.expect_no_room_promised(self, was: FileSystem, tape: Size, moves: [Move]) {
  // The first is if it spoils no copy, and they would fit with each as large as the largest.
  expect @has_spoiled_a_copy(was)
    or not fit_as_largest(was, tape, moves.map(move => (move.from.size, move.twin()?.tape)))

  // The second is if a blank tape could take them all, even if each of its flaws spoiled a copy.
  for blank in was.tapes().filter(usage => usage.used_bytes == 0) {
    spoiled = @largest_copy() * @flaws.count(((flawed, _)) => flawed == blank.tape)
    expect moves.sum(move => move.from.size) + spoiled > @config.tape_size
  }
}

// One real cause for :tapes_full, which stops a repack before it moves any. The other tapes have
// too little room for all the copies, or for those whose twins share a tape.
fn World.is_plainly_too_full(self, tape: Size, moves: [Move]) -> Bool {
  if moves.any(move => move.to is not none) { return false }
  rooms = room_for_repack(@fs, tape)
  twins = moves.filter_map(move => move.twin())
  rooms.sum() < moves.sum(move => move.from.size)
    or tapes_in(twins).any(other => rooms.sum() - rooms[other] < total_size(on_tape(twins, other)))
}

// The other real cause. A copy of the file that the error names has no room, or may have none once
// the copies ahead of it are written. The model doesn't know where those would go, so it supposes
// the worst.
fn World.may_be_crowded_out(
  self,
  was: FileSystem,
  tape: Size,
  moves: [Move],
  found: [TapeCopy],
  path: Str,
) -> Bool {
  var waiting = moves.filter(move => move.to is none)

  // A repack that has begun to write only stops at the very copy that has no room.
  if @has_spoiled_a_copy(was) { waiting.truncate(1) }

  var bytes_ahead = 0
  for move in waiting {
    var rooms = room_for_repack(@fs, tape)
    if move.twin() is some(twin) and not found.has(twin) { rooms[twin.tape] = 0 }
    if move.path == path and bytes_ahead >= bytes_to_crowd_out(move.from.size, rooms) {
      return true
    }

    bytes_ahead += move.from.size
  }

  false
}

// The fewest bytes that could leave every tape too short for a copy of this size.
fn bytes_to_crowd_out(size: Size, rooms: [Int]) -> Int {
  rooms.sum(room => max(room - (size - 1), 0))
}

// A tape is judged as if the copies that were spoiled as they were written weren't on it.
fn World.expect_worth_repacking(self, share: Percent) {
  early_flaws = @flaws.difference(@late_flaws)
  spoiled = stale_in(@fs).filter(entry => covers(entry, early_flaws))
  var listed = List<(Int, Size)>()
  for usage in @fs.tapes() {
    left_out = total_size(on_tape(spoiled, usage.tape))
    (stale, used) = (usage.stale_bytes - left_out, usage.used_bytes - left_out)
    if stale > 0 and stale * 100 / used >= share { listed.push((-stale, usage.tape)) }
  }

  expect @fs.worth_repacking(share) == listed.sorted().map(((_, tape)) => @fs.tapes()[tape])
}

// Repacks listed tapes, in a copy of the file system, until none is left or one is refused. A tape
// is only listed again if a repack finds a copy on it that was damaged already.
fn World.expect_repacking_ends(self, edit rng: Rng, share: Percent) {
  var fs = copy @fs
  damaged = @files.keys().sum(path => copies_in(fs, path).count(entry => @is_flawed(entry)))
  for _ in 0..@config.tape_count + damaged {
    listed = fs.worth_repacking(share)
    if listed.is_empty() { return }
    fs.repack(listed[rng.below(listed.size)].tape) catch _ { return }
  }

  expect fs.worth_repacking(share) == []
}

// Damage at random positions seldom hits both of a segment's copies, or several that one call
// reads.
fn World.damage_copies(edit self, edit rng: Rng, path: Str) {
  for entry in copies_in(@fs, path) {
    if rng.below(4) == 0 { @damage(entry.tape, entry.position + rng.below(entry.size)) }
  }
}

// Reads some files whole, and then evicts them. Damage seldom falls between the two by chance.
fn World.run_job(edit self, edit rng: Rng, has_faults: Bool) {
  inputs = @files.keys().filter(_ => rng.below(2) == 0)
  check_read(edit self, inputs.map(path => Request {
    path,
    offset: 0,
    size: @files[path].bytes.size,
  }))

  if has_faults and inputs.first() is some(path) { @damage_copies(edit rng, path) }
  check_evict(edit self, inputs)
}

fn World.step(edit self, edit rng: Rng, serial: Int, has_faults: Bool) {
  path = paths[rng.below(paths.size)]
  if not @files.has(path) {
    @fs.create(path, day(@today))
    @files[path] = PlainFile { bytes: [], last_used: @today, serial }
  }

  match rng.below(22) {
    0..=3 => check_write(edit self, path, rng.below(30), 1 + rng.below(24))
    4 => check_resize(edit self, path, rng.below(50))
    5..=8 => {
      names = @files.keys()
      check_read(edit self, List.filled_by(1 + rng.below(4), _ => Request {
        path: names[rng.below(names.size)],
        offset: rng.below(45),
        size: rng.below(20),
      }))
    }
    9..=12 => @migrate(@fs.free_bytes() + rng.below(60), rng.below(4))
    13 => {
      new_path = paths[rng.below(paths.size)]
      if @files.has(new_path) {
        check_remove(edit self, path)
      } else {
        check_rename(edit self, path, new_path)
      }
    }
    14 => {
      @repack(rng.below(@config.tape_count))
      share = max(Int(rng.below(151)) - 50, 0)
      @expect_repacking_ends(edit rng, share)
      @expect_worth_repacking(share)
    }
    15 | 16 => {
      tapes = tapes_of(@fs, path) + [Size(rng.below(@config.tape_count))]
      check_scrub(edit self, tapes[rng.below(tapes.size)])
    }
    17 => {
      names = @files.keys()
      check_evict(edit self, List.filled_by(rng.below(8), _ => names[rng.below(names.size)]))
    }
    18 => @run_job(edit rng, has_faults)
    19 => if has_faults { @damage_copies(edit rng, path) }
    else => if has_faults {
      @damage(rng.below(@config.tape_count), rng.below(@config.tape_size))
    }
  }

  @today += rng.below(3)
}

// A header may be smaller than a segment, the same size or larger, and a tape may hold only one.
fn random_config(edit rng: Rng, copies: Int) -> Config {
  block_size = rng.between(1, 5)
  header_size = block_size * rng.between(1, 20 / block_size)
  segment_size = block_size * rng.between(1, 12 / block_size)
  tape_count = rng.between(copies, 12)
  spare_tapes: Size? = match rng.below(3) {
    0 if copies == 1 or tape_count > 2 => none
    1 => 0
    else => rng.below(tape_count - copies + 1)
  }

  Config {
    disk_size: rng.between(60, 240).round_up(block_size),
    tape_count,
    spare_tapes,
    copies,
    tape_size: rng.between(max(header_size, segment_size), 120),
    drive_count: rng.between(1, 3),
    block_size,
    header_size,
    segment_size,
  }
}

fn run_random_work(seed: u32, has_faults: Bool, copies: Int) {
  var rng = random.new(seed)
  config = random_config(edit rng, copies)
  var world = World { fs: FileSystem.new(config), config }
  for folder in ["x", "y"] { world.fs.make_folders(folder) }
  for serial in 0..100 {
    world.step(edit rng, serial, has_faults)
    check_everything(world)
  }

  for path in world.files.keys() {
    for offset in 0..60 by config.block_size {
      check_read(edit world, [Request { path, offset, size: config.block_size }])
    }
  }
}

test "the file system agrees with plain lists, and keeps every rule" (seed: u32, has_faults: Bool) {
  set_time_limit(120s)
  run_random_work(seed, has_faults, 1)
}

test "so it does with two copies" (seed: u32, has_faults: Bool) {
  set_time_limit(120s)
  run_random_work(seed, has_faults, 2)
}
