// The plain model, in which a file is just a list of bytes, beside the file system that it follows.
// The checks that several calls share are here too. Nothing in this folder may use the code in
// core/, or one slip could change both.
import hsm { Activity, Config, FileSystem, Staleness, TapeCopy }
import ../helpers { blank_tapes, tapes_in }
import ./copies { by_segment, copies_in, covers, in_reading_order, stale_in, total_size, unmounted }

pub data PlainFile { bytes: List<u8>, last_used: Int, serial: Int }

pub data World {
  fs: FileSystem,
  config: Config,
  files: Map<Text, PlainFile> = Map(),
  // Each is a tape and a position.
  flaws: Set<(Size, Size)> = Set(),
  // Those that came after their position was last written.
  late_flaws: Set<(Size, Size)> = Set(),
  // The damaged copies that a call has read, on the tapes that haven't been erased since.
  found_damaged: Set<TapeCopy> = Set(),
  today: Int = 0,
}

pub fn World.damage(edit self, tape: Size, position: Size) {
  @fs.damage_tape(tape, position)
  if @flaws.add((tape, position)) and position < @fs.tapes()[tape].used_bytes {
    @late_flaws.add((tape, position))
  }
}

pub fn World.rounded_up(self, size: Int) -> Int { size.round_up(@config.block_size) }

// Where the segment that starts here would end, if it were full.
pub fn World.segment_end(self, start: Size) -> Size {
  start + if start == 0 { @config.header_size } else { @config.segment_size }
}

pub fn World.segment_starts(self, path: Str) -> List<Size> {
  var starts = List<Size>(), start: Size = 0
  while start < @files[path].bytes.size {
    starts.push(start)
    start = @segment_end(start)
  }

  starts
}

pub fn World.largest_copy(self) -> Size { max(@config.header_size, @config.segment_size) }

// The disk space that the segments with these copies would take.
pub fn World.blocks_of(self, copies: [TapeCopy]) -> Int {
  by_segment(copies).sum(twins => @rounded_up(twins[0].size))
}

pub fn World.spare_tapes(self) -> Size { @config.spare_tapes else min(@config.tape_count - 1, 1) }

pub fn World.is_flawed(self, entry: TapeCopy) -> Bool { covers(entry, @flaws) }

pub fn World.are_flawed(self, copies: [TapeCopy]) -> Bool { copies.all(entry => @is_flawed(entry)) }

// Which of a segment's copies are read to get its bytes: the preferred one, and the other if that's
// damaged.
pub fn World.tried(
  self,
  fs: FileSystem,
  copies: [TapeCopy],
  repacked: Size? = none,
) -> List<TapeCopy> {
  order = in_reading_order(fs, copies, repacked)
  if @is_flawed(order[0]) { order } else { [order[0]] }
}

pub fn World.new_copies(self, was: FileSystem, path: Str) -> List<TapeCopy> {
  copies_in(@fs, path).filter(entry => not copies_in(was, path).has(entry))
}

pub fn World.activity_since(self, was: FileSystem) -> Activity {
  (before, after) = (was.activity(), @fs.activity())
  Activity {
    mounts: after.mounts - before.mounts,
    rewinds: after.rewinds - before.rewinds,
    bytes_read: after.bytes_read - before.bytes_read,
    bytes_written: after.bytes_written - before.bytes_written,
  }
}

// Returns the copies of these segments that have gone stale as damaged, and checks that they're the
// right ones for a call that needed the segments from tape, and would try their copies in this
// order.
pub fn World.expect_damage_found(
  edit self,
  was: FileSystem,
  segments: [List<TapeCopy>],
  tried: [TapeCopy],
  has_read_all: Bool,
) -> List<TapeCopy> {
  // A call that fails may only have got to the first few.
  var bytes_read = @activity_since(was).bytes_read
  for entry in tried {
    if bytes_read > 0 and @is_flawed(entry) { @found_damaged.add(entry) }
    bytes_read -= entry.size
  }

  stale = stale_in(@fs)
  var found = List<TapeCopy>()
  for copies in segments {
    for entry in copies {
      if stale.has(TapeCopy { ..entry, staleness: :damaged }) {
        expect not @are_flawed(copies) and @found_damaged.has(entry)
        found.push(entry)
      } else if @is_flawed(entry) and tried.has(entry) {
        expect not has_read_all
      }
    }
  }

  found
}

// Checks that exactly these copies have become stale since, each for its reason.
pub fn World.expect_newly_stale(
  self,
  was: FileSystem,
  copies: [TapeCopy],
  why: fn(TapeCopy) -> Staleness,
) {
  stale = stale_in(was) + copies.map(entry => TapeCopy { ..entry, staleness: why(entry) })
  expect stale_in(@fs) == stale.sorted_by(entry => (entry.tape, entry.position))
}

// Checks that the drives have only read these copies since, with no mount that could be saved, and
// that no tape was wound back more than once.
pub fn World.expect_one_pass(self, was: FileSystem, copies: [TapeCopy]) {
  tapes = tapes_in(copies)
  spent = @activity_since(was)
  expect spent.mounts == unmounted(was, tapes)
  expect spent.rewinds <= tapes.size - unmounted(was, tapes)
  expect spent.bytes_read == total_size(copies)
  expect spent.bytes_written == 0
}

pub fn World.expect_spares_kept(self, was: FileSystem) {
  expect blank_tapes(@fs) >= min(blank_tapes(was), @spare_tapes())
}
