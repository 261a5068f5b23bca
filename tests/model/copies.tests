// Ways of looking at a file system's copies, through its public calls alone.
import hsm { Error, FileSystem, TapeCopy }
import ../helpers { day }

// These leave out whether a copy has been found damaged, so that it's still equal to itself
// afterward. The audit checks that part.
pub fn copies_in(fs: FileSystem, path: Str) -> List<TapeCopy> { fs.copies_of(path).map(unmarked) }

pub fn stale_in(fs: FileSystem) -> List<TapeCopy> { fs.stale_copies().map(unmarked) }

pub fn unmarked(entry: TapeCopy) -> TapeCopy { TapeCopy { ..entry, is_found_damaged: false } }

// The copies of the segments that aren't on the disk, found by seeing which reads go to a tape.
pub fn sole_copies(take fs: FileSystem, path: Str) -> List<TapeCopy> {
  var sole = List<TapeCopy>()
  for copies in by_segment(copies_in(fs, path)) {
    before = fs.activity()
    offset = copies[0].label.offset
    _ = fs.read(path, offset, 1, day(0)) catch Error { reason: :damaged(_), .. } { [] }
    if fs.activity() != before { sole.extend(copies) }
  }

  sole
}

// Splits a file's copies into those of each segment.
pub fn by_segment(copies: [TapeCopy]) -> List<List<TapeCopy>> {
  copies.group_by(entry => entry.label.offset).values()
}

pub fn on_tape(copies: [TapeCopy], tape: Size) -> List<TapeCopy> {
  copies.filter(entry => entry.tape == tape)
}

pub fn total_size(copies: [TapeCopy]) -> Int { copies.sum(entry => entry.size) }

pub fn end_in_file(entry: TapeCopy) -> Int { entry.label.offset + entry.size }

pub fn covers(entry: TapeCopy, flaws: Set<(Size, Size)>) -> Bool {
  flaws.any(
    ((tape, at)) => tape == entry.tape and entry.position <= at < entry.position + entry.size
  )
}

pub fn in_reading_order(
  fs: FileSystem,
  copies: [TapeCopy],
  repacked: Size? = none,
) -> List<TapeCopy> {
  copies.sorted_by(entry => {
    (not fs.tapes()[entry.tape].is_mounted, entry.tape != repacked, entry.tape, entry.position)
  })
}

pub fn unmounted(fs: FileSystem, tapes: Set<Size>) -> Int {
  tapes.count(tape => not fs.tapes()[tape].is_mounted)
}
