import hsm { Config, FileSystem, Migration, Policy, Staleness, TapeCopy }

// A file's segments start at 0, 4, 12, 20 and so on.
pub const small = Config {
  disk_size: 200,
  tape_count: 6,
  tape_size: 100,
  block_size: 4,
  header_size: 4,
  segment_size: 8,
}

// A file of 100 bytes is a header and one segment, and ten such files fill a tape.
pub const decimal = Config {
  disk_size: 10_000,
  tape_count: 5,
  tape_size: 1000,
  block_size: 10,
  header_size: 10,
  segment_size: 90,
}

pub fn small_system() -> FileSystem { FileSystem.new(small) }

// Bytes that differ from place to place and from seed to seed, and are never zero.
pub fn pattern(seed: Int, size: Size) -> List<u8> {
  List.filled_by(size, i => u8(1 + (seed * 37 + i) % 251))
}

// Makes a file that holds pattern(size, size), along with its folder.
pub fn add_file(edit fs: FileSystem, path: Str, size: Size, now: Moment) {
  (folder, name) = path.cut_last('/')
  if name is not none { fs.make_folders(folder) }
  fs.create(path, now)
  fs.write(path, 0, pattern(size, size), now)
}

// Migrates on day 100, when a file is cold if it was last used by day 70.
pub fn make_room(edit fs: FileSystem, free_target: Size) -> Migration {
  fs.migrate(Policy { free_target, min_idle: 24h * 30 }, day(100))
}

pub fn free_more(edit fs: FileSystem, bytes: Size) -> Migration {
  make_room(edit fs, fs.free_bytes() + bytes)
}

pub fn read_whole(edit fs: FileSystem, path: Str) -> List<u8> { fs.read(path, 0, 1 << 56, day(0)) }

pub fn tapes_in(copies: [TapeCopy]) -> Set<Size> { Set.of(copies.map(entry => entry.tape)) }

// The tapes that a file's current copies are on.
pub fn tapes_of(fs: FileSystem, path: Str) -> List<Size> {
  tapes_in(fs.copies_of(path)).keys().sorted()
}

pub fn room_on(fs: FileSystem, tape: Size) -> Int { fs.tape_size() - fs.tapes()[tape].used_bytes }

// What's left of each tape for a repack of one of them, which can use none of its own.
pub fn room_for_repack(fs: FileSystem, source: Size) -> List<Int> {
  List.filled_by(fs.tape_count(), tape => if tape == source { 0 } else { room_on(fs, tape) })
}

pub fn blank_tapes(fs: FileSystem) -> Int { fs.tapes().count(usage => usage.used_bytes == 0) }

// Three stubs of 60 bytes: a is on tape 0, b on tape 1, and c on tape 2, which is still mounted.
pub fn archive(config: Config = small) -> FileSystem {
  var fs = FileSystem.new(config)
  for at, name in ["a", "b", "c"] {
    add_file(edit fs, name, 60, day(at))
    _ = make_room(edit fs, 200)
  }

  fs
}

// Two of these tapes are for migration, and one is spare.
pub const twofold = Config { ..decimal, tape_count: 3, copies: 2 }

// A stub named f, of 280 bytes, whose segments begin at 0, 10, 100 and 190. Its copies are on tape
// 0, which is still mounted, and with two copies on tape 1 too.
pub fn stub(config: Config = twofold) -> FileSystem {
  var fs = FileSystem.new(config)
  add_file(edit fs, "f", 280, day(0))
  _ = migrate_all(edit fs)
  fs
}

// Files f0 to f49, whose one copy each would fill five tapes. Each holds the pattern of its number.
pub fn fifty_files(config: Config = decimal) -> FileSystem {
  var fs = FileSystem.new(config)
  for n, path in names(0, 50) {
    fs.create(path, day(0))
    fs.write(path, 0, pattern(n, 100), day(0))
  }

  fs
}

pub fn names(from: Int, to: Int) -> List<Text> { List.filled_by(to - from, n => "f{from + n}") }

// Takes every cold file, on a disk that's no larger than `decimal`'s.
pub fn migrate_all(edit fs: FileSystem) -> Migration { make_room(edit fs, decimal.disk_size) }

// Adds files of 100 bytes, and migrates them together.
pub fn add_stubs(edit fs: FileSystem, paths: [Str]) {
  for path in paths { add_file(edit fs, path, 100, day(0)) }
  _ = migrate_all(edit fs)
}

pub fn used_bytes(fs: FileSystem) -> List<Size> { fs.tapes().map(usage => usage.used_bytes) }

// The offset and the tape of each of a file's current copies.
pub fn places(fs: FileSystem, path: Str) -> List<(Size, Size)> {
  fs.copies_of(path).map(entry => (entry.label.offset, entry.tape))
}

// The offset, the tape and the reason of each stale copy.
pub fn stale_places(fs: FileSystem) -> List<(Size, Size, Staleness)> {
  fs.stale_copies()
    .filter_map(entry => entry.staleness.map(why => (entry.label.offset, entry.tape, why)))
}

// Damages the first position of the copy that a tape has of the segment at an offset.
pub fn damage_copy(edit fs: FileSystem, path: Str, offset: Size, tape: Size) {
  entry = fs.copies_of(path)
      .first_where(entry => entry.label.offset == offset and entry.tape == tape)
    else panic("the tape has a copy of that segment")
  fs.damage_tape(tape, entry.position)
}

// Whether copies from a tape would fit on the others if each were as large as the largest. Each is
// a size and its twin's tape. By Hall's theorem, they do unless there are too few places for them
// all, or for those whose twins share a tape.
pub fn fit_as_largest(fs: FileSystem, source: Size, copies: [(Size, Size?)]) -> Bool {
  largest = copies.map(((size, _)) => size).max() else return true
  seats = room_for_repack(fs, source).map(room => room / largest)
  copies.size <= seats.sum() and fs.tapes().all(usage => {
    copies.count(((_, twin)) => twin == usage.tape) <= seats.sum() - seats[usage.tape]
  })
}
