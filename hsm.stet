// A file system that moves cold files to simulated tape, and leaves stubs under the same names.
//
// A path is names with / between them. It always starts at the root, so a leading / is optional.

pub module

import ./core/config
import ./core/disk
import ./core/error
import ./core/eviction
import ./core/file { File }
import ./core/layout
import ./core/migration
import ./core/reading
import ./core/repacking
import ./core/rules
import ./core/scrubbing
import ./core/segment
import ./core/storage { Storage }
import ./core/tapes
import ./core/tree { Node, Tree }

// Only a repack erases a tape, and nothing but a release or a cut frees a disk block.
claim never uses tapes.Library.erase except [repacking.repack]
claim never uses disk.Disk.truncate except [segment.Segment.release, segment.Segment.truncate]

pub type Positive = layout.Positive
pub type Config = config.Config
pub type BadConfig = config.BadConfig
pub type Error = error.Error
pub type Reason = error.Reason
pub type Request = reading.Request
pub type Policy = migration.Policy
pub type Migration = migration.Migration
pub type Scrub = scrubbing.Scrub
pub type Activity = tapes.Activity
pub type TapeCopy = tapes.TapeCopy
pub type Label = tapes.Label
pub type Staleness = tapes.Staleness
pub type TapeUsage = tapes.TapeUsage
pub type Percent = repacking.Percent

// disk_bytes is the size of the blocks that the file holds.
pub data FileInfo { size: Size, last_used: Moment, disk_bytes: Int }

pub type Kind = file(FileInfo) | folder
pub data Entry { name: Text, kind: Kind }

pub type FileSystem { tree: Tree, storage: Storage }

pub fn FileSystem.new(config: Config) -> FileSystem fails BadConfig {
  // Every tape starts out blank, and unless there's none, migration has one that it may use.
  claim if succeeds {
    spares = result.storage.library.spare_tapes
    spares == (config.spare_tapes else if config.tape_count >= 2 { 1 } else { 0 })
      and (spares == 0 or spares < config.tape_count)
      and result.storage.library.blank_tapes() == config.tape_count
  }

  // A segment gets the one or two copies that were asked for, and two have a tape each.
  claim if succeeds {
    usable = config.tape_count - result.storage.library.spare_tapes
    result.storage.library.copy_count == config.copies
      and (config.copies == 1 or (config.copies == 2 and usable >= 2))
  }

  FileSystem { tree: Tree.new(), storage: Storage.new(config) }
}

pub fn FileSystem.free_bytes(self) -> Int { @storage.free_bytes() }

pub fn FileSystem.header_size(self) -> Size { @storage.layout.header_size }

// Makes a folder and those above it, wherever they're missing.
pub fn FileSystem.make_folders(edit self, path: Str) fails Error {
  claim if fails { identical(self, old self) }

  @tree.make_folders(path)
}

// Makes an empty file in a folder that exists.
pub fn FileSystem.create(edit self, path: Str, now: Moment) fails Error {
  claim if fails { identical(self, old self) }

  @tree.add_file(path, File.new(now))
}

// Moves a file or a folder to a path that isn't taken.
pub fn FileSystem.rename(edit self, from: Str, to: Str) fails Error {
  claim if fails { identical(self, old self) }

  @tree.rename(from, to)
}

// Removes a file or an empty folder.
pub fn FileSystem.remove(edit self, path: Str) fails Error {
  claim if fails { identical(self, old self) }

  file = @tree.remove(path) else return
  file.discard(edit @storage)
}

// Returns what's in a folder, in order of name.
pub fn FileSystem.list(self, path: Str) -> List<Entry> fails Error {
  claim never uses tapes.Library.mount

  @tree.entries(@tree.find_folder(path))
    .map((name, node) => Entry { name, kind: @kind_of(node) })
    .sorted_by(entry => entry.name[..])
}

pub fn FileSystem.info(self, path: Str) -> FileInfo fails Error {
  claim never uses tapes.Library.mount

  @info_of(@tree.file(@tree.find_file(path)))
}

// Returns the bytes that a stub retains. This doesn't count as using the file, so cataloguing an
// archive leaves it cold.
pub fn FileSystem.header(self, path: Str) -> List<u8> fails Error {
  claim never uses tapes.Library.mount

  @tree.file(@tree.find_file(path)).header(@storage)
}

// Returns the bytes in a range, or as many of them as the file has. Segments that are recalled from
// tape stay on the disk if there's room, so a full disk never stops a read.
pub fn FileSystem.read(edit self, path: Str, offset: Size, size: Size, now: Moment) -> List<u8>
    fails Error {
  claim if offset + size <= (old self).header_size() { @activity() == (old self).activity() }
  claim never uses disk.Disk.truncate

  @read_many([Request { path, offset, size }], now).remove(0)
}

// Does several reads together, and returns their results in the order they were asked for. It
// mounts each tape at most once, and reads along it in one direction, even if it has to turn from a
// damaged copy to its twin.
pub fn FileSystem.read_many(edit self, requests: [Request], now: Moment) -> List<List<u8>>
    fails Error {
  claim if requests.all(request => request.offset + request.size <= (old self).header_size()) {
    @activity() == (old self).activity()
  }

  claim never uses disk.Disk.truncate

  reading.read_all(edit @tree, edit @storage, requests, now)
}

// Writes at any offset of a file that exists, and fills a gap before it with zeros.
pub fn FileSystem.write(edit self, path: Str, offset: Size, bytes: [u8], now: Moment) fails Error {
  claim if fails Error { reason: :disk_full(_), .. } { identical(self, old self) }
  claim never uses disk.Disk.truncate

  edit file = @tree.file(@tree.find_file(path))
  if bytes.is_empty() { return }
  file.write(edit @storage, offset, bytes) catch reason { fail Error { path, reason } }
  file.last_used = now
}

// Cuts a file short, or extends it with zeros.
pub fn FileSystem.resize(edit self, path: Str, size: Size, now: Moment) fails Error {
  claim if fails Error { reason: :disk_full(_), .. } { identical(self, old self) }

  edit file = @tree.file(@tree.find_file(path))
  {
    if size > file.size {
      file.write(edit @storage, size, [])
    } else {
      file.truncate(edit @storage, size)
    }
  } catch reason {
    fail Error { path, reason }
  }

  file.last_used = now
}

// Turns cold files into stubs, in rank order, until the disk has the free space that's asked for.
// The other cold files in their folders are copied beside them, but keep their blocks. It leaves
// spare_tapes blank tapes for repacking, so a file that would need one of them is unfinished.
pub fn FileSystem.migrate(edit self, policy: Policy, now: Moment) -> Migration {
  // The one way that migration frees a block is by comparing it with its copy.
  claim never uses disk.Disk.truncate except [segment.Segment.release]
  claim never uses disk.Disk.write
  claim never uses tapes.Library.erase

  // No byte of any file is lost or changed, and a file that isn't cold is left just as it was.
  claim rules.keeps_bytes(@tree, @storage, old @tree, old @storage)
  claim rules.spares_warm_files(@tree, old @tree, policy.min_idle, now)

  // It never takes the blank tapes below spare_tapes, or any lower if they're below it already.
  claim @storage.library.keeps_spares_of(old @storage.library)

  // Unless the tapes run out, files go in rank order, and it only falls short once all have gone.
  claim result.shortfall == max(policy.free_target - @free_bytes(), 0)
  claim if result.unfinished.is_empty() {
    rules.follows_rank(@tree, old @tree, policy.min_idle, now)
  }

  claim if result.unfinished.is_empty() and result.shortfall > 0 {
    rules.leaves_no_eligible_file(@tree, old @tree, policy.min_idle, now)
  }

  // It does nothing if the target is already met, and otherwise stops at the file that meets it.
  claim if (old self).free_bytes() >= policy.free_target {
    identical(self, old self)
  } else if result.shortfall == 0 {
    rules.needed_last_file(@tree, @storage, old @tree, policy.free_target, now)
  }

  migration.run(edit @tree, edit @storage, policy, now)
}

// Turns these files back into stubs at once, and returns how many bytes of the disk that freed. It
// writes nothing to tape, so a segment that lacks a copy, or has a damaged one, keeps its blocks.
// It mounts each tape at most once, and doesn't count as using the files.
pub fn FileSystem.evict(edit self, paths: [Str]) -> Int fails Error {
  // It writes nothing, and only frees a block by comparing it with its copies.
  claim never uses disk.Disk.truncate except [segment.Segment.release]
  claim never uses disk.Disk.write
  claim never uses tapes.Library.append

  // No byte of any file is lost or changed, and a file that isn't named is left just as it was.
  claim rules.keeps_bytes(@tree, @storage, old @tree, old @storage)
  claim rules.spares_unnamed_files(@tree, old @tree, paths)
  claim rules.keeps_sizes_and_times(@tree, old @tree)

  // Only a bad path is refused, and then nothing changes.
  claim fails == not paths.all(path => (old @tree).find_file(path) returns _)
  claim if succeeds {
    result == @free_bytes() - (old self).free_bytes()
  } else {
    identical(self, old self)
  }

  eviction.evict(edit @tree, edit @storage, paths)
}

// Returns where a file's current copies are, by offset and then by tape, and which of them have
// been found damaged.
pub fn FileSystem.copies_of(self, path: Str) -> List<TapeCopy> fails Error {
  claim never uses tapes.Library.mount

  @tree.file(@tree.find_file(path)).copies().map(id => @storage.library.describe(id))
}

// Returns the copies that no file needs any more, by tape and then by position.
pub fn FileSystem.stale_copies(self) -> List<TapeCopy> { @storage.library.stale_copies() }

// Tapes are numbered from 0.
pub fn FileSystem.tape_count(self) -> Size { @storage.library.tape_count() }

pub fn FileSystem.tape_size(self) -> Size { @storage.library.tape_size }

pub fn FileSystem.tapes(self) -> List<TapeUsage> { @storage.library.usage() }

// Returns the tapes where at least this share of what's written is stale. Those that would give
// back the most space come first. Copies that were spoiled as they were written don't count in
// judging a tape, though its usage includes them.
pub fn FileSystem.worth_repacking(self, min_stale: Percent = 50) -> List<TapeUsage> {
  repacking.worthwhile(@storage.library, min_stale)
}

// Moves a tape's current copies to other tapes, which may be spares, and then erases it. If one
// can't be read, even from its twin, or finds no room apart from its twin, the tape isn't erased.
// Unless it meets damage, it goes through if the copies would fit with each as large as the
// largest, and writes nothing if it's refused.
pub fn FileSystem.repack(edit self, tape: Size) fails Error {
  require tape < @tape_count()
  claim never uses disk.Disk.truncate

  // Whether or not it goes through, no byte of any file is lost or changed, and a copy that it
  // writes has its segment's bytes.
  claim rules.keeps_bytes(@tree, @storage, old @tree, old @storage)
  claim rules.adds_true_copies(@tree, @storage, old @tree, old @storage)

  repacking.repack(edit @tree, edit @storage, tape)
}

// Checks each current copy on a tape, and gives those segments any copies that they lack, from the
// disk or from their other copy. It leaves the spares blank, and mounts no tape more than twice.
pub fn FileSystem.scrub(edit self, tape: Size) -> Scrub {
  require tape < @tape_count()
  claim never uses disk.Disk.truncate
  claim never uses disk.Disk.write

  // No byte of any file is lost or changed, and a copy that it writes has its segment's bytes.
  claim rules.keeps_bytes(@tree, @storage, old @tree, old @storage)
  claim rules.adds_true_copies(@tree, @storage, old @tree, old @storage)

  // It changes no file's blocks or idle time, and leaves the spares as migration does.
  claim identical(@storage.disk, old @storage.disk) and rules.changes_only_copies(@tree, old @tree)
  claim @storage.library.keeps_spares_of(old @storage.library)

  scrubbing.scrub(edit @tree, edit @storage, tape)
}

// Returns the files with a segment that's off the disk and has fewer current copies than it should,
// in order of path. A copy counts until some call has found it damaged.
pub fn FileSystem.files_at_risk(self) -> List<Text> {
  claim never uses tapes.Library.mount

  scrubbing.paths_at_risk(@tree, @storage)
}

pub fn FileSystem.activity(self) -> Activity { @storage.library.activity }

// Simulates a fault. The byte at this position of a tape is garbled, as is any that's written there
// later.
pub fn FileSystem.damage_tape(edit self, tape: Size, position: Size) {
  require tape < @tape_count(), position < @tape_size()

  @storage.library.damage(tape, position)
}

fn FileSystem.kind_of(self, node: Node) -> Kind {
  match node {
    :file(id) => :file(@info_of(@tree.file(id)))
    :folder(_) => :folder
  }
}

fn FileSystem.info_of(self, file: File) -> FileInfo {
  FileInfo {
    size: file.size,
    last_used: file.last_used,
    disk_bytes: file.disk_blocks() * @storage.disk.block_size,
  }
}
