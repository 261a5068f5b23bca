// The terms in which the claims about a whole file system are stated. Nothing here is ever run.
import ./file { File }
import ./storage { Storage }
import ./tapes { CopyId }
import ./tree { FileId, Tree }

// Whether a file has this segment, and these are the bytes that a read of it would find.
pub spec fn has_bytes(tree: Tree, storage: Storage, id: FileId, index: Int, bytes: [u8]) -> Bool {
  tree.segment(id, index) is some(segment) and segment.has_bytes(storage, bytes)
}

pub spec fn has_copy_on(tree: Tree, id: FileId, index: Int, tape: Size) -> Bool {
  tree.segment(id, index) is some(segment) and segment.on_tape.on(tape) is not none
}

// Whether every segment of every file still has the bytes that it had, wherever they are now.
pub spec fn keeps_bytes(
  tree: Tree,
  storage: Storage,
  old_tree: Tree,
  old_storage: Storage,
) -> Bool {
  every id: FileId {
    every index: Size {
      every bytes: List<u8> {
        if has_bytes(old_tree, old_storage, id, index, bytes) {
          has_bytes(tree, storage, id, index, bytes)
        }
      }
    }
  }
}

pub spec fn has_copy(tree: Tree, id: FileId, index: Int, copy_id: CopyId) -> Bool {
  tree.segment(id, index) is some(segment) and segment.on_tape.has(copy_id)
}

// Whether a segment has no bytes but these.
pub spec fn has_only(tree: Tree, storage: Storage, id: FileId, index: Int, bytes: [u8]) -> Bool {
  every other: List<u8> {
    if has_bytes(tree, storage, id, index, other) { other == bytes }
  }
}

// Whether each copy that a segment has gained holds the bytes that the segment had.
pub spec fn adds_true_copies(
  tree: Tree,
  storage: Storage,
  old_tree: Tree,
  old_storage: Storage,
) -> Bool {
  every id: FileId {
    every index: Size {
      every copy_id: CopyId {
        every bytes: List<u8> {
          if has_copy(tree, id, index, copy_id)
              and has_bytes(old_tree, old_storage, id, index, bytes) {
            has_copy(old_tree, id, index, copy_id) or storage.library.has_bytes(copy_id, bytes)
          }
        }
      }
    }
  }
}

pub spec fn adds_no_copy(tree: Tree, old_tree: Tree) -> Bool {
  every id: FileId {
    every index: Size {
      every copy_id: CopyId {
        if has_copy(tree, id, index, copy_id) { has_copy(old_tree, id, index, copy_id) }
      }
    }
  }
}

// Whether any new copy is of one segment and holds what was written, and no bytes are lost unless
// that segment had others.
pub spec fn only_adds(
  file: FileId,
  at: Size,
  written: [u8],
  tree: Tree,
  storage: Storage,
  old_tree: Tree,
  old_storage: Storage,
) -> Bool {
  storage.library.keeps_copies_of(old_storage.library) and every id: FileId {
    every index: Size {
      is_target = id == file and index == at
      every bytes: List<u8> {
        if has_bytes(old_tree, old_storage, id, index, bytes)
            and (not is_target or bytes == written) {
          has_bytes(tree, storage, id, index, bytes)
        }
      }
        and every copy_id: CopyId {
          if has_copy(tree, id, index, copy_id) and not has_copy(old_tree, id, index, copy_id) {
            is_target and storage.library.has_bytes(copy_id, written)
          }
        }
    }
  }
}

// Whether every file has the size, the blocks and the time of last use that it had.
pub spec fn changes_only_copies(tree: Tree, old_tree: Tree) -> Bool {
  every id: FileId {
    tree.has(id) == old_tree.has(id)
      and if tree.has(id) { tree.file(id).differs_only_in_copies(old_tree.file(id)) }
  }
}

// Whether a file has a segment that's off the disk, and has fewer current copies than were asked
// for, not counting any that has been found damaged.
pub spec fn is_at_risk(tree: Tree, storage: Storage, id: FileId) -> Bool {
  tree.has(id) and any segment in tree.file(id).segments {
    counted = counts(segment.on_tape.first, storage) + counts(segment.on_tape.second, storage)
    not segment.is_on_disk() and counted < storage.library.copy_count
  }
}

spec fn counts(copy_id: CopyId?, storage: Storage) -> Int {
  if copy_id is some(id) and not storage.library.has_found_damaged(id) { 1 } else { 0 }
}

spec fn idle_time(file: File, now: Moment) -> Int { now.micros() - file.last_used.micros() }

// Whether a file has been idle for less than min_idle.
pub spec fn is_warm(tree: Tree, id: FileId, min_idle: Duration, now: Moment) -> Bool {
  tree.has(id) and idle_time(tree.file(id), now) < min_idle.micros()
}

// Whether a file has the same blocks, the same copies and the same time of last use as it had.
pub spec fn is_untouched(tree: Tree, old_tree: Tree, id: FileId) -> Bool {
  tree.has(id) == old_tree.has(id)
    and if tree.has(id) { identical(tree.file(id), old_tree.file(id)) }
}

pub spec fn spares_warm_files(tree: Tree, old_tree: Tree, min_idle: Duration, now: Moment) -> Bool {
  every id: FileId {
    if is_warm(old_tree, id, min_idle, now) { is_untouched(tree, old_tree, id) }
  }
}

// Whether every file that none of these paths leads to is untouched.
pub spec fn spares_unnamed_files(tree: Tree, old_tree: Tree, paths: [Str]) -> Bool {
  every id: FileId {
    is_untouched(tree, old_tree, id)
      or any path in paths { old_tree.find_file(path) returns named and named == id }
  }
}

// Whether every file has the size and the time of last use that it had.
pub spec fn keeps_sizes_and_times(tree: Tree, old_tree: Tree) -> Bool {
  every id: FileId {
    tree.has(id) == old_tree.has(id)
      and if tree.has(id) {
        tree.file(id).size == old_tree.file(id).size
          and tree.file(id).last_used == old_tree.file(id).last_used
      }
  }
}

// The blocks that a file holds, and that its stub wouldn't.
pub spec fn surplus(tree: Tree, id: FileId) -> Int {
  claim result >= 0

  if tree.has(id) { tree.file(id).blocks_past_header() } else { 0 }
}

// Whether no file has gained a block, and only these have lost any.
pub spec fn only_releases(tree: Tree, old_tree: Tree, files: [FileId]) -> Bool {
  every id: FileId {
    if files.has(id) {
      surplus(tree, id) <= surplus(old_tree, id)
    } else {
      surplus(tree, id) == surplus(old_tree, id)
    }
  }
}

// How many blocks would be free if these files were stubs.
pub spec fn most_free(tree: Tree, storage: Storage, files: [FileId]) -> Int {
  storage.disk.free_blocks + total_surplus(tree, files)
}

pub spec fn total_surplus(tree: Tree, files: [FileId]) -> Int { files.sum(id => surplus(tree, id)) }

pub spec fn is_eligible(tree: Tree, id: FileId, min_idle: Duration, now: Moment) -> Bool {
  surplus(tree, id) > 0 and not is_warm(tree, id, min_idle, now)
}

pub spec fn score(tree: Tree, id: FileId, now: Moment) -> Int {
  opaque

  if tree.has(id) { tree.file(id).size * idle_time(tree.file(id), now) } else { 0 }
}

// The higher score goes first, and the file that was created first wins a tie.
pub spec fn outranks(tree: Tree, a: FileId, b: FileId, now: Moment) -> Bool {
  if score(tree, a, now) == score(tree, b, now) {
    tree.serial_of(a) < tree.serial_of(b)
  } else {
    score(tree, a, now) > score(tree, b, now)
  }
}

// Whether no file has given up a block while an eligible file that outranks it has kept one.
pub spec fn follows_rank(tree: Tree, old_tree: Tree, min_idle: Duration, now: Moment) -> Bool {
  every id: FileId {
    every ahead: FileId {
      if surplus(tree, id) < surplus(old_tree, id)
          and is_eligible(old_tree, ahead, min_idle, now)
          and outranks(old_tree, ahead, id, now) {
        surplus(tree, ahead) == 0
      }
    }
  }
}

// Whether every file that was eligible is now a stub.
pub spec fn leaves_no_eligible_file(
  tree: Tree,
  old_tree: Tree,
  min_idle: Duration,
  now: Moment,
) -> Bool {
  every id: FileId {
    if is_eligible(old_tree, id, min_idle, now) { surplus(tree, id) == 0 }
  }
}

// Whether the lowest in rank of the files that gave up blocks was needed, since with those blocks
// back the disk would be short of its target.
pub spec fn needed_last_file(
  tree: Tree,
  storage: Storage,
  old_tree: Tree,
  free_target: Int,
  now: Moment,
) -> Bool {
  any last: FileId {
    is_last_needed(last, tree, storage, old_tree, free_target, now)
  }
}

pub spec fn is_last_needed(
  last: FileId,
  tree: Tree,
  storage: Storage,
  old_tree: Tree,
  free_target: Int,
  now: Moment,
) -> Bool {
  freed = surplus(old_tree, last) - surplus(tree, last)
  (storage.disk.free_blocks - freed) * storage.disk.block_size < free_target and every id: FileId {
    if surplus(tree, id) < surplus(old_tree, id) { not outranks(old_tree, last, id, now) }
  }
}
