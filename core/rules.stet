// The terms in which the claims about a whole file system are stated. Nothing here is ever run.
import ./file { File }
import ./storage { Storage }
import ./tree { FileId, Tree }

// Whether a file has this segment, and these are the bytes that a read of it would find.
pub spec fn has_bytes(tree: Tree, storage: Storage, id: FileId, index: Int, bytes: [u8]) -> Bool {
  tree.segment(id, index) is some(segment) and segment.has_bytes(storage, bytes)
}

pub spec fn has_copy_on(tree: Tree, id: FileId, index: Int, tape: Int) -> Bool {
  tree.segment(id, index) is some(segment)
    and segment.on_tape is some(copy_id)
    and copy_id.tape == tape
}

// Whether every segment of every file still has the bytes that it had, wherever they are now.
pub spec fn keeps_bytes(
  tree: Tree,
  storage: Storage,
  old_tree: Tree,
  old_storage: Storage,
) -> Bool {
  every id: FileId {
    every index: Size {
      every bytes: List<u8> {
        if has_bytes(old_tree, old_storage, id, index, bytes) {
          has_bytes(tree, storage, id, index, bytes)
        }
      }
    }
  }
}

spec fn idle_time(file: File, now: Moment) -> Int { now.micros() - file.last_used.micros() }

// Whether a file was used less than min_idle ago, or later than now.
pub spec fn is_warm(tree: Tree, id: FileId, min_idle: Duration, now: Moment) -> Bool {
  tree.has(id) and idle_time(tree.file(id), now) < min_idle.micros()
}

// Whether a file has the same blocks, the same copies and the same time of last use as it had.
pub spec fn is_untouched(tree: Tree, old_tree: Tree, id: FileId) -> Bool {
  tree.has(id) == old_tree.has(id)
    and if tree.has(id) { identical(tree.file(id), old_tree.file(id)) }
}

pub spec fn spares_warm_files(tree: Tree, old_tree: Tree, min_idle: Duration, now: Moment) -> Bool {
  every id: FileId {
    if is_warm(old_tree, id, min_idle, now) { is_untouched(tree, old_tree, id) }
  }
}
