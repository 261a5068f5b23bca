// The terms in which the claims about a whole file system are stated. Nothing here is ever run.
import ./storage { Storage }
import ./tree { FileId, Tree }

// Whether a file has this segment, and these are the bytes that a read of it would find.
pub spec fn has_bytes(tree: Tree, storage: Storage, id: FileId, index: Int, bytes: [u8]) -> Bool {
  tree.segment(id, index) is some(segment) and segment.has_bytes(storage, bytes)
}

pub spec fn has_copy_on(tree: Tree, id: FileId, index: Int, tape: Int) -> Bool {
  tree.segment(id, index) is some(segment)
    and segment.on_tape is some(copy_id)
    and copy_id.tape == tape
}

// Whether every segment of every file still has the bytes that it had, wherever they are now.
pub spec fn keeps_bytes(
  tree: Tree,
  storage: Storage,
  old_tree: Tree,
  old_storage: Storage,
) -> Bool {
  every id: FileId {
    every index: Size {
      every bytes: List<u8> {
        if has_bytes(old_tree, old_storage, id, index, bytes) {
          has_bytes(tree, storage, id, index, bytes)
        }
      }
    }
  }
}
