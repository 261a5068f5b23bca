// The terms that the proofs about scrubbing use along the way.
part of scrubbing

// Whether a repair has the bytes of its segment.
spec fn Repair.is_true(self, tree: Tree, storage: Storage) -> Bool {
  has_only(tree, storage, @file, @index, @bytes)
}

// Whether the disk, the spares and all but the copies of each file are as they were.
spec fn leaves_the_rest(
  tree: Tree,
  storage: Storage,
  old_tree: Tree,
  old_storage: Storage,
) -> Bool {
  identical(storage.disk, old_storage.disk)
    and storage.library.keeps_spares_of(old_storage.library)
    and rules.changes_only_copies(tree, old_tree)
}

// Whether nothing has changed but that copies were given up, with no bytes lost.
spec fn only_looks(tree: Tree, storage: Storage, old_tree: Tree, old_storage: Storage) -> Bool {
  keeps_bytes(tree, storage, old_tree, old_storage)
    and rules.adds_no_copy(tree, old_tree)
    and leaves_the_rest(tree, storage, old_tree, old_storage)
}

// Whether each segment whose repairs have its bytes still has them, as does any copy it has gained.
spec fn only_writes(
  repairs: [Repair],
  tree: Tree,
  storage: Storage,
  old_tree: Tree,
  old_storage: Storage,
) -> Bool {
  every id: FileId {
    every index: Size {
      every bytes: List<u8> {
        if has_bytes(old_tree, old_storage, id, index, bytes)
            and agrees(repairs, id, index, bytes) {
          has_bytes(tree, storage, id, index, bytes) and every copy_id: CopyId {
            if has_copy(tree, id, index, copy_id) {
              has_copy(old_tree, id, index, copy_id) or storage.library.has_bytes(copy_id, bytes)
            }
          }
        }
      }
    }
  }
}

spec fn agrees(repairs: [Repair], id: FileId, index: Size, bytes: [u8]) -> Bool {
  every repair in repairs {
    if repair.file == id and repair.index == index { repair.bytes == bytes }
  }
}
