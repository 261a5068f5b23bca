// Frees the blocks of segments whose copies match the disk, for migration and for eviction.
import ./rules { is_untouched, keeps_bytes, most_free, only_releases, surplus }
import ./segment_copy { SegmentCopy }
import ./storage { Storage }
import ./tree { FileId, Tree }

// Releases each segment that has all its copies, in one pass over the tapes. Returns whether all of
// those copies were sound.
pub fn release_files(edit tree: Tree, edit storage: Storage, chosen: [FileId]) -> Bool {
  claim keeps_bytes(tree, storage, old tree, old storage)
  claim storage.library.keeps_spares_of(old storage.library)
  claim storage.disk.block_size == old storage.disk.block_size
    and most_free(tree, storage, chosen) <= most_free(old tree, old storage, chosen)
  claim only_releases(tree, old tree, chosen)
  claim every other: FileId { chosen.has(other) or is_untouched(tree, old tree, other) }

  var copies = copies_to_compare(tree, storage, chosen)
  copies.sort_by(entry => storage.library.reading_order(entry.id))
  var all_sound = true, passed = Set<SegmentCopy>()
  for entry in copies {
    invariant storage.disk.block_size == old storage.disk.block_size
      and most_free(tree, storage, chosen) <= most_free(old tree, old storage, chosen)
    invariant only_releases(tree, old tree, chosen)

    if not compare_and_release(edit tree, edit storage, edit passed, entry) { all_sound = false }
  }

  all_sound
}

// The copies of the segments that are on the disk and have all their copies, apart from headers.
fn copies_to_compare(tree: Tree, storage: Storage, files: [FileId]) -> List<SegmentCopy> {
  claim every entry in result { files.has(entry.file) }

  var copies = List<SegmentCopy>()
  for file in files {
    for index, segment in tree.file(file).segments {
      if index == 0 or not segment.is_on_disk() or segment.lacks_copies(storage) { continue }
      segment.on_tape.each_id(id => copies.push(SegmentCopy { file, index, id }))
    }
  }

  copies
}

// Compares a copy with the disk, and returns whether it was sound. The last of a segment's copies
// to pass frees its blocks, and one that passes before its twin waits in `passed`.
fn compare_and_release(
  edit tree: Tree,
  edit storage: Storage,
  edit passed: Set<SegmentCopy>,
  entry: SegmentCopy,
) -> Bool {
  proved require every waiting in passed { has_passed(tree, storage, waiting) }
  claim every waiting in passed { has_passed(tree, storage, waiting) }
  claim keeps_bytes(tree, storage, old tree, old storage)
  claim storage.library.keeps_spares_of(old storage.library)
  claim storage.disk.block_size == old storage.disk.block_size
  claim every other: FileId { other == entry.file or is_untouched(tree, old tree, other) }
  claim only_releases(tree, old tree, [entry.file])
  claim storage.disk.free_blocks + surplus(tree, entry.file)
    == old storage.disk.free_blocks + surplus(old tree, entry.file)

  edit file = tree.file(entry.file)
  if not file.compare(edit storage, entry.index, entry.id) { return false }
  if file.segments[entry.index].lacks_copies(storage) { return true }
  twin = file.segments[entry.index].on_tape.apart_from(entry.id.tape)
  if twin is some(id) and not passed.has(SegmentCopy { ..entry, id }) {
    passed.add(entry)
  } else {
    file.release(edit storage, entry.index)
  }

  true
}

// Whether a copy matches the disk, unless its segment has left it.
spec fn has_passed(tree: Tree, storage: Storage, entry: SegmentCopy) -> Bool {
  tree.segment(entry.file, entry.index) is some(segment)
    and if segment.is_on_disk() { segment.matches(storage, entry.id) }
}
