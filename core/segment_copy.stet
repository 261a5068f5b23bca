// Ties a copy on tape to its segment, for the calls that work through copies in tape order.
import ./rules { has_copy_on }
import ./tapes { CopyId }
import ./tree { FileId, Tree }

// A current copy, and the segment that it's of.
pub data SegmentCopy { file: FileId, index: Size, id: CopyId }

spec fn lists(copies: [SegmentCopy], id: FileId, index: Int) -> Bool {
  any entry in copies { entry.file == id and entry.index == index }
}

// Whether every segment that has its copy on a tape is among these.
pub spec fn lists_all(copies: [SegmentCopy], tree: Tree, tape: Size) -> Bool {
  every id: FileId {
    every index: Size {
      if has_copy_on(tree, id, index, tape) { lists(copies, id, index) }
    }
  }
}

// The current copies on a tape, in their order there, which keeps companions together.
pub fn copies_on(tree: Tree, tape: Size) -> List<SegmentCopy> {
  claim lists_all(result, tree, tape)

  var found = List<SegmentCopy>()
  spec var visited = 0
  tree.each_file((id, _, file) => {
    invariant every other: FileId {
      every at: Size {
        if has_copy_on(tree, other, at, tape) and tree.position_of(other) < visited {
          lists(found, other, at)
        }
      }
    }

    prove tree.position_of(id) == visited

    for index, segment in file.segments {
      invariant every at in 0..index {
        if has_copy_on(tree, id, at, tape) { lists(found, id, at) }
      }

      if segment.on_tape.on(tape) is some(copy_id) {
        found.push(SegmentCopy { file: id, index, id: copy_id })
      }
    }

    spec visited += 1
  })

  prove every other: FileId {
    if tree.has(other) { tree.position_of(other) < visited }
  }

  found.sorted_by(entry => entry.id.index)
}
