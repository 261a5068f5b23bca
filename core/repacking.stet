// Finds the tapes that are mostly stale, and gets their space back.
import ./error { Error }
import ./storage { Storage }
import ./tapes { CopyId, TapeUsage }
import ./tree { FileId, Tree }

pub type Percent = Int where 0 <= it <= 100

pub fn worthwhile(tapes: [TapeUsage], min_stale: Percent) -> List<TapeUsage> {
  tapes
    .filter(tape => tape.stale_bytes > 0 and tape.stale_bytes * 100 >= tape.used_bytes * min_stale)
    .sorted_by(tape => -tape.stale_bytes)
}

data Survivor { file: FileId, index: Size, id: CopyId }

pub fn repack(edit tree: Tree, edit storage: Storage, tape: Size) fails Error {
  survivors = survivors_on(tree, tape)
  if survivors.first() is some(first) {
    var to = storage.library.destination_from(tape)
      else fail Error { path: tree.path_of(first.file), reason: :tapes_full }

    // Reading them all first saves a library with one drive from changing tapes for each segment.
    contents = survivors.map(
      survivor => tree.file(survivor.file).fetch(edit storage, survivor.index) catch reason {
        fail Error { path: tree.path_of(survivor.file), reason }
      }
    )

    for at, survivor in survivors {
      path = tree.path_of(survivor.file)
      if not tree.file(survivor.file)
          .move_copy(edit storage, edit to, path, survivor.index, contents[at]) {
        fail Error { path, reason: :tapes_full }
      }
    }
  }

  storage.library.erase(tape)
}

// The current copies on a tape, in their order there, which keeps companions together.
fn survivors_on(tree: Tree, tape: Size) -> List<Survivor> {
  var found = List<Survivor>()
  tree.each_file((id, _, file) => {
    for index, segment in file.segments {
      if segment.on_tape is some(copy_id) and copy_id.tape == tape {
        found.push(Survivor { file: id, index, id: copy_id })
      }
    }
  })

  found.sorted_by(survivor => survivor.id.index)
}
