// Finds folders' homes, which are the tapes that their files have copies on. Migration and scrubs
// both try those first, to keep a folder together.
import ./file { File }
import ./tree { FileId, FolderId, Tree }

// The homes of the folders that one call has come to, each in the order that they were found.
pub type Homes {
  by_folder: Map<FolderId, Set<Size>>,
  // Searches are numbered from 1, and each tape has the last that found it. One flaw can have a
  // scrub search a whole folder, so this saves hashing a tape for each of its copies.
  search: Int = 0,
  found_in: List<Int>,
}

pub fn Homes.new(tape_count: Size) -> Homes {
  Homes { by_folder: Map(), found_in: List.filled(tape_count, 0) }
}

pub fn Homes.knows(self, folder: FolderId) -> Bool { @by_folder.has(folder) }

pub fn Homes.of(self, folder: FolderId) -> read Set<Size> { @by_folder[folder] }

// Whether a tape is a home of any of the folders.
pub fn Homes.is_any_home(self, tape: Size) -> Bool { @found_in[tape] > 0 }

// Adds the tapes of some of a folder's files, in the order of those files.
pub fn Homes.add_files(edit self, tree: Tree, folder: FolderId, files: [FileId]) {
  @search += 1
  edit tapes = @by_folder.get_or_insert(folder, Set())
  for id in files {
    add_tapes(edit tapes, edit @found_in, @search, tree.file(id))
  }
}

// Adds the tapes of all of a folder's files, in no particular order, which saves sorting them.
pub fn Homes.add_folder(edit self, tree: Tree, folder: FolderId) {
  @search += 1
  edit tapes = @by_folder.get_or_insert(folder, Set())
  tree.each_file_in(folder, file => add_tapes(edit tapes, edit @found_in, @search, file))
}

fn add_tapes(edit tapes: Set<Size>, edit found_in: [Int], search: Int, file: File) {
  for segment in file.segments {
    segment.on_tape.each_id(id => if found_in[id.tape] != search {
      found_in[id.tape] = search
      tapes.add(id.tape)
    })
  }
}
