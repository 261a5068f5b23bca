// Finds folders' homes, which are the tapes that their files have copies on. Migration and scrubs
// both try those first, to keep a folder together.
import ./file { File }
import ./tree { FileId, FolderId, Tree }

// The homes of the folders that one call has come to, each in the order that they were found.
pub type Homes {
  by_folder: Map<FolderId, Set<Size>>,
  // The folder that each tape was last added to. One flaw can have a scrub go through a whole
  // folder, so this saves hashing a tape for each of its copies.
  last_folders: List<FolderId?>,
}

pub fn Homes.new(tape_count: Size) -> Homes {
  Homes { by_folder: Map(), last_folders: List.filled(tape_count, none) }
}

pub fn Homes.knows(self, folder: FolderId) -> Bool { @by_folder.has(folder) }

pub fn Homes.of(self, folder: FolderId) -> read Set<Size> { @by_folder[folder] }

// Whether a tape is a home of any of the folders.
pub fn Homes.is_any_home(self, tape: Size) -> Bool { @last_folders[tape] is not none }

// Adds the tapes of some of a folder's files, in the order of those files.
pub fn Homes.add_files(edit self, tree: Tree, folder: FolderId, files: [FileId]) {
  edit tapes = @by_folder.get_or_insert(folder, Set())
  for id in files {
    add_tapes(edit tapes, edit @last_folders, folder, tree.file(id))
  }
}

// Adds the tapes of all of a folder's files, in no particular order, which saves sorting them.
pub fn Homes.add_folder(edit self, tree: Tree, folder: FolderId) {
  edit tapes = @by_folder.get_or_insert(folder, Set())
  tree.each_file_in(folder, file => add_tapes(edit tapes, edit @last_folders, folder, file))
}

fn add_tapes(edit tapes: Set<Size>, edit last_folders: [FolderId?], folder: FolderId, file: File) {
  for segment in file.segments {
    segment.on_tape.each_id(id => if last_folders[id.tape] != folder {
      last_folders[id.tape] = folder
      tapes.add(id.tape)
    })
  }
}
