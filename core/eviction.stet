// Frees the disk blocks of the files that a caller has finished with, by the copies that they have.
import ./error { Error }
import ./releasing { release_files }
import ./storage { Storage }
import ./tree { Tree }

// Returns how many bytes of the disk it freed.
pub fn evict(edit tree: Tree, edit storage: Storage, paths: [Str]) -> Int fails Error {
  // A bad path is found before any file changes.
  files = Set.of(paths.map(path => tree.find_file(path))).keys()
  free_before = storage.free_bytes()

  // Unlike migration, this doesn't replace a copy that's damaged, so its segment stays on the disk.
  _ = release_files(edit tree, edit storage, files)
  storage.free_bytes() - free_before
}
