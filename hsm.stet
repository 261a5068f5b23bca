// A file system that moves cold files to simulated tape, and leaves stubs under the same names.
//
// A path is names with / between them. It always starts at the root, so a leading / is optional.

pub module

import ./core/error
import ./core/file { File }
import ./core/tree { Node, Tree }

pub type Error = error.Error
pub type Reason = error.Reason

pub data FileInfo { size: Size, last_used: Moment }
pub type Kind = file(FileInfo) | folder
pub data Entry { name: Text, kind: Kind }

pub type FileSystem { tree: Tree }

pub fn FileSystem.new() -> FileSystem { FileSystem { tree: Tree.new() } }

// Makes a folder and those above it, wherever they're missing.
pub fn FileSystem.make_folders(edit self, path: Str) fails Error { @tree.make_folders(path) }

// Makes an empty file in a folder that exists.
pub fn FileSystem.create(edit self, path: Str, now: Moment) fails Error {
  @tree.add_file(path, File.new(now))
}

// Moves a file or a folder to a path that isn't taken.
pub fn FileSystem.rename(edit self, from: Str, to: Str) fails Error { @tree.rename(from, to) }

// Removes a file or an empty folder.
pub fn FileSystem.remove(edit self, path: Str) fails Error { _ = @tree.remove(path) }

// Returns what's in a folder, in order of name.
pub fn FileSystem.list(self, path: Str) -> List<Entry> fails Error {
  @tree.entries(@tree.find_folder(path))
    .map((name, node) => Entry { name, kind: @kind_of(node) })
    .sorted_by(entry => entry.name[..])
}

pub fn FileSystem.info(self, path: Str) -> FileInfo fails Error {
  @info_of(@tree.file(@tree.find_file(path)))
}

fn FileSystem.kind_of(self, node: Node) -> Kind {
  match node {
    :file(id) => :file(@info_of(@tree.file(id)))
    :folder(_) => :folder
  }
}

fn FileSystem.info_of(self, file: File) -> FileInfo {
  FileInfo { size: file.size, last_used: file.last_used }
}
