// The folders, and the names of the files in them. Nothing here can reach the disk or a tape.
import idmap { Id, IdMap }
import ./error { Error, Reason }
import ./file { File }
import ./segment { Segment }

pub type FileId = Id<NamedFile>
pub type FolderId = Id<Folder>
pub type Node = file(FileId) | folder(FolderId)

// Where a file or a folder is listed.
type Link { folder: FolderId, name: Text }

// The serial number counts the files in the order they were created.
pub type NamedFile { link: Link, serial: Int, file: File }

// Only the root has no link.
pub type Folder { link: Link?, entries: Map<Text, Node> = Map() }

pub type Tree {
  root: FolderId,
  folders: IdMap<Folder>,
  files: IdMap<NamedFile>,
  next_serial: Int = 0,
}
  claim every named in @files.values { named.serial < @next_serial }

pub fn Tree.new() -> Tree {
  var folders = IdMap<Folder>.new()
  root = folders.add(Folder { link: none })
  Tree { root, folders, files: IdMap.new() }
}

pub fn Tree.file(self, id: FileId) -> edit File { @files.at(id).file }

pub spec fn Tree.has(self, id: FileId) -> Bool { @files.has(id) }

pub spec fn Tree.segment(self, id: FileId, index: Int) -> Segment? {
  if @has(id) { @file(id).segments.get(index) } else { none }
}

// Of two files, the one that was created first has the lower number.
pub spec fn Tree.serial_of(self, id: FileId) -> Int {
  if @has(id) { @files.at(id).serial } else { 0 }
}

// How many files each_file visits before this one.
pub spec fn Tree.position_of(self, id: FileId) -> Int {
  if @has(id) { @files.position_of(id) } else { 0 }
}

pub fn Tree.entries(self, folder: FolderId) -> read Map<Text, Node> { @folders.at(folder).entries }

pub fn Tree.find(self, path: Str) -> Node { @follow(path, path) }

pub fn Tree.find_file(self, path: Str) -> FileId {
  :file(id) = @find(path) else fail Error { path, reason: :is_a_folder }
  id
}

pub fn Tree.find_folder(self, path: Str) -> FolderId {
  :folder(id) = @find(path) else fail Error { path, reason: :not_a_folder }
  id
}

// Visits every file with its id and its serial number, in no particular order.
pub fn Tree.each_file(self, visit: fn(FileId, Int, File)) {
  for position, named in @files.values { visit(@files.id_at(position), named.serial, named.file) }
}

pub fn Tree.path_of(self, id: FileId) -> Text {
  var names = List<Str>(), node = Node.file(id)
  while @link_of(node) is some(link) {
    names.push(link.name)
    node = :folder(link.folder)
  }

  names.reverse()
  names.join("/")
}

pub fn Tree.folder_of(self, id: FileId) -> FolderId { @files.at(id).link.folder }

// Visits the files that are directly in a folder, in no particular order.
pub fn Tree.each_file_in(self, folder: FolderId, visit: fn(File)) {
  for _, node in @entries(folder) {
    if node is :file(id) { visit(@file(id)) }
  }
}

// The files that are directly in a folder, in order of name.
pub fn Tree.files_in(self, folder: FolderId) -> List<FileId> {
  @entries(folder)
    .filter_map((_, node) => if node is :file(id) { id } else { none })
    .sorted_by(id => @files.at(id).link.name[..])
}

// Makes a folder and those above it, wherever they're missing.
pub fn Tree.make_folders(edit self, path: Str) {
  claim if fails { identical(self, old self) }

  check_names(path)
  var folder = @root
  for name in path.split('/') {
    // Once it has made a folder, there's no file below that to be in the way.
    invariant identical(self, old self) or (@folders.has(folder) and @entries(folder).is_empty())

    if name.is_empty() { continue }
    folder = match @entries(folder).get(name) {
      some(:folder(inner)) => inner
      some(:file(_)) => fail Error { path, reason: :not_a_folder }
      none => @add_folder(Link { folder, name })
    }
  }
}

pub fn Tree.add_file(edit self, path: Str, take file: File) {
  claim every id: FileId {
    every other: FileId {
      if @has(id) and not (old self).has(id) and (old self).has(other) {
        @serial_of(other) < @serial_of(id)
      }
    }
  }

  link = @vacant_link(path)
  id = @files.add(NamedFile { link, serial: @next_serial, file })
  @next_serial += 1
  @attach(link, :file(id))
}

// Removes a file and returns it, or removes an empty folder.
pub fn Tree.remove(edit self, path: Str) -> File? {
  node = @find(path)
  if node is :folder(id) and id != @root and not @entries(id).is_empty() {
    fail Error { path, reason: :not_empty }
  }

  @detach(node, path)
  match node {
    :file(id) => @files.remove(id)?.file
    :folder(id) => {
      _ = @folders.remove(id)
      none
    }
  }
}

pub fn Tree.rename(edit self, from: Str, to: Str) {
  node = @find(from)
  link = @vacant_link(to)
  if node is :folder(id) and id != @root and @is_within(link.folder, id) {
    fail Error { path: to, reason: :inside_itself }
  }

  @detach(node, from)
  @attach(link, node)
  match node {
    :file(id) => @files.at(id).link = link
    :folder(id) => @folders.at(id).link = link
  }
}

// These names are refused because a caller would expect them to move up and down the tree.
fn check_names(path: Str) {
  if path.split('/').any(name => name == "." or name == "..") {
    fail Error { path, reason: :invalid_path }
  }
}

// Finds what the start of a path leads to. A failure is about the whole path.
fn Tree.follow(self, start: Str, path: Str) -> Node {
  check_names(path)
  var node = Node.folder(@root)
  for name in start.split('/') {
    if name.is_empty() { continue }
    :folder(folder) = node else fail Error { path, reason: :not_a_folder }
    node = @entries(folder).get(name) else fail Error { path, reason: :missing }
  }

  node
}

// Returns where a new file or folder with this path would be listed.
fn Tree.vacant_link(self, path: Str) -> Link {
  end = path.bytes.find_last_where(byte => byte != '/') else fail Error { path, reason: :exists }
  name_at = (path[..end + 1].find_last('/') else -1) + 1
  name = path[name_at..end + 1]
  :folder(folder) = @follow(path[..name_at], path) else fail Error { path, reason: :not_a_folder }
  if @entries(folder).has(name) { fail Error { path, reason: :exists } }
  Link { folder, name }
}

fn Tree.link_of(self, node: Node) -> read Link? {
  match node {
    :file(id) => @files.at(id).link
    :folder(id) => try @folders.at(id).link
  }
}

fn Tree.is_within(self, inner: FolderId, outer: FolderId) -> Bool {
  var folder = inner
  while folder != outer { folder = @link_of(:folder(folder))?.folder else return false }
  true
}

fn Tree.add_folder(edit self, link: Link) -> FolderId {
  id = @folders.add(Folder { link })
  @attach(link, :folder(id))
  id
}

fn Tree.attach(edit self, link: Link, node: Node) {
  @folders.at(link.folder).entries[link.name] = node
}

fn Tree.detach(edit self, node: Node, path: Str) {
  link = @link_of(node) else fail Error { path, reason: :is_the_root }
  @folders.at(link.folder).entries.swap_remove(link.name)
}
