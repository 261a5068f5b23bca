// Frees disk space by copying cold files to tape and releasing their blocks.
import ./file { File }
import ./ranking { Candidate, coldness, ranks_before, take_enough }
import ./storage { Storage }
import ./tapes { CopyId }
import ./tree { FileId, FolderId, Tree }

pub data Policy {
  // How many bytes of the disk should be free.
  free_target: Size,
  // A file is cold once it hasn't been read or written for this long.
  min_idle: Duration,
}

pub data Migration {
  // The files that are now stubs, in rank order.
  migrated: List<Text> = [],
  // The files whose turn came, but that the tapes had no room for all of.
  unfinished: List<Text> = [],
  // The other cold files in those files' folders that were copied with them, and kept their blocks.
  companions: List<Text> = [],
  // How many bytes short of its target the disk still is.
  shortfall: Int = 0,
}

pub fn run(edit tree: Tree, edit storage: Storage, policy: Policy, now: Moment) -> Migration {
  var report = Migration {}
  if storage.free_bytes() >= policy.free_target { return report }
  var queue = Heap.of(candidates(tree, storage, policy, now), ranks_before)
  var companions = Set<FileId>(), taken = Set<FileId>()

  // One round is enough, unless the tapes run out. Then a later file may be small enough to fit, or
  // have its copy already.
  loop {
    chosen = take_enough(edit queue, policy.free_target - storage.free_bytes()).map(c => c.file)
    if chosen.is_empty() { break }
    taken.extend(chosen)

    // A copy that turns out to be damaged is made again, from the blocks that it didn't release.
    loop {
      companions.extend(copy_files(edit tree, edit storage, chosen, policy, now))
      if release_files(edit tree, edit storage, chosen) { break }
    }

    for id in chosen {
      edit list = if tree.file(id).releasable_blocks() == 0 {
        report.migrated
      } else {
        report.unfinished
      }

      list.push(tree.path_of(id))
    }
  }

  report.companions = companions.difference(taken).map(id => tree.path_of(id))
  report.shortfall = max(policy.free_target - storage.free_bytes(), 0)
  report
}

fn is_cold(file: File, policy: Policy, now: Moment) -> Bool {
  now - file.last_used >= policy.min_idle
}

// A file is eligible if it's cold, and holds blocks that its stub wouldn't.
fn candidates(tree: Tree, storage: Storage, policy: Policy, now: Moment) -> List<Candidate> {
  var found = List<Candidate>()
  tree.each_file((id, serial, file) => {
    if not is_cold(file, policy, now) { return }
    gain = file.releasable_blocks() * storage.disk.block_size
    if gain == 0 { return }
    found.push(Candidate {
      file: id,
      coldness: coldness(file.size, now - file.last_used),
      serial,
      gain,
    })
  })

  found
}

// Copies each chosen file with the cold files of its folder, and returns all that were copied
// whole.
//
// Companions only get tape that the chosen files don't need. If there may not be enough even for
// those, they're copied singly, so that it goes to them in rank order.
fn copy_files(
  edit tree: Tree,
  edit storage: Storage,
  chosen: [FileId],
  policy: Policy,
  now: Moment,
) -> List<FileId> {
  var spare = storage.library.sure_room(storage.layout.largest_segment())
    - chosen.sum(id => tree.file(id).uncopied_bytes())
  budgeted = Set.of(chosen)
  var copied = List<FileId>(), folder_tapes = Map<FolderId, Set<Size>>()
  for id in chosen {
    if tree.file(id).uncopied_bytes() == 0 { continue }
    folder = tree.folder_of(id)
    var neighbors: List<FileId> = [id]
    if not folder_tapes.has(folder) {
      files = tree.files_in(folder)
      folder_tapes[folder] = tapes_of(tree, files)
      if spare >= 0 { neighbors = files }
    }

    var group = List<FileId>()
    for neighbor in neighbors {
      size = tree.file(neighbor).uncopied_bytes()
      if budgeted.has(neighbor) {
        group.push(neighbor)
      } else if is_cold(tree.file(neighbor), policy, now) and 0 < size <= spare {
        spare -= size
        group.push(neighbor)
      }
    }

    copy_group(edit tree, edit storage, group, folder_tapes[folder].keys())
    folder_tapes[folder].add_all(tapes_of(tree, group))
    copied.append(group.filter(member => tree.file(member).uncopied_bytes() == 0))
  }

  copied
}

fn tapes_of(tree: Tree, files: [FileId]) -> Set<Size> {
  var tapes = Set<Size>()
  for file in files {
    for id in tree.file(file).copies() { tapes.add(id.tape) }
  }

  tapes
}

// Writes files one after another, on one tape if any has room for them all.
fn copy_group(edit tree: Tree, edit storage: Storage, group: [FileId], preferred: [Size]) {
  var to = storage.library.destination(group.sum(id => tree.file(id).uncopied_bytes()), preferred)
  for id in group {
    path = tree.path_of(id)
    tree.file(id).copy_to_tape(edit storage, edit to, path)
  }
}

data Release { file: FileId, index: Size, id: CopyId }

// Releases each segment that has a copy, in one pass over the tapes. Returns whether all of those
// copies were sound.
fn release_files(edit tree: Tree, edit storage: Storage, chosen: [FileId]) -> Bool {
  var releases = List<Release>()
  for file in chosen {
    for index, segment in tree.file(file).segments {
      if index > 0 and segment.is_on_disk() and segment.on_tape is some(id) {
        releases.push(Release { file, index, id })
      }
    }
  }

  releases.sort_by(release => storage.library.reading_order(release.id))
  var all_sound = true
  for release in releases {
    if not tree.file(release.file).release(edit storage, release.index) { all_sound = false }
  }

  all_sound
}
