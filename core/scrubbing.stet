// Finds the damage on a tape before a reader does, and makes up the copies that are missing.
part scrubbing_proofs

import ./homes { Homes }
import ./placement { can_store_on }
import ./rules { has_bytes, has_copy, has_only, keeps_bytes }
import ./segment_copy { SegmentCopy, copies_on }
import ./storage { Storage }
import ./tapes { CopyId }
import ./tree { FileId, Tree }

// Each list is in order of path, and a file is only in the first that applies to it.
pub data Scrub {
  // The files with a segment whose bytes are sound nowhere.
  lost: List<Text> = [],
  // The files with a segment whose new copy found no room.
  unmended: List<Text> = [],
  // The files that got new copies.
  mended: List<Text> = [],
}

// A segment that lacks a copy, and its bytes.
data Repair { file: FileId, index: Size, bytes: List<u8> }

// What's known once the tapes have been read.
data Findings {
  repairs: List<Repair> = [],
  lost: Set<FileId> = Set(),
  // The other tapes that were read, for the twins of damaged copies.
  twin_tapes: Set<Size> = Set(),
}

pub fn scrub(edit tree: Tree, edit storage: Storage, tape: Size) -> Scrub {
  claim keeps_bytes(tree, storage, old tree, old storage)
  claim rules.adds_true_copies(tree, storage, old tree, old storage)
  claim leaves_the_rest(tree, storage, old tree, old storage)

  findings = inspect(edit tree, edit storage, tape)
  mend(edit tree, edit storage, findings, tape)

  var unmended = Set<FileId>(), repaired = Set<FileId>()
  for repair in findings.repairs {
    if findings.lost.has(repair.file) { continue }
    repaired.add(repair.file)
    if tree.file(repair.file).segments[repair.index].lacks_copies(storage) {
      unmended.add(repair.file)
    }
  }

  Scrub {
    lost: sorted_paths(tree, findings.lost.keys()),
    unmended: sorted_paths(tree, unmended.keys()),
    mended: sorted_paths(tree, repaired.difference(unmended).keys()),
  }
}

// The paths of the files with a segment that's at risk, in order.
pub fn paths_at_risk(tree: Tree, storage: Storage) -> List<Text> {
  sorted_paths(tree, ids_at_risk(tree, storage))
}

fn ids_at_risk(tree: Tree, storage: Storage) -> List<FileId> {
  claim every id: FileId { result.has(id) == rules.is_at_risk(tree, storage, id) }

  var files = List<FileId>()
  spec var visited = 0
  tree.each_file((id, _, file) => {
    invariant every other: FileId {
      files.has(other)
        == (rules.is_at_risk(tree, storage, other) and tree.position_of(other) < visited)
    }

    prove tree.has(id) and identical(file, tree.file(id)) and tree.position_of(id) == visited

    spec visited += 1
    if file.segments.any(segment => segment.is_at_risk(storage)) { files.push(id) }
  })

  files
}

fn sorted_paths(tree: Tree, files: [FileId]) -> List<Text> {
  files.map(id => tree.path_of(id)).sorted()
}

// Checks a tape's current copies in one pass. Then it reads the twins of those that are damaged and
// not on the disk, in one pass over their tapes.
fn inspect(edit tree: Tree, edit storage: Storage, tape: Size) -> Findings {
  claim only_looks(tree, storage, old tree, old storage)
  claim every repair in result.repairs { repair.is_true(old tree, old storage) }

  var findings = Findings {}, twins = List<SegmentCopy>()
  for entry in copies_on(tree, tape) {
    invariant only_looks(tree, storage, old tree, old storage)
    invariant every repair in findings.repairs { repair.is_true(old tree, old storage) }

    if findings.check(edit tree, edit storage, entry) is some(twin) {
      twins.push(SegmentCopy { ..entry, id: twin })
    }
  }

  twins.sort_by(twin => storage.library.reading_order(twin.id))
  for twin in twins {
    invariant only_looks(tree, storage, old tree, old storage)
    invariant every repair in findings.repairs { repair.is_true(old tree, old storage) }

    findings.twin_tapes.add(twin.id.tape)
    _ = findings.check(edit tree, edit storage, twin)
  }

  findings
}

// Loads a copy, and notes what its segment needs. If that's still unknown, returns the twin to try.
fn Findings.check(
  edit self,
  edit tree: Tree,
  edit storage: Storage,
  entry: SegmentCopy,
) -> CopyId? {
  claim only_looks(tree, storage, old tree, old storage)
  claim every repair in @repairs {
    (old @repairs).has(repair) or repair.is_true(old tree, old storage)
  }

  SegmentCopy { file, index, id } = entry
  is_sound = tree.file(file).load(edit storage, index, id) catch _ {
    @lost.add(file)
    return none
  }

  segment = tree.file(file).segments[index]
  if not is_sound and not segment.is_on_disk() { return segment.on_tape.apart_from(id.tape) }
  if segment.lacks_copies(storage) {
    @repairs.push(Repair { file, index, bytes: segment.contents_or_copy(storage, id) })
  }

  none
}

// A visit to a tape, to write every copy that it can take, or just those of its own folders.
data Visit { tape: Size, is_for_all: Bool }

fn mend(edit tree: Tree, edit storage: Storage, findings: Findings, scrubbed: Size) {
  claim only_writes(findings.repairs, tree, storage, old tree, old storage)
  claim leaves_the_rest(tree, storage, old tree, old storage)

  var homes = Homes.new(storage.library.tape_count())
  for repair in findings.repairs {
    folder = tree.folder_of(repair.file)
    if not homes.knows(folder) { homes.add_folder(tree, folder) }
  }

  var waiting = List.filled_by(findings.repairs.size, at => at)
  for visit in route(storage, scrubbed, findings.twin_tapes, homes) {
    var left = List<Int>()
    for at in waiting {
      invariant only_writes(findings.repairs, tree, storage, old tree, old storage)
      invariant leaves_the_rest(tree, storage, old tree, old storage)

      repair = findings.repairs[at]
      if visit.is_for_all or homes.of(tree.folder_of(repair.file)).has(visit.tape) {
        repair.write(edit tree, edit storage, visit.tape)
      }

      if tree.file(repair.file).segments[repair.index].lacks_copies(storage) { left.push(at) }
    }

    waiting = left
  }
}

// The order in which tapes are offered the new copies: the scrubbed one, those of their own
// folders, and then the rest, with the blank ones last.
//
// Each tape has just one visit for all, so damage that's met in writing never sends a scrub back to
// it. Only one that hasn't been read has a mount to spare for an earlier visit.
fn route(storage: Storage, scrubbed: Size, twin_tapes: Set<Size>, homes: Homes) -> List<Visit> {
  others = storage.library.usage()
    .filter(usage => usage.tape != scrubbed)
    .sorted_by(usage => (not homes.is_any_home(usage.tape), usage.used_bytes == 0))
    .map(usage => usage.tape)
  unread_homes = others.filter(tape => homes.is_any_home(tape) and not twin_tapes.has(tape))

  var visits: List<Visit> = [Visit { tape: scrubbed, is_for_all: true }]
  for tape in unread_homes { visits.push(Visit { tape, is_for_all: false }) }
  for tape in others { visits.push(Visit { tape, is_for_all: true }) }
  visits
}

// Adds a copy on a tape, unless that holds one already, is a spare or has no room.
fn Repair.write(self, edit tree: Tree, edit storage: Storage, tape: Size) {
  claim rules.only_adds(@file, @index, @bytes, tree, storage, old tree, old storage)
  claim leaves_the_rest(tree, storage, old tree, old storage)

  if tree.file(@file).segments[@index].on_tape.on(tape) is not none { return }
  if not can_store_on(storage.library, tape, @bytes.size) { return }
  path = tree.path_of(@file)
  _ = tree.file(@file).add_copy(edit storage, tape, path, @index, @bytes)
}
