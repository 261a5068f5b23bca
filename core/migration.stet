// Frees disk space by copying cold files to tape and releasing their blocks. This file has the
// rounds, each of which takes the next files in rank, copies them and releases them.
part migration_companions, migration_one_copy, migration_two_copies, migration_proofs

import ./file { File }
import ./homes { Homes }
import ./ledger { Ledger, Need }
import ./placement { Destination, sure_room }
import ./ranking { Candidate, coldness, ranks_before, take_enough }
import ./releasing { release_files }
import ./rules {
  is_eligible, is_untouched, is_warm, keeps_bytes, most_free, only_releases, outranks,
  spares_warm_files, surplus, total_surplus,
}
import ./storage { Storage }
import ./tree { FileId, FolderId, Tree }

pub data Policy {
  // How many bytes of the disk should be free.
  free_target: Size,
  // A file is cold once it hasn't been read or written for this long.
  min_idle: Duration,
}

pub data Migration {
  // The files that are now stubs, in rank order.
  migrated: List<Text> = [],
  // The files whose turn came, but that the tapes had no room for all of.
  unfinished: List<Text> = [],
  // The other cold files in those files' folders that were copied with them, and kept their blocks.
  companions: List<Text> = [],
  // How many bytes short of its target the disk still is.
  shortfall: Int = 0,
}

pub fn run(edit tree: Tree, edit storage: Storage, policy: Policy, now: Moment) -> Migration {
  claim keeps_bytes(tree, storage, old tree, old storage)
  claim storage.library.keeps_spares_of(old storage.library)
  claim spares_warm_files(tree, old tree, policy.min_idle, now)
  claim if result.unfinished.is_empty() { rules.follows_rank(tree, old tree, policy.min_idle, now) }
  claim result.shortfall == max(policy.free_target - storage.free_bytes(), 0)
  claim if result.shortfall > 0 and result.unfinished.is_empty() {
    rules.leaves_no_eligible_file(tree, old tree, policy.min_idle, now)
  }

  claim if old storage.free_bytes() >= policy.free_target {
    identical(tree, old tree) and identical(storage, old storage)
  } else {
    result.shortfall > 0 or rules.needed_last_file(tree, storage, old tree, policy.free_target, now)
  }

  var report = Migration {}
  if storage.free_bytes() >= policy.free_target { return report }
  var queue = Heap.of(candidates(tree, storage, policy, now), ranks_before)
  var companions = Set<FileId>(), taken = Set<FileId>()

  // These are kept from round to round, since full tapes can mean a round for each file, and a
  // large folder takes long to go through.
  var homes = Homes.new(storage.library.tape_count())

  // One round is enough, unless the tapes run out. Then a later file may be small enough to fit, or
  // have its copy already.
  loop {
    invariant keeps_bytes(tree, storage, old tree, old storage)
    invariant spares_warm_files(tree, old tree, policy.min_idle, now)
    invariant is_heap(queue.items(), ranks_before)
    invariant is_waiting(queue.items(), taken.keys(), old tree, old storage, policy, now)
    invariant only_releases(tree, old tree, taken.keys())
    invariant storage.disk.block_size == old storage.disk.block_size
    invariant if report.unfinished.is_empty() {
      every id in taken { surplus(tree, id) == 0 }
    }

    invariant storage.free_bytes() < policy.free_target
      or rules.needed_last_file(tree, storage, old tree, policy.free_target, now)

    spec waiting = queue.items()
    picked = take_enough(edit queue, policy.free_target - storage.free_bytes())
    chosen = picked.map(candidate => candidate.file)
    proof picks_in_order(
      waiting,
      picked,
      queue.items(),
      taken.keys(),
      old tree,
      old storage,
      policy,
      now,
    )
    if chosen.is_empty() { break }

    // This would be free if all but the last became stubs, and it's short of the target.
    spec last = chosen[chosen.size - 1]
    spec without_last =
      storage.disk.free_blocks + total_surplus(old tree, chosen) - surplus(old tree, last)
    prove without_last * storage.disk.block_size < policy.free_target by {
      gains_add_up(picked, old tree, storage.disk.block_size)
    }

    proof total_falls(tree, old tree, chosen)

    spec earlier = taken.keys()
    taken.extend(chosen)
    prove every id: FileId { taken.keys().has(id) == (earlier.has(id) or chosen.has(id)) }
    companions.extend(migrate_files(edit tree, edit storage, edit homes, chosen, policy, now))
    prove chosen.has(last) and total_surplus(tree, chosen) >= surplus(tree, last)
    prove storage.disk.free_blocks - (surplus(old tree, last) - surplus(tree, last)) <= without_last
    prove rules.is_last_needed(last, tree, storage, old tree, policy.free_target, now)
    report.add(tree, chosen)
  }

  report.companions = companions.difference(taken).map(id => tree.path_of(id))
  report.shortfall = max(policy.free_target - storage.free_bytes(), 0)
  report
}

// Lists each file whose turn has come as migrated or unfinished.
fn Migration.add(edit self, tree: Tree, chosen: [FileId]) {
  claim if @unfinished.is_empty() {
    (old @unfinished).is_empty() and every id in chosen { surplus(tree, id) == 0 }
  }

  for id in chosen {
    edit list = if tree.file(id).releasable_blocks() == 0 { @migrated } else { @unfinished }
    list.push(tree.path_of(id))
  }
}

// Turns the chosen files into stubs, as far as the tapes allow. Returns the files that were copied
// whole.
fn migrate_files(
  edit tree: Tree,
  edit storage: Storage,
  edit homes: Homes,
  chosen: [FileId],
  policy: Policy,
  now: Moment,
) -> List<FileId> {
  claim keeps_bytes(tree, storage, old tree, old storage)
  claim storage.library.keeps_spares_of(old storage.library)
  claim storage.disk.block_size == old storage.disk.block_size
    and most_free(tree, storage, chosen) <= most_free(old tree, old storage, chosen)
  claim only_releases(tree, old tree, chosen)
  claim every id: FileId {
    if is_warm(old tree, id, policy.min_idle, now) and not chosen.has(id) {
      is_untouched(tree, old tree, id)
    }
  }

  var copied = List<FileId>()

  // A copy that turns out to be damaged is made again, from the blocks that it didn't release.
  loop {
    invariant storage.disk.block_size == old storage.disk.block_size
      and most_free(tree, storage, chosen) <= most_free(old tree, old storage, chosen)
    invariant only_releases(tree, old tree, chosen)

    copied.append(copy_files(edit tree, edit storage, edit homes, chosen, policy, now))
    if release_files(edit tree, edit storage, chosen) { return copied }
  }
}

fn is_cold(file: File, policy: Policy, now: Moment) -> Bool {
  now - file.last_used >= policy.min_idle
}

// A file is eligible if it's cold, and holds blocks that its stub wouldn't.
fn candidates(tree: Tree, storage: Storage, policy: Policy, now: Moment) -> List<Candidate> {
  claim every candidate in result { describes(candidate, tree, storage, policy, now) }
  claim every id: FileId {
    if is_eligible(tree, id, policy.min_idle, now) { lists(result, id) }
  }

  var found = List<Candidate>()
  spec var visited = 0
  tree.each_file((id, serial, file) => {
    invariant every candidate in found { describes(candidate, tree, storage, policy, now) }
    invariant every other: FileId {
      if is_eligible(tree, other, policy.min_idle, now) and tree.position_of(other) < visited {
        lists(found, other)
      }
    }

    prove tree.has(id) and identical(file, tree.file(id)) and serial == tree.serial_of(id)
    prove tree.position_of(id) == visited

    spec visited += 1
    if not is_cold(file, policy, now) { return }
    gain = file.releasable_blocks() * storage.disk.block_size
    if gain == 0 { return }
    found.push(Candidate {
      file: id,
      coldness: coldness(file.size, now - file.last_used),
      serial,
      gain,
    })
  })

  found
}

// Copies each chosen file with the cold files of its folder, and returns all that were copied
// whole.
fn copy_files(
  edit tree: Tree,
  edit storage: Storage,
  edit homes: Homes,
  chosen: [FileId],
  policy: Policy,
  now: Moment,
) -> List<FileId> {
  claim keeps_bytes(tree, storage, old tree, old storage)
  claim storage.library.keeps_spares_of(old storage.library)
  claim identical(storage.disk, old storage.disk)
  claim only_releases(tree, old tree, [])
  claim every other: FileId {
    if is_warm(old tree, other, policy.min_idle, now) and not chosen.has(other) {
      is_untouched(tree, old tree, other)
    }
  }

  slack = sure_room(storage.library, storage.layout.largest_segment())
    - uncopied_bytes(tree, storage, chosen)
  groups = gather(tree, storage, edit homes, chosen, slack, policy, now)
  if storage.library.copy_count == 2 {
    copy_in_pairs(edit tree, edit storage, edit homes, groups)
  } else {
    copy_groups_once(edit tree, edit storage, edit homes, groups, slack >= 0)
  }

  groups.flat_map(group => group.files.filter(id => tree.file(id).uncopied_bytes(storage) == 0))
}
