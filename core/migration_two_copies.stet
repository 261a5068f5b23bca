// How migration writes when each segment gets two copies.
part of migration

// A copy of a file's segment that has room set aside on a tape.
data Write { tape: Size, file: FileId, index: Size }

// Whether the folders that can rejoin their tapes get room ahead of those that outrank them.
type Precedence = rejoining_first | by_rank

// It's complete if every segment will have both its copies.
data Plan { writes: List<Write> = [], is_complete: Bool = true }

// Gives the groups' segments the copies that they lack, one tape after another, beginning with
// those that are mounted.
fn copy_in_pairs(edit tree: Tree, edit storage: Storage, edit homes: Homes, groups: [Group]) {
  claim every other: FileId {
    is_grouped(groups, other) or is_untouched(tree, old tree, other)
  }

  // Damage may take some of the room that was set aside, and then what's missing needs a new plan.
  loop {
    // Rejoining only comes before rank when that leaves no segment short.
    var plan = plan_pairs(tree, storage, homes, groups, :rejoining_first)
    if not plan.is_complete { plan = plan_pairs(tree, storage, homes, groups, :by_rank) }

    plan.writes.sort_by(write => (not storage.library.is_mounted(write.tape), write.tape))
    var all_fitted = true
    for write in plan.writes {
      if not add_copy(edit tree, edit storage, write.file, write.index, write.tape) {
        all_fitted = false
      }
    }

    for group in groups { homes.add_files(tree, group.folder, group.files) }

    if all_fitted { return }
  }
}

fn plan_pairs(
  tree: Tree,
  storage: Storage,
  homes: Homes,
  groups: [Group],
  precedence: Precedence,
) -> Plan {
  claim every write in result.writes { is_grouped(groups, write.file) }

  var ledger = Ledger.new(storage.library)
  var needs = groups.map(group => needs_of(tree, storage, group.files))
  if precedence == :rejoining_first {
    for at, group in groups { ledger.rejoin(edit needs[at], homes.of(group.folder)) }
  }

  var plan = Plan {}, planned_homes = Map<FolderId, Set<Size>>()
  for at, group in groups {
    edit tapes = planned_homes.get_or_insert_by(group.folder, () => homes.of(group.folder))
    ledger.rejoin(edit needs[at], tapes)
    ledger.spread(edit needs[at])
    for need in needs[at] {
      if not need.is_met() { plan.is_complete = false }
      for tape in need.planned {
        tapes.add(tape)
        plan.writes.push(Write { tape, file: group.files[need.member], index: need.index })
      }
    }
  }

  plan
}

fn needs_of(tree: Tree, storage: Storage, files: [FileId]) -> List<Need> {
  var needs = List<Need>()
  for member, id in files {
    for index, segment in tree.file(id).segments {
      if segment.awaits_copying(storage) {
        needs.push(Need { member, index, size: segment.size, held: segment.on_tape.first?.tape })
      }
    }
  }

  needs
}

// Copies a segment from the disk to a tape, and returns whether it fitted.
fn add_copy(edit tree: Tree, edit storage: Storage, id: FileId, index: Size, tape: Size) -> Bool {
  claim keeps_bytes(tree, storage, old tree, old storage)
  claim storage.library.keeps_spares_of(old storage.library)
  claim identical(storage.disk, old storage.disk)
  claim only_releases(tree, old tree, [])
  claim every other: FileId { other == id or is_untouched(tree, old tree, other) }

  path = tree.path_of(id)
  bytes = tree.file(id).segments[index].contents(storage)
  tree.file(id).add_copy(edit storage, tape, path, index, bytes)
}
