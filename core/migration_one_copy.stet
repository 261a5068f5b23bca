// How migration writes when each segment gets one copy.
part of migration

// A group's position in its list, and the tape of its folder where room has been set aside for it.
data Turn { group: Size, home: Size? = none }

// Gives the groups' segments their one copy. `has_slack` says that the tapes surely have room for
// them all.
fn copy_groups_once(
  edit tree: Tree,
  edit storage: Storage,
  edit homes: Homes,
  groups: [Group],
  has_slack: Bool,
) {
  claim every other: FileId {
    is_grouped(groups, other) or is_untouched(tree, old tree, other)
  }

  for turn in schedule(tree, storage, homes, groups, has_slack) {
    group = groups[turn.group]
    var preferred = homes.of(group.folder).keys()
    if turn.home is some(tape) { preferred.insert(0, tape) }
    copy_group_once(edit tree, edit storage, group.files, preferred)
    homes.add_files(tree, group.folder, group.files)
  }
}

// Chooses the order in which groups get their one copy. Those that rejoin a tape of their folder go
// first, one tape after another, beginning with those that are mounted.
//
// If they may not all find room, they stay in rank order. They surely do if each rejoins a tape.
fn schedule(
  tree: Tree,
  storage: Storage,
  homes: Homes,
  groups: [Group],
  has_slack: Bool,
) -> List<Turn> {
  var turns = List<Turn>(), set_aside = Map<Size, Int>()
  for at, group in groups {
    size = uncopied_bytes(tree, storage, group.files)
    home = homes.of(group.folder)
      .keys()
      .first_where(tape => storage.library.room_on(tape) - (set_aside.get(tape) else 0) >= size)
    if home is some(tape) {
      set_aside.get_or_insert(tape, 0) += size
    } else if not has_slack {
      return List.filled_by(groups.size, n => Turn { group: n })
    }

    turns.push(Turn { group: at, home })
  }

  turns.sort_by(turn => match turn.home {
    some(tape) => (false, not storage.library.is_mounted(tape), tape)
    none => (true, true, 0)
  })

  turns
}

// Writes files one after another, on one tape if any has room for them all.
fn copy_group_once(edit tree: Tree, edit storage: Storage, group: [FileId], preferred: [Size]) {
  claim keeps_bytes(tree, storage, old tree, old storage)
  claim storage.library.keeps_spares_of(old storage.library)
  claim identical(storage.disk, old storage.disk)
  claim only_releases(tree, old tree, [])
  claim every other: FileId { group.has(other) or is_untouched(tree, old tree, other) }

  var to =
    Destination.for_migration(storage.library, uncopied_bytes(tree, storage, group), preferred)
  for id in group {
    invariant keeps_bytes(tree, storage, old tree, old storage)

    path = tree.path_of(id)
    tree.file(id).copy_once(edit storage, edit to, path)
  }
}
