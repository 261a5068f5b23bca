// Which files migration copies together: the chosen ones, and the other cold files of their
// folders.
part of migration

// Files of one folder that are written one after another.
data Group { folder: FolderId, files: List<FileId> }

// Groups the chosen files that need copies with their companions, in rank order.
//
// Companions only get the slack, which is the tape that the chosen files surely don't need. If
// there may not be enough even for those, they're copied singly, so that it goes to them in rank
// order.
fn gather(
  tree: Tree,
  storage: Storage,
  edit homes: Homes,
  chosen: [FileId],
  slack: i128,
  policy: Policy,
  now: Moment,
) -> List<Group> {
  claim every group in result {
    every id in group.files {
      chosen.has(id) or not is_warm(tree, id, policy.min_idle, now)
    }
  }

  budgeted = Set.of(chosen)
  var groups = List<Group>(), gathered = Set<FolderId>(), slack_left = slack
  for id in chosen {
    folder = tree.folder_of(id)
    if gathered.has(folder) or tree.file(id).uncopied_bytes(storage) == 0 { continue }
    var neighbors: List<FileId> = [id]
    if not homes.knows(folder) {
      files = tree.files_in(folder)
      homes.add_files(tree, folder, files)
      if slack >= 0 {
        neighbors = files
        gathered.add(folder)
      }
    }

    var members = List<FileId>()
    for neighbor in neighbors {
      invariant every member in members {
        chosen.has(member) or not is_warm(tree, member, policy.min_idle, now)
      }

      size = tree.file(neighbor).uncopied_bytes(storage)
      if budgeted.has(neighbor) {
        members.push(neighbor)
      } else if is_cold(tree.file(neighbor), policy, now) and 0 < size <= slack_left {
        slack_left -= size
        members.push(neighbor)
      }
    }

    groups.push(Group { folder, files: members })
  }

  groups
}

fn uncopied_bytes(tree: Tree, storage: Storage, files: [FileId]) -> Int {
  files.sum(id => tree.file(id).uncopied_bytes(storage))
}
