// The terms and the lemmas that the proofs about migration use along the way.
part of migration

// Whether a candidate is of an eligible file, and has the right numbers for it.
spec fn describes(
  candidate: Candidate,
  tree: Tree,
  storage: Storage,
  policy: Policy,
  now: Moment,
) -> Bool {
  is_eligible(tree, candidate.file, policy.min_idle, now)
    and candidate.coldness == rules.score(tree, candidate.file, now)
    and candidate.serial == tree.serial_of(candidate.file)
    and candidate.gain == surplus(tree, candidate.file) * storage.disk.block_size
}

spec fn lists(candidates: [Candidate], id: FileId) -> Bool {
  any candidate in candidates { candidate.file == id }
}

spec fn is_grouped(groups: [Group], id: FileId) -> Bool {
  any group in groups { group.files.has(id) }
}

proof fn total_falls(tree: Tree, old_tree: Tree, files: [FileId]) {
  require every id: FileId { surplus(tree, id) <= surplus(old_tree, id) }
  claim total_surplus(tree, files) <= total_surplus(old_tree, files)
  claim every id in files {
    total_surplus(tree, files) - surplus(tree, id)
      <= total_surplus(old_tree, files) - surplus(old_tree, id)
  }

  if not files.is_empty() { total_falls(tree, old_tree, files[..files.size - 1]) }
}

proof fn gains_add_up(candidates: [Candidate], tree: Tree, block_size: Int) {
  require every c in candidates { c.gain == surplus(tree, c.file) * block_size }
  claim candidates.sum(c => c.gain) == total_surplus(tree, candidates.map(c => c.file)) * block_size

  if not candidates.is_empty() {
    gains_add_up(candidates[..candidates.size - 1], tree, block_size)
  }
}

// Whether a queue has the eligible files that haven't been taken, and none outranks one that has.
spec fn is_waiting(
  queue: [Candidate],
  taken: [FileId],
  tree: Tree,
  storage: Storage,
  policy: Policy,
  now: Moment,
) -> Bool {
  (every candidate in queue { describes(candidate, tree, storage, policy, now) })
    and (every id: FileId {
      if is_eligible(tree, id, policy.min_idle, now) { taken.has(id) or lists(queue, id) }
    })
    and every id in taken {
      every candidate in queue { not outranks(tree, candidate.file, id, now) }
    }
}

// Restates what take_enough claims of candidates, in terms of their files.
proof fn picks_in_order(
  waiting: [Candidate],
  picked: [Candidate],
  left: [Candidate],
  taken: [FileId],
  tree: Tree,
  storage: Storage,
  policy: Policy,
  now: Moment,
) {
  spec chosen = picked.map(candidate => candidate.file)

  require is_waiting(waiting, taken, tree, storage, policy, now)
  require is_permutation(picked + left, waiting)
  require every i in 1..picked.size { not ranks_before(picked[i], picked[i - 1]) }
  require every first in picked {
    every later in left { not ranks_before(later, first) }
  }

  claim every candidate in picked { describes(candidate, tree, storage, policy, now) }
  claim every id in chosen { is_eligible(tree, id, policy.min_idle, now) }
  claim is_waiting(left, taken + chosen, tree, storage, policy, now)
  claim if chosen.last() is some(last) {
    every id in taken + chosen { not outranks(tree, last, id, now) }
  }

  prove every candidate in picked { waiting.has(candidate) }
  prove every candidate in left { waiting.has(candidate) }

  prove every id: FileId {
    if lists(waiting, id) { chosen.has(id) or lists(left, id) }
  }

  if picked.last() is some(last) {
    prove every at in 0..picked.size { not ranks_before(last, picked[at]) }
  }
}
