// Finds the tapes that are mostly stale, and gets their space back.
import ./error { Error }
import ./placement { Destination, Move }
import ./rules { adds_true_copies, has_bytes, has_copy, has_copy_on, has_only, keeps_bytes }
import ./seating { seat_all }
import ./segment_copy { SegmentCopy, copies_on, lists_all }
import ./storage { Storage }
import ./tapes { CopyId, Library, TapeUsage }
import ./tree { FileId, Tree }

pub type Percent = Int where 0 <= it <= 100

// Copies that were spoiled as they were written are left out. A repack may write more of those, so
// if they counted, repacking could go on forever.
pub fn worthwhile(library: Library, min_stale: Percent) -> List<TapeUsage> {
  library.usage()
    .filter(usage => {
      spoiled = library.spoiled_bytes(usage.tape)
      (stale, used) = (usage.stale_bytes - spoiled, usage.used_bytes - spoiled)
      stale > 0 and stale * 100 >= used * min_stale
    })
    .sorted_by(usage => library.spoiled_bytes(usage.tape) - usage.stale_bytes)
}

pub fn repack(edit tree: Tree, edit storage: Storage, tape: Size) fails Error {
  claim keeps_bytes(tree, storage, old tree, old storage)
  claim adds_true_copies(tree, storage, old tree, old storage)

  // The tape is only erased once no segment has its copy there.
  claim if succeeds { lists_all([], tree, tape) }
  claim if fails { tapes.Library.erase never called }

  // The survivors are the copies that have to outlive the tape.
  survivors = copies_on(tree, tape)
  if survivors.first() is some(first) {
    var to = Destination.for_repack(storage.library, tape, twin_bytes(moves_of(tree, survivors)))
      else fail Error { path: tree.path_of(first.file), reason: :tapes_full }

    // Reading them all first saves a library with one drive from changing tapes for each segment.
    contents = fetch_all(edit tree, edit storage, survivors, tape)

    // The plan has to come second, since reading can change the mounted tapes and give up a twin.
    plan = plan_moves(tree, storage, to, survivors)
    for at, survivor in survivors {
      invariant to.purpose == :repack(tape)
      invariant keeps_bytes(tree, storage, old tree, old storage)
      invariant adds_true_copies(tree, storage, old tree, old storage)
      invariant lists_all(survivors[at..], tree, tape)

      if plan is :seated(seats) { to.turn_to(seats[at]) }
      move(edit tree, edit storage, edit to, survivor, contents[at])
    }
  }

  prove lists_all([], tree, tape)
  storage.library.erase(tape)
}

fn moves_of(tree: Tree, survivors: [SegmentCopy]) -> List<Move> {
  survivors.map(survivor => {
    segment = tree.file(survivor.file).segments[survivor.index]
    Move { size: segment.size, twin: segment.on_tape.apart_from(survivor.id.tape)?.tape }
  })
}

// How many of the bytes have their other copy on each tape.
fn twin_bytes(moves: [Move]) -> Map<Size, Int> {
  var twins = Map<Size, Int>()
  for move in moves {
    if move.twin is some(tape) { twins.get_or_insert(tape, 0) += move.size }
  }

  twins
}

// Either each copy can choose its own tape as it's written, or they need the tapes that are listed.
type Plan = choose_in_turn | seated(List<Size>)

// Makes sure that every copy has room before any is written.
fn plan_moves(tree: Tree, storage: Storage, to: Destination, survivors: [SegmentCopy]) -> Plan
    fails Error {
  moves = moves_of(tree, survivors)
  :stuck_at(stuck) = to.rehearse(storage.library, moves) else return :choose_in_turn

  // Once in a while the copies only fit because one is spoiled as it's written, which turns the
  // rest to better tapes. That repack has to go through, yet one that's refused without meeting
  // damage must write nothing, so it can't just try. The only way to tell them apart is to look
  // ahead at the simulated flaws, which real tapes wouldn't allow. No other choice does that.
  if to.rehearse(storage.library, moves, with_flaws: true) is :all_fit { return :choose_in_turn }
  seats = seat_all(moves, to.purpose.rooms(storage.library))
    else fail Error { path: tree.path_of(survivors[stuck].file), reason: :tapes_full }
  :seated(seats)
}

// Whether the bytes that have been fetched so far are those of their survivors.
spec fn has_fetched(
  contents: [List<u8>?],
  survivors: [SegmentCopy],
  tree: Tree,
  storage: Storage,
) -> Bool {
  every at, survivor in survivors {
    if contents.get(at) is some(some(bytes)) {
      has_only(tree, storage, survivor.file, survivor.index, bytes)
    }
  }
}

// Each survivor's bytes, from the disk or else from one of its copies. Nothing is put back on the
// disk.
fn fetch_all(
  edit tree: Tree,
  edit storage: Storage,
  survivors: [SegmentCopy],
  tape: Size,
) -> List<List<u8>> fails Error {
  claim keeps_bytes(tree, storage, old tree, old storage)
  claim rules.adds_no_copy(tree, old tree)
  claim if succeeds {
    result.size == survivors.size and every at, survivor in survivors {
      has_only(old tree, old storage, survivor.file, survivor.index, result[at])
    }
  }

  var contents = List<List<u8>?>(), sources = List<(Size, CopyId)>()
  for at, survivor in survivors {
    invariant contents.size == at and has_fetched(contents, survivors, tree, storage)

    segment = tree.file(survivor.file).segments[survivor.index]
    if segment.is_on_disk() {
      contents.push(segment.contents(storage))
    } else {
      contents.push(none)
      segment.on_tape.each_id(id => sources.push((at, id)))
    }
  }

  // After the mounted tapes comes the one that's being repacked, since it has them all.
  sources.sort_by(
    ((_, id)) => (not storage.library.is_mounted(id.tape), id.tape != tape, id.tape, id.index)
  )
  for (at, id) in sources {
    invariant keeps_bytes(tree, storage, old tree, old storage)
    invariant rules.adds_no_copy(tree, old tree)
    invariant contents.size == survivors.size
    invariant has_fetched(contents, survivors, old tree, old storage)

    if contents[at] is not none { continue }
    survivor = survivors[at]
    is_sound = tree.file(survivor.file).load(edit storage, survivor.index, id) catch _ {
      fail Error { path: tree.path_of(survivor.file), reason: :damaged(tape) }
    }

    if is_sound {
      contents[at] = tree.file(survivor.file).segments[survivor.index].contents_or_copy(storage, id)
    }
  }

  var fetched = List<List<u8>>()
  for bytes in take contents {
    fetched.push(bytes else panic("loading the last copy fails unless it's sound"))
  }

  fetched
}

// Gives a survivor a new copy of its bytes, in place of the one that it has.
fn move(
  edit tree: Tree,
  edit storage: Storage,
  edit to: Destination,
  survivor: SegmentCopy,
  bytes: [u8],
) fails Error {
  claim rules.only_adds(survivor.file, survivor.index, bytes, tree, storage, old tree, old storage)
  claim to.purpose == old to.purpose
  claim if succeeds and to.purpose is :repack(tape) {
    every id: FileId {
      every index: Size {
        if has_copy_on(tree, id, index, tape) {
          has_copy_on(old tree, id, index, tape)
            and (id != survivor.file or index != survivor.index)
        }
      }
    }
  }

  path = tree.path_of(survivor.file)
  if not tree.file(survivor.file).move_copy(edit storage, edit to, path, survivor.index, bytes) {
    fail Error { path, reason: :tapes_full }
  }
}
