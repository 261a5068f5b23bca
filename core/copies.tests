import ./placement { Destination }
import ./tapes { Label, Library }

// A copy on each of three tapes.
fn three_ids() -> List<CopyId> {
  var library = Library.new(3, 1, 1), to = Destination.for_migration(library, 3)
  label = Label { path: "a", offset: 0 }
  List.filled_by(3, _ => to.store(edit library, label, "x") else panic("each tape takes one"))
}

test "copies are listed by tape, whichever came first" {
  ids = three_ids()
  var copies = Copies.new()
  for tape in each([0, 2], [2, 0]) { copies.add(ids[tape]) }
  expect copies.first == ids[0] and copies.second == ids[2] and copies.size() == 2
  expect copies.on(2) == ids[2] and copies.on(1) is none and not copies.has(ids[1])
}

test "removing a copy leaves its twin" {
  ids = three_ids()
  var copies = Copies.new()
  for id in ids[..2] { copies.add(id) }
  tape = each(0, 1)
  expect copies.remove(2) is none and copies.apart_from(tape) == ids[1 - tape]
  expect copies.remove(tape) == ids[tape] and copies.first == ids[1 - tape] and copies.size() == 1
  expect copies.remove(1 - tape) == ids[1 - tape] and copies.is_empty()
}
