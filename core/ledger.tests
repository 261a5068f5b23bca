// Tapes of 100 bytes, with this much left of each.
fn ledger_of(room: [Int], blanks_left: Int = 0) -> Ledger {
  Ledger { tape_size: 100, room, blanks_left, filling: [] }
}

// The segments of one file, with its header first.
fn file_of(sizes: [Size], member: Size = 0) -> List<Need> {
  List.filled_by(sizes.size, index => Need { member, index, size: sizes[index] })
}

fn Ledger.plan(edit self, take needs: List<Need>, homes: [Size] = []) -> List<List<Size>> {
  @rejoin(edit needs, Set.of(homes))
  @spread(edit needs)
  needs.map(need => need.planned)
}

test "a group goes to the first two tapes that take it whole, and the next one follows it" {
  var ledger = ledger_of([20, 50, 29, 50, 90])
  expect ledger.plan(file_of([10, 20])) == [[1, 3], [1, 3]]
  expect ledger.plan(file_of([5, 5])) == [[1, 3], [1, 3]]
  expect ledger.plan(file_of([10, 10])) == [[0, 2], [0, 2]]
}

test "a group that no tape takes whole is split among the emptiest" {
  var ledger = ledger_of([25, 30, 45, 10])
  expect ledger.plan(file_of([5, 20, 20])) == [[2, 1], [2, 1], [2, 0]]
}

test "each copy rejoins a tape of its folder if they all fit there" {
  var ledger = ledger_of([90, 29, 30, 30])
  expect ledger.plan(file_of([10, 20]), [1, 2]) == [[2, 0], [2, 0]]
}

test "a tape needs no room for the segments that it already holds" {
  var ledger = ledger_of([90, 20, 20]), needs = file_of([20, 20])
  needs[0].held = 1
  needs[1].held = 2
  expect ledger.plan(needs, [1, 2]) == [[2], [1]]
}

test "a file stops at the first segment that can't have both, and the next file goes on" {
  var ledger = ledger_of([90, 40])
  homes = each(List<Size>(), [0, 1])
  expect ledger.plan(file_of([10, 20, 20, 1]) + file_of([5, 5], 1), homes)
    == [[0, 1], [0, 1], [], [], [0, 1], [0, 1]]
  expect ledger.room == [50, 0]
}

test "a header gets no room when the segment after it has none" {
  var ledger = ledger_of([100, 19], 1)
  expect ledger.plan(file_of([10, 20])) == [[], []]
  expect ledger.room == [100, 19] and ledger.blanks_left == 1
}

test "the two copies of a segment can't share the last blank tape that may be begun" {
  blanks_left = each(-1..=2)
  var ledger = ledger_of([100, 100, 100], blanks_left)
  expect ledger.plan(file_of([10]))[0].size == if blanks_left == 2 { 2 } else { 0 }
}
