import random

// Whether any way of giving each copy a seat keeps it apart from its twin.
fn can_be_seated(twins: [Size?], seats: [Int]) -> Bool {
  [twin, ..] = twins else return true
  for tape, count in seats {
    if count == 0 or tape == twin { continue }
    var left = copy seats
    left[tape] -= 1
    if can_be_seated(twins[1..], left) { return true }
  }

  false
}

test "the copies are seated whenever any way would do" (seed: u32) {
  var rng = random.new(seed)
  for _ in 0..20 {
    room = List.filled_by(rng.between(1, 4), _ => Int(rng.below(40)))
    moves = List.filled_by(rng.below(7), at => Move {
      size: if at == 0 { 10 } else { rng.between(1, 10) },
      twin: if rng.below(5) == 0 { none } else { rng.below(room.size) },
    })

    seats = room.map(bytes => bytes / 10)
    plan = seat_all(moves, room)
    expect (plan is not none) == can_be_seated(moves.map(move => move.twin), seats)
    if plan is some(tapes) {
      expect tapes.size == moves.size
      for at, tape in tapes {
        expect tape != moves[at].twin and tapes.count(other => other == tape) <= seats[tape]
      }
    }
  }
}

test "the tape with the most seats is filled first, and none is left until it has to be" {
  twins: List<Size?> = [none, 2, none, none, none]
  expect seat_all(twins.map(twin => Move { size: 10, twin }), [10, 30, 40]) == [2, 1, 1, 1, 2]
}
