// Finds tapes for all of a repack's copies at once, by counting each as large as the largest. A
// tape then has a whole number of seats, and any copy can have any seat that isn't on its twin's
// tape.
import ./placement { Move }

// Returns a tape for each copy, or none if there's no way to seat them all. `room` is what's left
// of each tape.
pub fn seat_all(moves: [Move], room: [Int]) -> List<Size>? {
  largest = moves.map(move => move.size).max() else return []
  var seats = room.map(bytes => bytes / largest)

  // The tapes with a seat left. The last is being filled, and is at first the one with the most.
  var open = List.filled_by(room.size, tape => Size(tape)).filter(tape => seats[tape] > 0)
  open.sort_by(tape => (seats[tape], -tape))

  var plan = List<Size>(), traded = 0
  for move in moves {
    if open.size >= 2 and open.last() == move.twin { open.swap(open.size - 2, open.size - 1) }
    tape = try open.last()
    seats[tape] -= 1
    if seats[tape] == 0 { _ = open.pop() }
    if tape != move.twin {
      plan.push(tape)
      continue
    }

    // Only its twin's tape has seats, so it trades with an earlier copy that can go there. No other
    // tape will have any again, so a copy that's passed over now is of no use later.
    while traded < plan.size and (plan[traded] == tape or moves[traded].twin == tape) {
      traded += 1
    }

    if traded == plan.size { return none }
    plan.push(replace(edit plan[traded], tape))
  }

  plan
}
