import idmap { Id }

// Each file is a size and a number of idle hours, and would free all of its size.
fn serials_taken(files: [(Size, Int)], wanted: Int) -> List<Int> {
  candidates = List.filled_by(files.size, serial => {
    (size, hours) = files[serial]
    Candidate { file: Id.from_number(0), coldness: coldness(size, 1h * hours), serial, gain: size }
  })

  var queue = Heap.of(candidates, ranks_before)
  take_enough(edit queue, wanted).map(candidate => candidate.serial)
}

test "the largest product of size and idle time goes first, and the older file wins a tie" {
  expect serials_taken([(100, 1), (10, 30), (50, 2), (20, 20)], 999) == [3, 1, 0, 2]
}

test "it stops as soon as it has enough" {
  files: List<(Size, Int)> = [(10, 3), (10, 2), (10, 1)]
  expect serials_taken(files, each(-5, 0)) == []
  expect serials_taken(files, each(11, 20)) == [0, 1]
  expect serials_taken(files, 21) == [0, 1, 2]
  expect serials_taken([], 1) == []
}

test "the largest file can be idle for thousands of years" {
  expect serials_taken([(1 << 56, 200_000_000), (1 << 56, 200_000_001)], 1) == [1]
}
