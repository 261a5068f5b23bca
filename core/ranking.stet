// Which files migration takes, and in what order.
import ./tree { FileId }

pub data Candidate {
  file: FileId,
  coldness: i128,
  // Counts the files in the order they were created.
  serial: Int,
  // The disk space that migrating the file would free.
  gain: Size,
}

// Doubling a file's size counts for as much as doubling its idle time.
pub fn coldness(size: Size, idle: Duration) -> i128 { i128(size) * idle.micros() }

pub fn ranks_before(a: Candidate, b: Candidate) -> Bool {
  a.coldness > b.coldness or (a.coldness == b.coldness and a.serial < b.serial)
}

// Takes candidates in rank order until they would free the bytes that are wanted, or none is left.
// A heap saves sorting the files that aren't reached, which is usually most of them.
pub fn take_enough(edit queue: Heap<Candidate>, wanted: Int) -> List<Candidate> {
  var taken = List<Candidate>(), gained = 0
  while gained < wanted {
    next = queue.pop(ranks_before) else break
    gained += next.gain
    taken.push(next)
  }

  taken
}
