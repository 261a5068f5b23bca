// Which files migration takes, and in what order.
import ./tree { FileId }

pub data Candidate {
  file: FileId,
  coldness: i128,
  // Counts the files in the order they were created.
  serial: Int,
  // The disk space that migrating the file would free.
  gain: Size,
}

// Doubling a file's size counts for as much as doubling its idle time.
pub fn coldness(size: Size, idle: Duration) -> i128 { i128(size) * idle.micros() }

pub fn ranks_before(a: Candidate, b: Candidate) -> Bool {
  a.coldness > b.coldness or (a.coldness == b.coldness and a.serial < b.serial)
}

// Takes candidates in rank order until they would free the bytes that are wanted, or none is left.
// A heap saves sorting the files that aren't reached, which is usually most of them.
pub fn take_enough(edit queue: Heap<Candidate>, wanted: Int) -> List<Candidate> {
  spec before = old queue.items()
  spec gained_in_all = result.sum(candidate => candidate.gain)
  proved require is_heap(queue.items(), ranks_before)
  claim is_heap(queue.items(), ranks_before)
  claim is_permutation(result + queue.items(), before)

  // No file is taken ahead of a colder one, whether that's taken later or left.
  claim every i in 1..result.size { not ranks_before(result[i], result[i - 1]) }
  claim every chosen in result {
    every left in queue.items() { not ranks_before(left, chosen) }
  }

  // It takes enough if it can, and the last that it takes was needed.
  claim gained_in_all >= wanted or queue.is_empty()
  claim if result.last() is some(last_taken) { gained_in_all - last_taken.gain < wanted }

  var taken = List<Candidate>(), gained = 0
  while gained < wanted {
    next = queue.pop(ranks_before) else break
    gained += next.gain
    taken.push(next)
  }

  taken
}
