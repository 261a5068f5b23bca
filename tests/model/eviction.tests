// Checks what an eviction compares and frees.
import hsm { TapeCopy }
import ./copies { by_segment, copies_in, sole_copies }
import ./world { World }

pub fn check_evict(edit world: World, named: [Text]) {
  was = copy world.fs
  freed = world.fs.evict(named)
  var compared = List<TapeCopy>(), released = List<TapeCopy>()
  for path in world.files.keys() {
    (before, sole) = (copies_in(was, path), sole_copies(was, path))

    // A segment past the header leaves the disk if it has all its copies, and none is damaged.
    for copies in by_segment(before) {
      if not named.has(path) or copies[0].label.offset == 0 { continue }
      if sole.has(copies[0]) or copies.size < world.config.copies { continue }
      compared.extend(copies)
      if not copies.any(entry => world.is_flawed(entry)) { released.extend(copies) }
    }

    expect sole_copies(world.fs, path)
      == before.filter(entry => sole.has(entry) or released.has(entry))
    expect copies_in(world.fs, path)
      == before.filter(entry => not (compared.has(entry) and world.is_flawed(entry)))
  }

  expect freed == released.sum(entry => world.rounded_up(entry.size)) / world.config.copies
  expect world.fs.free_bytes() == was.free_bytes() + freed
  world.expect_newly_stale(was, compared.filter(entry => world.is_flawed(entry)), _ => :damaged)
  world.expect_one_pass(was, compared)
}
