// Checks what a batch of reads returns, recalls and mounts.
import hsm { Error, Request, TapeCopy }
import ../helpers { day, tapes_in }
import ./copies { by_segment, end_in_file, in_reading_order, sole_copies, unmounted }
import ./world { World }

pub fn check_read(edit world: World, requests: [Request]) {
  was = copy world.fs
  var recalled = List<List<TapeCopy>>(), damaged = List<Error>()
  for request in requests {
    world.files[request.path].last_used = world.today
    for copies in by_segment(sole_copies(was, request.path)) {
      end = min(request.offset + request.size, end_in_file(copies[0]))
      if end <= max(request.offset, copies[0].label.offset) { continue }
      recalled.push_unique(copies)
      if world.are_flawed(copies) {
        damaged.append(copies.map(entry => Error {
          path: request.path,
          reason: :damaged(entry.tape),
        }))
      }
    }
  }

  tried = in_reading_order(was, recalled.flat_map(copies => world.tried(was, copies)))
  results = world.fs.read_many(requests, day(world.today)) catch error {
    expect damaged.has(error) and world.activity_since(was).bytes_written == 0
    expect world.activity_since(was).mounts <= unmounted(was, tapes_in(tried))
    found = world.expect_damage_found(was, recalled, tried, false)
    world.expect_newly_stale(was, found, _ => :damaged)
    return
  }

  expect damaged.is_empty()
  found = world.expect_damage_found(was, recalled, tried, true)
  world.expect_newly_stale(was, found, _ => :damaged)
  for at, request in requests {
    bytes = world.files[request.path].bytes
    expect results[at] == bytes[min(request.offset, bytes.size)..].first_items(request.size)
  }

  world.expect_one_pass(was, tried)

  // A recalled segment is only left off the disk if there's no room for it.
  for path in world.files.keys() {
    expect sole_copies(world.fs, path)
      .all(entry => not tried.has(entry) or world.rounded_up(entry.size) > world.fs.free_bytes())
  }
}
