import hsm { Config, Error, FileSystem, Request }
import ./helpers { add_file, archive, day, make_room, pattern, read_whole, small }

test "a stub's header is read with no tape" {
  var fs = archive()
  before = fs.activity()
  expect fs.list("/").size == 3 and fs.header("a") == pattern(60, 4)
  expect fs.info("a").last_used == day(0)
  expect fs.read("a", 1, 3, day(100)) == pattern(60, 4)[1..]
  expect fs.read("a", 30, 0, day(100)) == [] and fs.read("a", 60, 9, day(100)) == []
  expect fs.activity() == before
}

test "a read recalls just the segments that it touches, and only once" {
  var fs = archive()
  before = fs.activity()
  for _ in 0..2 {
    expect fs.read("a", 19, 2, day(100)) == pattern(60, 60)[19..21]
  }

  expect fs.activity().bytes_read - before.bytes_read == 16 and fs.info("a").disk_bytes == 20
}

test "reads that hop between tapes mount each of them once" {
  var fs = archive()
  var requests = List<Request>()
  for offset in [50, 10, 30, 11] {
    for path in ["a", "b", "c"] { requests.push(Request { path, offset, size: 1 }) }
  }

  before = fs.activity()
  results = fs.read_many(requests, day(100))
  expect results == requests.map(request => copy pattern(60, 60)[request.offset..][..1])
  expect fs.activity().mounts - before.mounts == 2
  expect fs.activity().bytes_read - before.bytes_read == 3 * 3 * 8

  // The one rewind takes tape 2 back from its end.
  expect fs.activity().rewinds - before.rewinds == 1
}

test "a batch with a bad path mounts nothing" {
  var fs = archive()
  before = fs.activity()
  requests = [Request { path: "a", offset: 9, size: 1 }, Request { path: "x", offset: 0, size: 1 }]
  expect fs.read_many(requests, day(100)) fails Error { path: "x", reason: :missing }
  expect fs.activity() == before and fs.info("a").last_used == day(0)
}

test "a file that's larger than the whole disk can be written and read" {
  var fs = FileSystem.new(Config { ..small, disk_size: 24 })
  contents = pattern(0, 300)
  fs.create("huge", day(0))
  for offset in 0..300 by 10 {
    _ = make_room(edit fs, 20)
    fs.write("huge", offset, contents[offset..offset + 10], day(0))
  }

  expect read_whole(edit fs, "huge") == contents
}

test "a stub is cut short with the space that the cut frees" {
  var fs = archive()
  _ = fs.read("a", 59, 1, day(100))
  add_file(edit fs, "filler", fs.free_bytes(), day(100))
  expect fs.resize("b", 10, day(100)) fails Error { path: "b", reason: :disk_full(8) }
  fs.resize("a", 10, day(100))
  expect read_whole(edit fs, "a") == pattern(60, 10)
}
