import ./placement { label, store_group }

fn Library.fetch_text(edit self, id: CopyId) -> Text? {
  if @load(id) { @loaded(id).utf8_lossy() } else { none }
}

test "the tape that has been idle the longest gives up its drive" {
  var library = Library.new(3, 2, 2)
  ids = store_group(edit library, ["ab", "cd", "ef"])
  expect library.fetch_text(ids[1]) == "cd"
  expect library.activity.mounts == 3 and library.activity.rewinds == 1
  expect library.fetch_text(ids[0]) == "ab"
  expect library.activity.mounts == 4 and library.is_mounted(1) and not library.is_mounted(2)
}

test "a write that lands on a flaw is made again" {
  var library = Library.new(1, 9, 1)
  library.damage(0, 2)
  library.damage(0, 3)
  ids = store_group(edit library, ["abc"])
  expect library.fetch_text(ids[0]) == "abc" and library.activity.bytes_written == 9
  expect library.stale_copies().map(entry => entry.position) == [0, 3]
  expect library.stale_copies().all(entry => entry.staleness == :damaged)
}

test "a copy that's damaged later isn't returned" {
  var library = Library.new(1, 9, 1)
  ids = store_group(edit library, ["abc", "def"])
  position = each(0..3)
  for _ in 0..each(1, 2) { library.damage(0, position) }
  expect library.fetch_text(ids[0]) is none and library.fetch_text(ids[1]) == "def"
}

test "a retired copy is listed as stale, and still takes up its space" {
  var library = Library.new(2, 9, 1)
  ids = store_group(edit library, ["abc", "de"])
  library.retire(ids[1], :changed)
  expect library.stale_copies()
    == [TapeCopy { label: label("de"), tape: 0, position: 3, size: 2, staleness: :changed }]

  expect library.usage() == [
    TapeUsage { tape: 0, used_bytes: 5, stale_bytes: 2, is_mounted: true },
    TapeUsage { tape: 1, used_bytes: 0, stale_bytes: 0, is_mounted: false },
  ]
}

// This runs out of time if each write goes through all of the tape's flaws.
test "a long scratch doesn't slow the writes that miss it" {
  var library = Library.new(1, 1 << 20, 1)
  for position in 100..200_000 { library.damage(0, position) }
  _ = store_group(edit library, ["a".repeat(200_000)])
  for _ in 0..100_000 { _ = store_group(edit library, ["b"]) }
  expect library.usage()[0].used_bytes == 500_000 and library.stale_copies().size == 1
}
