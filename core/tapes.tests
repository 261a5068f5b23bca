fn label(path: Str) -> Label { Label { path, offset: 0 } }

fn Library.store_group(edit self, texts: [Str]) -> List<CopyId> {
  var to = @destination(texts.sum(text => text.size))
  texts.map(text => @store(edit to, label(text), text) else panic("the test's tapes have room"))
}

fn Library.fetch_text(edit self, id: CopyId) -> Text? {
  if @load(id) { @loaded(id).utf8_lossy() } else { none }
}

test "a group stays on one tape if any has room, and is otherwise split" {
  var library = Library.new(4, 8, 1)
  expect library.store_group(["abc", "de"]).map(id => id.tape) == [0, 0]
  expect library.store_group(["fg", "hi"]).map(id => id.tape) == [1, 1]
  expect library.store_group(["j"]).map(id => id.tape) == [1]
  expect library.store_group(["klmn", "opqr", "stuv"]).map(id => id.tape) == [2, 2, 3]

  var to = library.destination(5)
  expect library.store(edit to, label("w"), "wxyz!") is none
  expect library.activity == Activity { mounts: 4, bytes_written: 22 }
}

test "the rest of a split group goes to the first tape that takes it all" {
  var library = Library.new(4, 8, 1)
  for text in ["abcde", "fghi"] { _ = library.store_group([text]) }
  _ = library.store_group(["jklmnopq", "rs", "tu"])
  expect library.usage().map(usage => usage.used_bytes) == [5, 8, 8, 0]
}

test "of the mounted tapes with room, the one that was used last is written to" {
  var library = Library.new(2, 8, 2)
  for text in ["abcde", "fghij"] { _ = library.store_group([text]) }
  expect library.store_group(["k"])[0].tape == 1
}

test "the tape that has been idle the longest gives up its drive" {
  var library = Library.new(3, 2, 2)
  ids = library.store_group(["ab", "cd", "ef"])
  expect library.fetch_text(ids[1]) == "cd"
  expect library.activity.mounts == 3 and library.activity.rewinds == 1
  expect library.fetch_text(ids[0]) == "ab"
  expect library.activity.mounts == 4 and library.is_mounted(1) and not library.is_mounted(2)
}

test "a write that lands on a flaw is made again" {
  var library = Library.new(1, 9, 1)
  library.damage(0, 2)
  library.damage(0, 3)
  ids = library.store_group(["abc"])
  expect library.fetch_text(ids[0]) == "abc" and library.activity.bytes_written == 9
  expect library.stale_copies().map(entry => entry.position) == [0, 3]
  expect library.stale_copies().all(entry => entry.staleness == :damaged)
}

test "a copy that's damaged later isn't returned" {
  var library = Library.new(1, 9, 1)
  ids = library.store_group(["abc", "def"])
  position = each(0..3)
  for _ in 0..each(1, 2) { library.damage(0, position) }
  expect library.fetch_text(ids[0]) is none and library.fetch_text(ids[1]) == "def"
}

test "a retired copy is listed as stale, and still takes up its space" {
  var library = Library.new(2, 9, 1)
  ids = library.store_group(["abc", "de"])
  library.retire(ids[1], :changed)
  expect library.stale_copies()
    == [TapeCopy { label: label("de"), tape: 0, position: 3, size: 2, staleness: :changed }]

  expect library.usage() == [
    TapeUsage { tape: 0, used_bytes: 5, stale_bytes: 2, is_mounted: true },
    TapeUsage { tape: 1, used_bytes: 0, stale_bytes: 0, is_mounted: false },
  ]
}

// This runs out of time if each write goes through all of the tape's flaws.
test "a long scratch doesn't slow the writes that miss it" {
  var library = Library.new(1, 1 << 20, 1)
  for position in 100..200_000 { library.damage(0, position) }
  _ = library.store_group(["a".repeat(200_000)])
  for _ in 0..100_000 { _ = library.store_group(["b"]) }
  expect library.usage()[0].used_bytes == 500_000 and library.stale_copies().size == 1
}
