pub fn label(path: Str) -> Label { Label { path, offset: 0 } }

pub fn store_group(edit library: Library, texts: [Str]) -> List<CopyId> {
  var to = Destination.for_migration(library, texts.sum(text => text.size))
  texts.map(
    text => to.store(edit library, label(text), text) else panic("the test's tapes have room")
  )
}

test "a group stays on one tape if any has room, and is otherwise split" {
  var library = Library.new(4, 8, 1)
  expect store_group(edit library, ["abc", "de"]).map(id => id.tape) == [0, 0]
  expect store_group(edit library, ["fg", "hi"]).map(id => id.tape) == [1, 1]
  expect store_group(edit library, ["j"]).map(id => id.tape) == [1]
  expect store_group(edit library, ["klmn", "opqr", "stuv"]).map(id => id.tape) == [2, 2, 3]

  var to = Destination.for_migration(library, 5)
  expect to.store(edit library, label("w"), "wxyz!") is none
  expect library.activity == tapes.Activity { mounts: 4, bytes_written: 22 }
}

test "the rest of a split group goes to the first tape that takes it all" {
  var library = Library.new(4, 8, 1)
  for text in ["abcde", "fghi"] { _ = store_group(edit library, [text]) }
  _ = store_group(edit library, ["jklmnopq", "rs", "tu"])
  expect library.usage().map(usage => usage.used_bytes) == [5, 8, 8, 0]
}

test "of the mounted tapes with room, the one that was used last is written to" {
  var library = Library.new(2, 8, 2)
  for text in ["abcde", "fghij"] { _ = store_group(edit library, [text]) }
  expect store_group(edit library, ["k"])[0].tape == 1
}
