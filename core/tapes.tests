fn Library.store_group(edit self, texts: [Str]) -> List<CopyId> {
  var to = @destination(texts.sum(text => text.size))
  texts.map(text => @store(edit to, text) else panic("the test's tapes have room"))
}

fn Library.fetch_text(edit self, id: CopyId) -> Text? {
  if @load(id) { @loaded(id).utf8_lossy() } else { none }
}

test "a group stays on one tape if any has room, and is otherwise split" {
  var library = Library.new(4, 8, 1)
  expect library.store_group(["abc", "de"]).map(id => id.tape) == [0, 0]
  expect library.store_group(["fg", "hi"]).map(id => id.tape) == [1, 1]
  expect library.store_group(["j"]).map(id => id.tape) == [1]
  expect library.store_group(["klmn", "opqr", "stuv"]).map(id => id.tape) == [2, 2, 3]

  var to = library.destination(5)
  expect library.store(edit to, "wxyz!") is none
  expect library.activity == Activity { mounts: 4, bytes_written: 22 }
}

test "the tape that has been idle the longest gives up its drive" {
  var library = Library.new(3, 2, 2)
  ids = library.store_group(["ab", "cd", "ef"])
  expect library.fetch_text(ids[1]) == "cd"
  expect library.activity.mounts == 3 and library.activity.rewinds == 1
  expect library.fetch_text(ids[0]) == "ab"
  expect library.activity.mounts == 4 and library.is_mounted(1) and not library.is_mounted(2)
}

test "a write that lands on a flaw is made again" {
  var library = Library.new(1, 9, 1)
  library.damage(0, 2)
  library.damage(0, 3)
  ids = library.store_group(["abc"])
  expect library.fetch_text(ids[0]) == "abc" and library.activity.bytes_written == 9
}

test "a copy that's damaged later isn't returned" {
  var library = Library.new(1, 9, 1)
  ids = library.store_group(["abc", "def"])
  position = each(0..3)
  for _ in 0..each(1, 2) { library.damage(0, position) }
  expect library.fetch_text(ids[0]) is none and library.fetch_text(ids[1]) == "def"
}
