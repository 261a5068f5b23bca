import ./config { Config }

// A segment that's both on disk and on tape.
fn copied(text: Str) -> (Segment, Storage) {
  var storage =
    Storage.new(Config { disk_size: 16, block_size: 4, tape_count: 1, tape_size: 1 << 20 })
  var segment = Segment.new(), to = Destination.for_migration(storage.library, text.size)
  segment.write(edit storage, 0, text)
  expect segment.copy_once(edit storage, edit to, Label { path: "a", offset: 0 })
  (segment, storage)
}

fn Segment.text(self, storage: Storage) -> Text { @contents(storage).utf8_lossy() }

fn Segment.compare_and_release(edit self, edit storage: Storage) -> Bool {
  is_sound = @compare(edit storage, @on_tape.first else panic("the segment has been copied"))
  if is_sound { @release(edit storage) }
  is_sound
}

fn staleness(storage: Storage) -> List<Staleness> {
  storage.library.stale_copies().filter_map(entry => entry.staleness)
}

test "a segment goes to tape and comes back, keeping its copy" {
  var (segment, storage) = copied("monsoon")
  expect segment.compare_and_release(edit storage) and storage.free_bytes() == 16
  expect not segment.is_on_disk()
  id = segment.on_tape.first else panic("it has been copied")
  expect segment.load(edit storage, id)
  segment.restore(edit storage, id)
  expect segment.text(storage) == "monsoon" and not segment.on_tape.is_empty()
}

test "a segment keeps its blocks if any byte of its copy has decayed" {
  var (segment, storage) = copied("monsoon")
  storage.library.damage(0, each(0..7))
  expect not segment.compare_and_release(edit storage)
  expect segment.text(storage) == "monsoon" and segment.on_tape.is_empty()
  expect staleness(storage) == [:damaged]
}

test "a write makes the copy stale" {
  var (segment, storage) = copied("monsoon")
  segment.write(edit storage, 6, "N")
  expect segment.text(storage) == "monsooN" and segment.on_tape.is_empty()
  expect staleness(storage) == [:changed]
}

test "a segment is cut short wherever it is" {
  var (segment, storage) = copied("monsoon")
  if each(false, true) { expect segment.compare_and_release(edit storage) }
  segment.truncate(edit storage, 3, segment.on_tape.first)
  expect segment.text(storage) == "mon" and storage.free_bytes() == 12
  expect staleness(storage) == [:changed]
}
