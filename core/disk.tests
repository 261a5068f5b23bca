fn Disk.contents(self, extent: Extent) -> List<u8> {
  var out = List.filled(extent.size, u8(0))
  @read(extent, 0, edit out)
  out
}

test "a gap reads as zeros, even in blocks that were used before" {
  var disk = Disk.new(4, 2), first = Extent.new(), second = Extent.new()
  disk.write(edit first, 0, "secrets!")
  expect disk.free_blocks == 0
  disk.truncate(edit first, 0)
  disk.write(edit second, 6, [9])
  expect disk.contents(second) == [0, 0, 0, 0, 0, 0, 9]
}

type Slot = Int where 0 <= it < 3
type Small = Int where 0 <= it <= 20
type Step = write(Slot, Small, Small) | truncate(Slot, Small)

test "extents that share a disk behave like separate lists" (steps: List<Step>) {
  var disk = Disk.new(4, 30)
  var extents = List.filled(3, Extent.new()), model = List.filled(3, List<u8>())
  for number, step in steps {
    match step {
      :write(slot, offset, size) => {
        bytes = List.filled_by(size, i => u8.wrap(number * 21 + i + 1))
        disk.write(edit extents[slot], offset, bytes)
        model[slot].grow_to(offset + size, 0)
        for i, byte in bytes { model[slot][offset + i] = byte }
      }
      :truncate(slot, size) => if size <= model[slot].size {
        disk.truncate(edit extents[slot], size)
        model[slot].truncate(size)
      }
    }

    expect extents.map(extent => disk.contents(extent)) == model
    expect disk.free_blocks == 30 - model.sum(bytes => (bytes.size + 3) / 4)
  }
}
