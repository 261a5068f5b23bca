// A simulated disk, which hands out blocks of one size.

pub type BlockSize = Size where it >= 1

// A block's number is a u32.
pub type BlockCount = Size where it <= 1 << 32

// A run of bytes, kept in blocks that needn't be next to each other.
pub type Extent { blocks: List<u32>, pub readonly size: Size }

pub type Disk {
  pub readonly block_size: BlockSize,
  // This only covers the blocks that have ever been used, so an empty disk costs no memory.
  bytes: List<u8>,
  vacant: List<u32>,
  pub readonly free_blocks: Size,
}

pub fn Extent.new() -> Extent { Extent { blocks: [], size: 0 } }

pub fn Extent.block_count(self) -> Size { @blocks.size }

pub fn Disk.new(block_size: BlockSize, block_count: BlockCount) -> Disk {
  Disk { block_size, bytes: [], vacant: [], free_blocks: block_count }
}

pub fn Disk.blocks_for(self, size: Int) -> Int { size.ceil_div(@block_size) }

// Fills out with the extent's bytes from the offset on.
pub fn Disk.read(self, extent: Extent, offset: Size, edit out: [u8]) {
  require offset + out.size <= extent.size
  claim every at in 0..out.size { @byte_at(extent, offset + at) == out[at] }

  each_run(@block_size, extent, offset, out.size, (done, address, size) => {
    out[done..done + size].copy_from(@bytes[address..address + size])
  })
}

pub spec fn Disk.byte_at(self, extent: Extent, offset: Int) -> u8? {
  block = try extent.blocks.get(offset / @block_size)
  @bytes.get(block * @block_size + offset % @block_size)
}

// Whether an extent has exactly these bytes, said a byte at a time.
pub spec fn Disk.has_bytes(self, extent: Extent, bytes: [u8]) -> Bool {
  extent.size == bytes.size and every at, byte in bytes { @byte_at(extent, at) == byte }
}

// Whether nothing has been written since an earlier state, though blocks may have been freed.
pub spec fn Disk.keeps_bytes_of(self, earlier: Disk) -> Bool {
  @block_size == earlier.block_size and @bytes == earlier.bytes
}

pub fn Disk.holds(self, extent: Extent, bytes: [u8]) -> Bool {
  require extent.blocks.size == @blocks_for(extent.size)
  claim result == @has_bytes(extent, bytes)

  if extent.size != bytes.size { return false }
  for index, block in extent.blocks {
    start = index * @block_size
    size = min(@block_size, bytes.size - start)
    address = Int(block) * @block_size

    if @bytes[address..address + size] != bytes[start..start + size] { return false }
  }

  true
}

// Whether there are enough free blocks for an extent to reach this size.
pub fn Disk.can_grow(self, from_size: Size, to_size: Int) -> Bool {
  @blocks_for(to_size) - @blocks_for(from_size) <= @free_blocks
}

// Writes at any offset, and fills a gap before it with zeros.
pub fn Disk.write(edit self, edit extent: Extent, offset: Size, bytes: [u8]) {
  require @can_grow(extent.size, offset + bytes.size)

  old_size = extent.size
  extent.size = max(old_size, offset + bytes.size)
  for _ in extent.blocks.size..@blocks_for(extent.size) { extent.blocks.push(@allocate()) }

  // A reused block still holds what its last owner wrote.
  each_run(@block_size, extent, old_size, max(offset - old_size, 0), (_, address, size) => {
    @bytes[address..address + size].fill(0)
  })

  each_run(@block_size, extent, offset, bytes.size, (done, address, size) => {
    @bytes[address..address + size].copy_from(bytes[done..done + size])
  })
}

// Shortens an extent, and frees the blocks that it no longer needs. Nothing else frees a block.
pub fn Disk.truncate(edit self, edit extent: Extent, size: Size) {
  require size <= extent.size

  kept = @blocks_for(size)

  // They go in backward, so that they're handed out again in their old order.
  for block in reverse extent.blocks[kept..] { @vacant.push(block) }
  @free_blocks += extent.blocks.size - kept
  extent.blocks.truncate(kept)
  extent.size = size
}

fn Disk.allocate(edit self) -> u32 {
  require @free_blocks > 0

  @free_blocks -= 1
  if @vacant.pop() is some(block) { return block }
  block = u32(@bytes.size / @block_size)
  @bytes.grow_by(@block_size, 0)
  block
}

// Cuts a range of an extent at its blocks' edges. For each run, visit is given how many bytes came
// before it, its address on the disk and its size.
fn each_run(
  block_size: BlockSize,
  extent: Extent,
  offset: Size,
  size: Size,
  visit: fn(Int, Int, Int),
) {
  var index = offset / block_size, skip = offset % block_size, done = 0
  while done < size {
    invariant done <= size and 0 <= skip < block_size
    invariant done == size or index * block_size + skip == offset + done

    run = min(block_size - skip, size - done)
    visit(done, Int(extent.blocks[index]) * block_size + skip, run)
    done += run
    index += 1
    skip = 0
  }
}
