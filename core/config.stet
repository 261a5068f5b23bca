import ./disk { BlockCount }
import ./layout { Positive }

// The simulated hardware, and how files are cut up. Every size is in bytes.
pub data Config {
  disk_size: Size,
  tape_count: Size,
  tape_size: Size,
  // How many blank tapes migration leaves for repacking. If it isn't set, it's 1, or 0 in a library
  // of fewer than two tapes.
  spare_tapes: Size? = none,
  // How many copies each segment gets, on different tapes. It's 1 or 2.
  copies: Int = 1,
  // How many tapes can be mounted at once.
  drive_count: Positive = 1,
  block_size: Positive = 4096,
  // How much of the start of each file stays on disk in its stub.
  header_size: Positive = 4096,
  // After its header, a file is copied and recalled in segments of this size.
  segment_size: Positive = 1 << 20,
}

pub type BadConfig =
  | not_whole_blocks
  | too_many_blocks
  | tape_too_small
  | too_many_spares
  | not_one_or_two_copies
  | too_few_tapes

BadConfig is Shown {
  fn text(self) -> Text {
    match self {
      :not_whole_blocks => "disk_size, header_size and segment_size must be multiples of block_size"
      :too_many_blocks => "a disk has at most 2^32 blocks, so this one needs a larger block_size"
      :tape_too_small => "tape_size must be at least header_size and segment_size"
      :too_many_spares => "spare_tapes leaves migration no tape, so make it 0 or below tape_count"
      :not_one_or_two_copies => "copies must be 1 or 2"
      :too_few_tapes => "two copies need a tape_count that leaves two tapes besides the spares"
    }
  }
}

pub fn Config.spare_count(self) -> Size {
  @spare_tapes else if @tape_count < 2 { 0 } else { 1 }
}

pub fn Config.check(self) fails BadConfig {
  if [@disk_size, @header_size, @segment_size].any(size => size % @block_size != 0) {
    fail :not_whole_blocks
  }

  if BlockCount.of(@disk_size / @block_size) is none { fail :too_many_blocks }
  if @tape_size < max(@header_size, @segment_size) { fail :tape_too_small }
  if @spare_count() > 0 and @spare_count() >= @tape_count { fail :too_many_spares }
  if @copies != 1 and @copies != 2 { fail :not_one_or_two_copies }
  if @copies == 2 and @tape_count - @spare_count() < 2 { fail :too_few_tapes }
}
