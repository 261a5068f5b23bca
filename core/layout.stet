// How a file is cut into segments. Segment 0 is the header, and the rest are all of one size.

pub type Positive = Size where it >= 1

// Both sizes are whole numbers of blocks, so that no two segments share one.
pub data Layout { header_size: Positive, segment_size: Positive }

pub fn Layout.largest_segment(self) -> Positive {
  claim every index: Size {
    if @start_of(index) returns start and @start_of(index + 1) returns end { end - start <= result }
  }

  max(@header_size, @segment_size)
}

// The segment that holds a byte.
pub fn Layout.index_at(self, offset: Int) -> Int {
  claim if 0 <= offset < 1 << 62 { @start_of(result) <= offset < @start_of(result + 1) }

  if offset < @header_size { 0 } else { 1 + (offset - @header_size) / @segment_size }
}

pub fn Layout.start_of(self, index: Int) -> Int {
  if index == 0 { 0 } else { @header_size + (index - 1) * @segment_size }
}

// How many segments a file of this size has.
pub fn Layout.count_for(self, size: Int) -> Int {
  if size == 0 { 0 } else { @index_at(size - 1) + 1 }
}

// The part of a range of a file that lies in one segment.
pub data Piece { index: Int, offset_in_file: Int, offset_in_segment: Int, size: Int }

pub type Pieces { layout: Layout, start: Int, end: Int }

pub fn Layout.pieces(self, start: Int, end: Int) -> Pieces { Pieces { layout: self, start, end } }

pub Pieces is Iterator {
  fn next(edit self) -> Piece? {
    if @start >= @end { return none }
    index = @layout.index_at(@start)
    piece = Piece {
      index,
      offset_in_file: @start,
      offset_in_segment: @start - @layout.start_of(index),
      size: min(@end, @layout.start_of(index + 1)) - @start,
    }

    @start += piece.size
    piece
  }
}
