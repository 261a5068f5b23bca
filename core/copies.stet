// A segment's current copies on tape, of which there are at most two.
import ./tapes { CopyId }

// These aren't in a List, which would cost each segment an allocation.
pub type Copies { pub readonly first: CopyId? = none, pub readonly second: CopyId? = none }
  // They're in order of tape, and never on the same one.
  claim if @second is some(later) { @first is some(earlier) and earlier.tape < later.tape }

pub fn Copies.new() -> Copies { Copies {} }

pub fn Copies.size(self) -> Size {
  if @first is none { 0 } else if @second is none { 1 } else { 2 }
}

pub fn Copies.is_empty(self) -> Bool { @first is none }

pub fn Copies.has(self, id: CopyId) -> Bool { @first == id or @second == id }

pub fn Copies.each_id(self, visit: fn(CopyId)) {
  if @first is some(id) { visit(id) }
  if @second is some(id) { visit(id) }
}

pub fn Copies.all(self, passes: fn(CopyId) -> Bool) -> Bool {
  (@first.map(id => passes(id)) else true) and (@second.map(id => passes(id)) else true)
}

pub fn Copies.count(self, passes: fn(CopyId) -> Bool) -> Int {
  var count = 0
  @each_id(id => if passes(id) { count += 1 })
  count
}

pub fn Copies.on(self, tape: Size) -> CopyId? {
  if @first?.tape == tape { @first } else if @second?.tape == tape { @second } else { none }
}

// The first copy that isn't on this tape. If one is on it, that's its twin.
pub fn Copies.apart_from(self, tape: Size) -> CopyId? {
  if @first?.tape == tape { @second } else { @first }
}

pub fn Copies.add(edit self, id: CopyId) {
  require @size() < 2
  proved require @on(id.tape) is none

  if @first is some(other) and other.tape < id.tape {
    @second = id
  } else {
    self = Copies { first: id, second: @first }
  }
}

// Removes the copy that's on a tape, if there is one, and returns it.
pub fn Copies.remove(edit self, tape: Size) -> CopyId? {
  id = try @on(tape)
  self = Copies { first: @apart_from(tape) }
  id
}
