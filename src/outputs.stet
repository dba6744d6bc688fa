// Bytes that are waiting to be written. Unlike a List, it lets a writer fill the space after its
// end without clearing that first.

pub type Output { room: List<u8>, size: Size = 0 } where size <= room.size

// It grows as needed, but growing leaves memory behind.
pub fn Output.new(expected_size: Size = 0) -> Output {
  Output { room: List.filled(expected_size, 0) }
}

pub inline fn Output.bytes(self) -> [u8] { @room[..@size] }

pub fn Output.clear(edit self) { @size = 0 }

pub fn Output.add(edit self, more: [u8]) {
  claim @bytes() == (old self).bytes() + more

  @room.grow_to(@size + more.size, 0)
  @room[@size..@size + more.size].copy_from(more)
  @size += more.size
}

// Gives `fill` the next `most` bytes, which may hold anything, and keeps as many as it returns.
pub inline fn Output.add_with(edit self, most: Size, fill: fn(edit [u8]) -> Size) {
  @room.grow_to(@size + most, 0)
  @size += fill(edit @room[@size..@size + most])
}
