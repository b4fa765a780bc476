// The last bytes of a stream, in a fixed amount of memory.

// The ring only grows as bytes arrive. Once it's full, each new byte replaces the oldest.
pub type Tail { pub readonly capacity: Int, ring: List<u8> = [], oldest: Size = 0 }
  claim @ring.size <= @capacity
  claim @oldest == 0 or @oldest < @ring.size == @capacity

pub spec fn Tail.contents(self) -> [u8] { @ring[@oldest..] + @ring[..@oldest] }

pub fn Tail.new(capacity: Int) -> Tail {
  require capacity >= 0
  claim result.capacity == capacity and result.contents().size == 0

  Tail { capacity }
}

pub fn Tail.add(edit self, bytes: [u8]) {
  claim @capacity == old @capacity
  claim @contents().size == min((old self).contents().size + bytes.size, @capacity)
  claim ((old self).contents() + bytes).ends_with(@contents())

  kept = bytes.last_items(@capacity)
  room = min(@capacity - @ring.size, kept.size)
  @ring.extend(kept[..room])

  rest = kept[room..]
  until_end = @ring.size - @oldest
  if rest.size < until_end {
    @ring[@oldest..@oldest + rest.size].copy_from(rest)
    @oldest += rest.size
  } else {
    @ring[@oldest..].copy_from(rest[..until_end])
    @oldest = rest.size - until_end
    @ring[..@oldest].copy_from(rest[until_end..])
  }
}

// Returns some of the bytes from this position on. It's only empty at the end.
pub fn Tail.piece_at(self, position: Size) -> [u8] {
  require position <= @ring.size
  claim @contents()[position..].starts_with(result)
  claim result.is_empty() == (position == @contents().size)

  until_end = @ring.size - @oldest
  if position < until_end {
    @ring[@oldest + position..]
  } else {
    @ring[position - until_end..@oldest]
  }
}
