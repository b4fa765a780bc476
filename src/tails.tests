fn read_back(tail: Tail) -> List<u8> {
  var bytes = List<u8>()
  loop {
    piece = tail.piece_at(bytes.size)
    if piece.is_empty() { return bytes }
    bytes.extend(piece)
  }
}

test "a tail has the last bytes, however they arrived" (pieces: List<List<u8>>, capacity: u8) {
  var tail = Tail(capacity % 12)
  for piece in pieces { tail.add(piece) }
  expect read_back(tail) == pieces.flatten().last_items(capacity % 12)
}
