// An attempt's output, on its way to its file.
//
// The file gets the first bytes as they arrive, up to the limit. If there turn out to be more, the
// output is cut: once the attempt has ended, the second half is replaced by a note and the last
// bytes.
import io
import ./registry { OutputLimit }
import ./tails { Tail }

// No other check is watched during a write, so a long tail is written in pieces.
const max_piece_bytes = 1 << 20

pub type Output {
  file: io.File,
  limit: OutputLimit,
  printed: Int where it >= 0 = 0,
  tail: Tail,
  replaced: Size = 0,  // How much of the note and the tail has been written.
}
  claim @tail.capacity == @limit / 2

pub fn Output.new(take file: io.File, limit: OutputLimit) -> Output {
  Output { file, limit, tail: Tail(limit / 2) }
}

pub fn Output.add(edit self, bytes: [u8]) {
  // Nothing past the limit reaches the disk.
  claim before io.File.add(_, written) { (old @printed) + written.size <= old @limit }

  if @printed < @limit { @file.add(bytes.first_items(@limit - @printed)) }
  in_head = (@head_size() - @printed).clamp(0, bytes.size)
  @tail.add(bytes[in_head..])
  @printed += bytes.size
}

pub fn Output.bytes_left_out(self) -> Int { max(@printed - @limit, 0) }

// The size that the file has once it's finished.
pub fn Output.saved_size(self) -> Int {
  if @printed <= @limit { @printed } else { @limit + @note().size }
}

// Whether the file needs nothing more, if the attempt prints nothing more.
pub fn Output.is_finished(self) -> Bool {
  @printed <= @limit or @head_size() + @replaced == @saved_size()
}

// Call this until the file is finished, once the attempt has ended.
pub fn Output.write_next_piece(edit self) {
  require not @is_finished()

  // The write would hide it if a check had emptied the file.
  at = @head_size() + @replaced
  if @file.size() != max(at, @limit) { fail @file.error(:changed) }

  note = @note()
  piece = if @replaced == 0 {
    note.bytes
  } else {
    @tail.piece_at(@replaced - note.size).first_items(max_piece_bytes)
  }

  @file.write_at(at, piece)
  @replaced += piece.size
}

// An odd byte goes to the first part.
fn Output.head_size(self) -> Int { @limit - @tail.capacity }

fn Output.note(self) -> Text { "\n[bytes left out: {@bytes_left_out()}]\n" }
