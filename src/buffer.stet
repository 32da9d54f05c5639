// Reads a file in chunks of whole lines, which are small enough to stay in the processor's cache.

// The bytes after a chunk that may be loaded, so that vector code needs no special case at its end.
pub const padding = 128

// The lines are `bytes[..size]`, and are at `offset` in the file. The last one has its ending too.
pub data Chunk { bytes: [u8], size: Size, offset: Size } where bytes.size >= size + padding

// It's used for one file after another, and only grows for a long line.
pub type Buffer { bytes: List<u8>, read_size: Size }

pub fn Buffer.new(read_size: Size) -> Buffer {
  require read_size > 0

  Buffer { bytes: List.filled(read_size + padding, 0), read_size: read_size }
}

// Visits the chunks until `visit` returns false, and returns the offset that reading reached.
// `read` puts the next bytes in its argument and returns their number, which is 0 at the end of the
// file. The first of them is at the offset `start`.
pub fn Buffer.each_chunk<E>(
  edit self,
  start: Size,
  read: fn(edit [u8]) -> Size fails E,
  visit: fn(Chunk) -> Bool,
) -> Size {
  var offset = start, filled: Size = 0
  loop {
    // The start of a line may be left over. If it's long, it gets more room.
    end = if 2 * filled < @read_size { @read_size } else { filled + @read_size }
    @bytes.grow_to(end + padding, 0)
    count = read(edit @bytes[filled..end])
    if count == 0 { break }

    // Of the bytes that were left over, only the last can be a line ending.
    from = max(filled - 1, 0)
    filled += count
    size = from + (after_last_ending(@bytes[from..filled]) else continue)
    if not visit(Chunk { bytes: @bytes, size, offset }) { return offset + filled }
    @bytes.copy_items(size, 0, filled - size)
    filled -= size
    offset += size
  }

  // An LF gives the last line an ending. After a CR, the two are still one ending.
  if filled > 0 {
    @bytes[filled] = '\n'
    _ = visit(Chunk { bytes: @bytes, size: filled + 1, offset })
  }

  offset + filled
}

// A CR at the very end doesn't count yet, since it may be half of a CR LF.
fn after_last_ending(text: [u8]) -> Size? {
  after_feed = (text.find_last('\n') else -1) + 1
  if after_feed == text.size { return after_feed }
  if text[after_feed..text.size - 1].find_last('\r') is some(at) { return after_feed + at + 1 }
  if after_feed > 0 { after_feed } else { none }
}
