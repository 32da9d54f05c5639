// Reads a file in chunks of whole lines, which are small enough to stay in the processor's cache.
import ./model { is_ending, starts_line, with_ending }

// The bytes after a chunk that may be loaded, so that vector code needs no special case at its end.
pub const padding = 128

// The lines are `bytes[..size]`, and are at `offset` in the file. The last one has its ending too.
pub type Chunk { pub readonly bytes: [u8], pub readonly size: Size, pub readonly offset: Size }
  where bytes.size >= size + padding
  claim starts_line(@bytes, @size)

pub spec fn Chunk.is_in(self, text: [u8]) -> Bool { are_in(@bytes[..@size], @offset, text) }

// Whether the text has these bytes at this offset, and one of its lines ends with them.
spec fn are_in(bytes: [u8], offset: Size, text: [u8]) -> Bool {
  offset + bytes.size <= text.size
    and starts_line(text, offset + bytes.size)
    and every at in 0..bytes.size { bytes[at] == text[offset + at] }
}

// All that `read` has given since the offset `start`, and whether it has said that the file ends.
pub spec data Input { start: Int, bytes: List<u8>, has_ended: Bool }

pub spec fn Input.is_from(self, file: [u8]) -> Bool {
  spec end = @start + @bytes.size
  0 <= @start
    and end <= file.size
    and (end == file.size or not @has_ended)
    and every at in @start..end { file[at] == @bytes[at - @start] }
}

// It's used for one file after another, and only grows for a long line.
pub type Buffer {
  bytes: List<u8>,
  read_size: Size,

  // The chunk is `bytes[..size]`, and the start of the line after it is `bytes[size..filled]`.
  pub readonly offset: Size = 0,
  pub readonly size: Size = 0,
  filled: Size = 0,
  has_ended: Bool = false,
  pub readonly input: ProofOnly<Input> =
    proof_only(Input { start: 0, bytes: [], has_ended: false }),
}
  claim @read_size > 0, @input.has_ended == @has_ended
  claim @size + padding <= @bytes.size, @filled + padding <= @bytes.size, starts_line(@bytes, @size)
  claim holds_last_of(@input, @bytes, @offset, @filled)
  claim if @has_ended and @filled > 0 {
    @size == @filled + 1 and @bytes[@filled] == '\n' and @bytes[@filled - 1] != '\n'
  } else {
    @size <= @filled
      and if @input.bytes.last() is some(last) { (last == '\n') == (@size == @filled) }
  }

spec fn holds_last_of(input: Input, bytes: [u8], offset: Int, filled: Int) -> Bool {
  0 <= filled <= bytes.size
    and input.start <= offset
    and offset + filled == input.start + input.bytes.size
    and every at in 0..filled { bytes[at] == input.bytes[offset - input.start + at] }
}

pub fn Buffer.new(read_size: Size) -> Buffer {
  require read_size > 0

  Buffer { bytes: List.filled(read_size + padding, 0), read_size: read_size }
}

// Forgets what it has read. The next bytes will be from this offset in a file.
pub fn Buffer.restart(edit self, start: Size) {
  claim @input == Input { start, bytes: [], has_ended: false }
  claim @chunk_end() == start, not @is_done()

  (@offset, @size, @filled, @has_ended) = (start, 0, 0, false)
  @input = proof_only(Input { start, bytes: [], has_ended: false })
}

pub inline fn Buffer.chunk(self) -> Chunk { Chunk { bytes: @bytes, size: @size, offset: @offset } }

pub spec fn Buffer.chunk_end(self) -> Int { @offset + @size }

// The offset that reading has reached.
pub fn Buffer.reached(self) -> Size { @offset + @filled }

// Whether the chunk is the file's last. It may be empty.
pub fn Buffer.is_done(self) -> Bool { @has_ended }

// Whether the chunk has whole lines of the file, and ends where that does if it's the last.
pub spec fn Buffer.is_at_chunk_of(self, file: [u8]) -> Bool {
  (@size == 0 or are_in(@bytes[..@size], @offset, with_ending(file)))
    and if @has_ended {
      @offset + @filled == file.size
        and (@chunk_end() == with_ending(file).size
          or (@input.start == file.size and file.size > 0))
    } else {
      @chunk_end() <= file.size
    }
}

// Moves on to the next chunk. `read` puts the next bytes in its argument and returns their number,
// which is 0 at the end of the file. If no line has ended by the offset `limit`, the chunk is
// empty.
pub fn Buffer.advance<E>(
  edit self,
  limit: Size?,
  read: fn(edit [u8]) -> Size fails E,
  file: model.File = model.any_file(),
) {
  proved require not @is_done()
  claim @input.start == old @input.start

  // No byte is skipped or repeated.
  claim if succeeds { @size > 0 or @is_done() or limit is not none }
  claim if succeeds { @offset == old @chunk_end() }
  claim if succeeds and @input.is_from(file) {
    (old @input).is_from(file) and @is_at_chunk_of(file)
  }

  @drop_chunk()
  while @size == 0 and not @has_ended {
    if limit is some(offset) and @reached() >= offset { break }

    // The start of a line may be left over. If it's long, it gets more room.
    end = if 2 * @filled < @read_size { @read_size } else { @filled + @read_size }
    @bytes.grow_to(end + padding, 0)
    count = read(edit @bytes[@filled..end])
    @take_in(count, end)
  }
}

fn Buffer.drop_chunk(edit self) {
  proved require not @has_ended
  claim @offset == old @chunk_end(), @size == 0, @input == old @input

  @bytes.copy_items(@size, 0, @filled - @size)
  (@offset, @filled, @size) = (@offset + @size, @filled - @size, 0)
}

// Takes in the bytes that have just been read into `bytes[filled..end]`.
fn Buffer.take_in(edit self, count: Size, end: Size) {
  require @filled + count <= end
  proved require @size == 0, not @has_ended, @filled < end <= @bytes.size - padding
  claim @offset == old @offset, @input.start == old @input.start
  claim @input.bytes == old @input.bytes + (old @bytes)[old @filled..old @filled + count]
  claim @has_ended == (count == 0)

  @has_ended = count == 0
  @input = proof_only(
    Input {
      start: @input.start,
      bytes: @input.bytes + @bytes[@filled..@filled + count],
      has_ended: @has_ended,
    }
  )

  if not @has_ended {
    // Of the bytes that were left over, only the last can be a line ending.
    from = max(@filled - 1, 0)
    @filled += count
    if after_last_ending(@bytes[from..@filled]) is some(size) { @size = from + size }
  } else if @filled > 0 {
    // An LF gives the last line an ending. After a CR, the two are still one ending.
    @bytes[@filled] = '\n'
    @size = @filled + 1
  }
}

// A CR at the very end doesn't count yet, since it may be half of a CR LF.
fn after_last_ending(text: [u8]) -> Size? {
  require text.size > 0
  claim if result is some(size) { is_ending(text, size - 1) }
  claim (result == text.size) == (text[text.size - 1] == '\n')

  after_feed = (text.find_last('\n') else -1) + 1
  if after_feed == text.size { return after_feed }
  if text[after_feed..text.size - 1].find_last('\r') is some(at) { return after_feed + at + 1 }
  if after_feed > 0 { after_feed } else { none }
}
