// Finds the lines of a chunk that aren't plain ASCII, 64 bytes at a time.
//
// A line ends with LF, CR LF or CR. Each such line is only noted by its first non-ASCII byte. Few
// of them ever need their number, start or end, so those are worked out when they're asked for.
part proofs/lines

import masks
import ./buffer { Chunk }
import ./model { is_ascii, is_ending, is_first, line_end, line_start, lines_before }
import ./shape

const block_size = 64

// A line that isn't ASCII has at least two bytes, with its ending.
const max_firsts_in_block = block_size / 2

// Bit k of `endings` is set if byte k of the block is the last of a line ending.
data Block { endings: u64, endings_before: Int }

// Both lists are only grown, and may have items from an earlier chunk at their ends.
pub type Lines {
  blocks: List<Block> = [Block { endings: 0, endings_before: 0 }],
  first_offsets: List<Size> = [],
  non_ascii_count: Size = 0,

  // They're the lines of `text[..size]`, and account for all of it.
  pub readonly text: ProofOnly<List<u8>> = proof_only([]),
  pub readonly size: Size = 0,
}
  claim model.starts_line(@text, @size), are_blocks(@blocks, @text, @size / block_size + 1)
  claim @non_ascii_count <= @first_offsets.size,
    are_firsts(@first_offsets[..@non_ascii_count], @text, @size)

pub fn Lines.new() -> Lines { Lines {} }

// Whether these are the first non-ASCII bytes of all the lines that have one before `to`, in order.
pub spec fn are_firsts(offsets: [Size], text: [u8], to: Int) -> Bool {
  (every at in offsets { at < to and is_first(text, at) })
    and (every j in 0..offsets.size {
      every i in 0..j { offsets[i] < offsets[j] }
    })
    and every at in 0..to {
      if is_first(text, at) { offsets.has(at) }
    }
}

spec fn are_blocks(blocks: [Block], text: [u8], count: Int) -> Bool {
  count <= blocks.size and every b in 0..count { blocks[b].is_at(text, b * block_size) }
}

spec fn Block.is_at(self, text: [u8], at: Int) -> Bool {
  @endings_before == lines_before(text, at)
    and every k in 0..block_size { has_bit(@endings, k) == is_ending(text, at + k) }
}

pub fn Lines.find(edit self, chunk: Chunk) {
  claim @text == chunk.bytes, @size == chunk.size

  block_count = chunk.size / block_size + 1
  @blocks.grow_to(block_count, Block { endings: 0, endings_before: 0 })
  var search = Search {}
  while search.block < block_count {
    invariant search.has_found(chunk.bytes, @blocks, @first_offsets)

    @first_offsets.grow_to(search.found + 8 * max_firsts_in_block, 0)
    search = search.resume(chunk.bytes, edit @blocks[..block_count], edit @first_offsets)
  }

  // The last block runs past the chunk, into bytes that may be anything.
  @non_ascii_count = search.found
  spec var to = block_count * block_size
  while @first_offsets[..@non_ascii_count].last() is some(last) and last >= chunk.size {
    invariant to >= chunk.size and @non_ascii_count <= @first_offsets.size
    invariant are_firsts(@first_offsets[..@non_ascii_count], chunk.bytes, to)

    proof drops_last(@first_offsets[..@non_ascii_count], chunk.bytes, to)
    spec to = last
    @non_ascii_count -= 1
  }

  @text = proof_only(chunk.bytes)
  @size = chunk.size
}

// `is_past_first` is 1 if the line that the block begins in has had a non-ASCII byte.
data Search { block: Size = 0, found: Size = 0, ending_count: Int = 0, is_past_first: u64 = 0 }

spec fn Search.has_found(self, text: [u8], blocks: [Block], firsts: [Size]) -> Bool {
  spec at = @block * block_size
  are_blocks(blocks, text, @block)
    and @found <= firsts.size
    and are_firsts(firsts[..@found], text, at)
    and @ending_count == lines_before(text, at)
    and @is_past_first == (if is_past_first(text, at) { 1 } else { 0 })
}

// Goes on to the last block, or until `firsts` is nearly full.
simd fn Search.resume(self, text: [u8], edit blocks: [Block], edit firsts: [Size]) -> Search {
  require text.size > blocks.size * block_size
  proved require @has_found(text, blocks, firsts)
  claim result.has_found(text, blocks, firsts)

  var block = @block, found = @found, ending_count = @ending_count, carry = @is_past_first
  while block < blocks.size and found + max_firsts_in_block <= firsts.size {
    invariant are_blocks(blocks, text, block)
    invariant ending_count == lines_before(text, block * block_size)

    // Every line so far has been found, and the carry says whether this one is among them.
    invariant found <= firsts.size and are_firsts(firsts[..found], text, block * block_size)
    invariant carry == if is_past_first(text, block * block_size) { 1 } else { 0 }

    at = block * block_size
    (non_ascii, endings) = mark(text, at)
    blocks[block] = Block { endings, endings_before: ending_count }
    proof counts_endings(text, at, endings, block_size)
    ending_count += endings.count_ones()

    proof finds_firsts(text, at, non_ascii, endings, carry)
    (in_block, next_carry) = first_in_each_line(non_ascii, endings, carry)
    carry = next_carry
    spec before = firsts[..found]
    count = list_bits(in_block, at, edit firsts[found..found + max_firsts_in_block])
    proof adds_firsts(before, firsts[found..found + count], text, at, in_block)
    found += count
    block += 1
  }

  Search { block, found, ending_count, is_past_first: carry }
}

// A line's first non-ASCII byte starts a carry, which runs as far as the line's ending. Returns the
// mask of those bytes, and the carry into the next block.
inline fn first_in_each_line(non_ascii: u64, endings: u64, carry: u64) -> (u64, u64) {
  sum = ~endings +% non_ascii +% carry
  (non_ascii & ~sum, (non_ascii | (~endings & ~sum)) >> 63)
}

// Returns masks of a block's non-ASCII bytes and of its line endings. The byte after the block says
// whether a CR at its end is half of a CR LF.
inline fn mark(text: [u8], at: Size) -> (u64, u64) {
  claim at + block_size < text.size
  claim every k in 0..block_size { has_bit(result.0, k) == (text[at + k] >= 128) }
  claim every k in 0..block_size { has_bit(result.1, k) == is_ending(text, at + k) }

  bytes = text[at..at + block_size + 1]
  row = shape.load(bytes, 0)
  feeds = masks.bitmask_x64(k => row[k] == '\n')
  crs = masks.bitmask_x64(k => row[k] == '\r')
  before_feeds = (feeds >> 1) | (u64(Int(bytes[block_size] == '\n')) << 63)
  (shape.top_bits(row), feeds | (crs & ~before_feeds))
}

// Writes the offsets of a mask's bits, and returns their number. It always writes two, since a
// branch on how many there are couldn't be predicted.
inline fn list_bits(mask: u64, at: Size, edit offsets: [Size]) -> Size {
  require offsets.size == max_firsts_in_block
  claim result <= offsets.size and are_bits(offsets[..result], mask, at, block_size)

  var rest = mask
  list_next(mask, at, edit rest, edit offsets, 0)
  list_next(mask, at, edit rest, edit offsets, 1)
  var i = 2
  while rest != 0 {
    invariant has_listed(offsets, i, mask, rest, at)

    list_next(mask, at, edit rest, edit offsets, i)
    i += 1
  }

  mask.count_ones()
}

inline fn list_next(_mask: u64, at: Size, edit rest: u64, edit offsets: [Size], i: Size) {
  proved require has_listed(offsets, i, _mask, rest, at)
  claim has_listed(offsets, i + 1, _mask, rest, at)

  spec before = offsets
  offsets[i] = at + masks.first_set_bit(rest)
  proof lists_next(before, offsets, i, _mask, rest, at)
  rest = masks.clear_first_set_bit(rest)
}

// The offset of the first non-ASCII byte of each line that has one.
pub inline fn Lines.firsts(self) -> [Size] {
  claim are_firsts(result, @text, @size)
  claim result.size == @count(), every index, at in result { at == @first(index) }

  @first_offsets[..@non_ascii_count]
}

pub spec fn Lines.count(self) -> Int { @non_ascii_count }

pub spec fn Lines.first(self, index: Int) -> Int { @first_offsets.get(index) else 0 }

// Where this non-ASCII line starts, or the chunk's size if it's past the last.
pub spec fn Lines.bound(self, index: Int) -> Int {
  claim 0 <= result <= @size, model.starts_line(@text, result)

  if 0 <= index < @count() { line_start(@text, @first(index)) } else { @size }
}

// How many lines end before this offset, which may be the chunk's size.
pub inline fn Lines.count_before(self, at: Size) -> Size {
  require at <= @size
  claim result == lines_before(@text, at)

  proof counts_endings(
    @text,
    at - at % block_size,
    @blocks[at / block_size].endings,
    at % block_size,
  )
  block = @blocks[at / block_size]
  block.endings_before + (block.endings & bits_below(at % block_size)).count_ones()
}

// Where the line that has this offset starts.
pub inline fn Lines.start_of(self, at: Size) -> Size {
  require at < @size
  claim result == line_start(@text, at)

  var block = at / block_size, endings = @blocks[block].endings & bits_below(at % block_size)
  while endings == 0 and block > 0 {
    invariant every k in 0..block_size {
      has_bit(endings, k)
        == (block * block_size + k < at and is_ending(@text, block * block_size + k))
    }

    invariant every p in (block + 1) * block_size..at { not is_ending(@text, p) }

    block -= 1
    endings = @blocks[block].endings
  }

  proof last_bit(endings)
  block * block_size + endings.bit_width()
}

// The offset just past the ending of the line that has this offset.
pub inline fn Lines.end_of(self, at: Size) -> Size {
  require at < @size
  claim result == line_end(@text, at), result <= @size, is_ending(@text, result - 1)

  proof keeps_bits(@blocks[at / block_size].endings, at % block_size)
  var block = at / block_size, endings = @blocks[block].endings & ~bits_below(at % block_size)
  while endings == 0 {
    invariant every k in 0..block_size {
      has_bit(endings, k)
        == (block * block_size + k >= at and is_ending(@text, block * block_size + k))
    }

    invariant every p in at..block * block_size { not is_ending(@text, p) }

    block += 1
    endings = @blocks[block].endings
  }

  block * block_size + masks.first_set_bit(endings) + 1
}

pub inline fn bits_below(position: masks.Lane64) -> u64 { (u64(1) << position) - 1 }
