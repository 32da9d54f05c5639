// Finds the lines of a chunk that aren't plain ASCII, 64 bytes at a time.
//
// A line ends with LF, CR LF or CR. Each such line is only noted by its first non-ASCII byte. Few
// of them ever need their number, start or end, so those are worked out when they're asked for.
import masks
import ./buffer { Chunk }
import ./shape

const block_size = 64

// A line that isn't ASCII has at least two bytes, with its ending.
const max_firsts_in_block = block_size / 2

// Bit k of `endings` is set if byte k of the block is the last of a line ending.
data Block { endings: u64, endings_before: Int }

// Both lists are only grown, and may have items from an earlier chunk at their ends.
pub type Lines {
  blocks: List<Block> = [],
  first_offsets: List<Size> = [],
  non_ascii_count: Size = 0,
}

pub fn Lines.new() -> Lines { Lines {} }

pub fn Lines.find(edit self, chunk: Chunk) {
  block_count = chunk.size / block_size + 1
  @blocks.grow_to(block_count, Block { endings: 0, endings_before: 0 })
  var search = Search {}
  while search.block < block_count {
    @first_offsets.grow_to(search.found + 8 * max_firsts_in_block, 0)
    search = search.resume(chunk.bytes, edit @blocks[..block_count], edit @first_offsets)
  }

  // The last block runs past the chunk, into bytes that may be anything.
  @non_ascii_count = search.found
  while @firsts().last() is some(last) and last >= chunk.size { @non_ascii_count -= 1 }
}

// `is_past_first` is 1 if the line that the block begins in has had a non-ASCII byte.
data Search { block: Size = 0, found: Size = 0, ending_count: Int = 0, is_past_first: u64 = 0 }

// Goes on to the last block, or until `firsts` is nearly full.
simd fn Search.resume(self, text: [u8], edit blocks: [Block], edit firsts: [Size]) -> Search {
  require text.size > blocks.size * block_size

  var block = @block, found = @found, ending_count = @ending_count, carry = @is_past_first
  while block < blocks.size and found + max_firsts_in_block <= firsts.size {
    at = block * block_size
    (non_ascii, endings) = mark(text[at..at + block_size + 1])
    blocks[block] = Block { endings, endings_before: ending_count }
    ending_count += endings.count_ones()

    // A line's first non-ASCII byte starts a carry, which runs as far as the line's ending.
    sum = ~endings +% non_ascii +% carry
    carry = (non_ascii | (~endings & ~sum)) >> 63
    found += list_bits(non_ascii & ~sum, at, edit firsts[found..found + max_firsts_in_block])
    block += 1
  }

  Search { block, found, ending_count, is_past_first: carry }
}

// Returns masks of a block's non-ASCII bytes and of its line endings. The byte after the block says
// whether a CR at its end is half of a CR LF.
inline fn mark(bytes: [u8]) -> (u64, u64) {
  require bytes.size == block_size + 1

  row = shape.load(bytes, 0)
  feeds = masks.bitmask_x64(k => row[k] == '\n')
  returns = masks.bitmask_x64(k => row[k] == '\r')
  before_feeds = (feeds >> 1) | (u64(Int(bytes[block_size] == '\n')) << 63)
  (shape.top_bits(row), feeds | (returns & ~before_feeds))
}

// Writes the offsets of a mask's bits, and returns their number. It always writes two, since a
// branch on how many there are couldn't be predicted.
inline fn list_bits(mask: u64, at: Size, edit offsets: [Size]) -> Size {
  require offsets.size == max_firsts_in_block

  second = masks.clear_first_set_bit(mask)
  offsets[0] = at + masks.first_set_bit(mask)
  offsets[1] = at + masks.first_set_bit(second)
  var rest = masks.clear_first_set_bit(second), i = 2
  while rest != 0 {
    offsets[i] = at + masks.first_set_bit(rest)
    rest = masks.clear_first_set_bit(rest)
    i += 1
  }

  mask.count_ones()
}

// The offset of the first non-ASCII byte of each line that has one.
pub inline fn Lines.firsts(self) -> [Size] { @first_offsets[..@non_ascii_count] }

// How many lines end before this offset, which may be the chunk's size.
pub inline fn Lines.count_before(self, at: Size) -> Size {
  block = @blocks[at / block_size]
  block.endings_before + (block.endings & bits_below(at % block_size)).count_ones()
}

// Where the line that has this offset starts.
pub inline fn Lines.start_of(self, at: Size) -> Size {
  var block = at / block_size, endings = @blocks[block].endings & bits_below(at % block_size)
  while endings == 0 and block > 0 {
    block -= 1
    endings = @blocks[block].endings
  }

  block * block_size + endings.bit_width()
}

// The offset just past the ending of the line that has this offset.
pub inline fn Lines.end_of(self, at: Size) -> Size {
  var block = at / block_size, endings = @blocks[block].endings & ~bits_below(at % block_size)
  while endings == 0 {
    block += 1
    endings = @blocks[block].endings
  }

  block * block_size + masks.first_set_bit(endings) + 1
}

pub inline fn bits_below(position: masks.Lane64) -> u64 { (u64(1) << position) - 1 }
