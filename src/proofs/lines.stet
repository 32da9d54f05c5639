// Why the arithmetic on masks finds each line.
part of lines

spec fn is_past_first(text: [u8], at: Int) -> Bool {
  0 <= at <= text.size and not is_ascii(text, line_start(text, at), at)
}

proof fn keeps_bits(mask: u64, position: Int) {
  require 0 <= position < 64
  claim every k in 0..64 {
    has_bit(mask & bits_below(position), k) == (k < position and has_bit(mask, k))
  } by bits

  claim every k in 0..64 {
    has_bit(mask & ~bits_below(position), k) == (k >= position and has_bit(mask, k))
  } by bits
}

proof fn last_bit(mask: u64) {
  claim mask == 0 or has_bit(mask, mask.bit_width() - 1) by bits
  claim every k in 0..64 { k < mask.bit_width() or not has_bit(mask, k) } by bits
}

spec fn low_bits(mask: u64, count: Int) -> u64 {
  require 0 <= count <= 64

  if count == 64 { mask } else { mask & bits_below(count) }
}

proof fn counts_one_more(mask: u64, k: Int) {
  require 0 <= k < 64
  claim low_bits(mask, k + 1).count_ones()
      == low_bits(mask, k).count_ones() + Int(has_bit(mask, k)) by {
    cases k
  }
}

proof fn counts_endings(text: [u8], at: Int, endings: u64, count: Int) {
  require 0 <= at,
    0 <= count <= 64,
    every k in 0..64 { has_bit(endings, k) == is_ending(text, at + k) }
  decreases count
  claim lines_before(text, at + count)
    == lines_before(text, at) + low_bits(endings, count).count_ones()

  if count > 0 {
    counts_endings(text, at, endings, count - 1)
    counts_one_more(endings, count - 1)
  }
}

// Whether the addition carries into bit k, which may be 64.
spec fn carries(non_ascii: u64, endings: u64, carry: u64, k: Int) -> Bool {
  if k == 64 { return first_in_each_line(non_ascii, endings, carry).1 == 1 }
  has_bit((~endings +% non_ascii +% carry) ^ ~endings ^ non_ascii, k)
}

proof fn carries_on(non_ascii: u64, endings: u64, carry: u64, k: Int) {
  require 0 <= k < 64, carry <= 1, not (has_bit(non_ascii, k) and has_bit(endings, k))
  require (non_ascii & endings) == 0

  spec is_in = carries(non_ascii, endings, carry, k)
  claim carries(non_ascii, endings, carry, 0) == (carry == 1) by bits
  claim first_in_each_line(non_ascii, endings, carry).1 <= 1 by bits
  claim carries(non_ascii, endings, carry, k + 1)
    == (has_bit(non_ascii, k) or (is_in and not has_bit(endings, k))) by bits
  claim has_bit(first_in_each_line(non_ascii, endings, carry).0, k)
    == (has_bit(non_ascii, k) and not is_in) by bits
}

proof fn finds_firsts(text: [u8], at: Int, non_ascii: u64, endings: u64, carry: u64) {
  require 0 <= at, at + 64 < text.size, carry == if is_past_first(text, at) { 1 } else { 0 }
  require every k in 0..64 { has_bit(non_ascii, k) == (text[at + k] >= 128) }
  require every k in 0..64 { has_bit(endings, k) == is_ending(text, at + k) }

  spec found = first_in_each_line(non_ascii, endings, carry)
  claim every k in 0..64 { has_bit(found.0, k) == is_first(text, at + k) }
  claim found.1 == if is_past_first(text, at + 64) { 1 } else { 0 }

  prove every k in 0..65 {
    carries(non_ascii, endings, carry, k) == is_past_first(text, at + k)
  } by {
    if k > 0 { carries_on(non_ascii, endings, carry, k - 1) }
  }

  prove every k in 0..64 { has_bit(found.0, k) == is_first(text, at + k) } by {
    carries_on(non_ascii, endings, carry, k)
  }
}

// Whether these are the offsets of the mask's bits below `to`, in order.
spec fn are_bits(offsets: [Size], mask: u64, at: Int, to: Int) -> Bool {
  (every offset in offsets { offset - at < to and has_bit(mask, offset - at) })
    and (every j in 0..offsets.size {
      every i in 0..j { offsets[i] < offsets[j] }
    })
    and every k in 0..to {
      if has_bit(mask, k) { offsets.any(offset => offset == at + k) }
    }
}

// After `written` offsets, all the bits that have left `rest` are listed.
spec fn has_listed(offsets: [Size], written: Int, mask: u64, rest: u64, at: Int) -> Bool {
  spec count = mask.count_ones() - rest.count_ones()
  0 <= count <= written <= offsets.size
    and (count == written or rest == 0)
    and are_bits(offsets[..count], mask, at, masks.first_set_bit(rest))
    and every k in masks.first_set_bit(rest)..64 { has_bit(rest, k) == has_bit(mask, k) }
}

proof fn counts_one_fewer(mask: u64) {
  require mask != 0
  claim masks.clear_first_set_bit(mask).count_ones() == mask.count_ones() - 1
}

proof fn lists_next(before: [Size], after: [Size], i: Int, mask: u64, rest: u64, at: Int) {
  require has_listed(before, i, mask, rest, at), i < before.size, after.size == before.size
  require after[..i] == before[..i], after[i] == at + masks.first_set_bit(rest)
  claim has_listed(after, i + 1, mask, masks.clear_first_set_bit(rest), at)

  spec next = masks.clear_first_set_bit(rest)
  if rest != 0 {
    counts_one_fewer(rest)
    prove masks.first_set_bit(next) > masks.first_set_bit(rest)
    prove after[..i + 1] == before[..i] + [after[i]]
    prove are_bits(before[..i] + [after[i]], mask, at, masks.first_set_bit(next))
  } else {
    prove after[..mask.count_ones()] == before[..mask.count_ones()]
  }
}

proof fn adds_firsts(before: [Size], added: [Size], text: [u8], at: Int, mask: u64) {
  require 0 <= at, are_firsts(before, text, at), are_bits(added, mask, at, 64)
  require every k in 0..64 { has_bit(mask, k) == is_first(text, at + k) }
  claim are_firsts(before + added, text, at + 64)
}

proof fn drops_last(offsets: [Size], text: [u8], to: Int) {
  require are_firsts(offsets, text, to), offsets.size > 0
  claim are_firsts(offsets[..offsets.size - 1], text, offsets[offsets.size - 1])
}

// Only ASCII lines come between one that was found and the next.
pub proof fn Lines.has_line(self, index: Int) {
  require 0 <= index < @count()

  spec first = @first(index)
  spec end = line_end(@text, first)
  claim is_first(@text, first), end <= @bound(index + 1), is_ascii(@text, end, @bound(index + 1))

  model.has_no_first(@text, end, @bound(index + 1))
}

pub proof fn Lines.bounds_grow(self, index: Int, later: Int) {
  require 0 <= index <= later <= @count()
  decreases later - index
  claim @bound(index) <= @bound(later)

  if index < later { @bounds_grow(index + 1, later) }
}

pub proof fn Lines.starts_with_ascii(self) {
  claim is_ascii(@text, 0, @bound(0))

  model.has_no_first(@text, 0, @bound(0))
}
