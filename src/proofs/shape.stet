// Why the arithmetic on masks splits a window into the characters that a plain decoder reads.
part of shape

// Up to the first stop, a byte is a following byte just if one of the two before it calls for one.
proof fn follows_firsts(pairs: u64, triples: u64, may_follows: u64, k: Int) {
  require 0 <= k < 64

  spec following = split(pairs, triples, may_follows).0
  spec stops = split(pairs, triples, may_follows).1

  require (triples & ~pairs & may_follows) == 0
  require (stops & ((u64(1) << k) - 1)) == 0

  claim has_bit(following, k) == is_called_for(pairs, triples, following, k) by bits
  claim has_bit(stops, k)
    == if has_bit(following, k) {
      not has_bit(may_follows, k)
    } else {
      has_bit(pairs, k) and has_bit(triples, k)
    } by bits
}

spec fn is_called_for(pairs: u64, triples: u64, following: u64, k: Int) -> Bool {
  (not has_bit(following, k - 1) and (has_bit(pairs, k - 1) or has_bit(triples, k - 1)))
    or (not has_bit(following, k - 2) and has_bit(triples, k - 2))
}

// What the masks of the following bytes and the stops mean, one bit at a time.
spec fn are_split(found: Masks, following: u64, stops: u64) -> Bool {
  every k in 0..min(masks.first_set_bit(stops) + 1, 64) {
    has_bit(following, k) == is_called_for(found.pairs, found.triples, following, k)
      and has_bit(stops, k)
        == if has_bit(following, k) {
          not has_bit(found.may_follows, k)
        } else {
          has_bit(found.pairs, k) and has_bit(found.triples, k)
        }
  }
}

proof fn splits_bits(found: Masks) {
  require every k in 0..64 {
    not (has_bit(found.triples, k)
      and not has_bit(found.pairs, k)
      and has_bit(found.may_follows, k))
  }

  spec following = split(found.pairs, found.triples, found.may_follows).0
  spec stops = split(found.pairs, found.triples, found.may_follows).1
  claim are_split(found, following, stops)

  prove every k in 0..min(masks.first_set_bit(stops) + 1, 64) {
    has_bit(following, k) == is_called_for(found.pairs, found.triples, following, k)
  } by {
    follows_firsts(found.pairs, found.triples, found.may_follows, k)
  }
}

// How far into its character the byte at bit k is.
spec fn depth(following: u64, k: Int) -> Int {
  if not has_bit(following, k) { 0 } else if not has_bit(following, k - 1) { 1 } else { 2 }
}

proof fn finds_char(
  shape: Shape,
  ranges: Ranges,
  text: [u8],
  at: Int,
  found: Masks,
  following: u64,
  stops: u64,
  k: Int,
) {
  require shape.fits(ranges), found.are_of(shape, text, at), char_start(ranges, text, at) == at
  require are_split(found, following, stops), 0 <= k < 64, k <= masks.first_set_bit(stops)
  decreases k
  claim depth(following, k) <= k, not has_bit(following, k - depth(following, k))
  claim char_start(ranges, text, at + k) == at + k - depth(following, k)
  claim depth(following, k) < model.size_of_char(ranges, text[at + k - depth(following, k)])

  if k >= 1 {
    finds_char(shape, ranges, text, at, found, following, stops, k - 1)
    prove not has_bit(stops, k - 1)
    if k >= 2 {
      finds_char(shape, ranges, text, at, found, following, stops, k - 2)
    }
  }
}

proof fn judges_byte(
  shape: Shape,
  ranges: Ranges,
  text: [u8],
  at: Int,
  found: Masks,
  following: u64,
  stops: u64,
  k: Int,
) {
  require shape.fits(ranges), found.are_of(shape, text, at), char_start(ranges, text, at) == at
  require are_split(found, following, stops), 0 <= k < 64, k <= masks.first_set_bit(stops)
  claim has_bit(following, k) == (char_start(ranges, text, at + k) < at + k)
  claim if not has_bit(stops, k) { is_permitted(ranges, text, at + k) }
  claim if has_bit(stops, k) and (has_bit(following, k) or not has_bit(found.unusual, k)) {
    not is_permitted(ranges, text, at + k)
  }

  finds_char(shape, ranges, text, at, found, following, stops, k)
}

// A line has a stop if the window's first one is no later than its first ending.
proof fn finds_first_stop(stops: u64, endings: u64, unusuals: u64, following: u64) {
  spec stop = masks.first_set_bit(stops)
  spec in_line = stops & bits_through_first(endings)
  claim (in_line != 0) == (stop < 64 and stop <= masks.first_set_bit(endings)) by bits
  claim ((in_line & bits_through_first(in_line) & unusuals & ~following) != 0)
    == (in_line != 0 and has_bit(unusuals, stop) and not has_bit(following, stop)) by bits
}

proof fn last_start_is_first(following: u64) {
  require not has_bit(following, 63 - depth(following, 63))
  claim last_start(following) == 63 - depth(following, 63) by bits
}

// The masks of a window's flags give the truth about its line.
pub proof fn splits_right(shape: Shape, ranges: Ranges, text: [u8], at: Int, found: Masks) {
  require shape.fits(ranges), found.are_of(shape, text, at), char_start(ranges, text, at) == at
  claim found.split().is_right(ranges, text, at)

  spec following = split(found.pairs, found.triples, found.may_follows).0
  spec stops = split(found.pairs, found.triples, found.may_follows).1
  spec stop = masks.first_set_bit(stops)
  spec ending = masks.first_set_bit(found.endings)
  prove every k in 0..64 { has_bit(found.endings, k) == is_break(text[at + k]) }

  prove are_split(found, following, stops) by { splits_bits(found) }

  prove every p in at..at + ending { not is_break(text[p]) }

  finds_first_stop(stops, found.endings, found.unusual, following)
  if found.split().stops != 0 {
    judges_byte(shape, ranges, text, at, found, following, stops, stop)
    prove at + stop < line_end(text, at)
  } else {
    prove every k in 0..min(ending + 1, 64) {
      has_bit(following, k) == (char_start(ranges, text, at + k) < at + k)
        and is_permitted(ranges, text, at + k)
    } by {
      judges_byte(shape, ranges, text, at, found, following, stops, k)
    }

    if found.endings != 0 {
      model.ends_at_break(ranges, text, at, at + ending)
    } else {
      finds_char(shape, ranges, text, at, found, following, stops, 63)
      last_start_is_first(following)
    }
  }
}

pub proof fn marks_false_backslashes(found: Split, ranges: Ranges, text: [u8], at: Int, all: u64) {
  require found.is_right(ranges, text, at), found.stops == 0, are_backslashes(all, text, at)
  claim found.false_backslashes(all) != 0
    or has_no_false_backslash(ranges, text, at, at + found.size())

  prove every k in 0..64 {
    if k < found.size() and has_bit(all, k) and has_bit(found.following, k) {
      found.false_backslashes(all) != 0
    }
  } by bits

  prove every p in at..at + found.size() {
    if is_false_backslash(ranges, text, p) { found.false_backslashes(all) != 0 }
  }
}

proof fn is_inside(window: Split, k: Int) {
  require 0 <= k < 64
  claim has_bit(Window.of(window.following, window.endings).inside, k)
    == (k < window.size()) by bits
}

proof fn picks_false_backslashes(window: Split, ranges: Ranges, text: [u8], at: Size, all: u64) {
  require window.is_right(ranges, text, at), window.stops == 0, are_backslashes(all, text, at)

  spec inside = Window.of(window.following, window.endings).inside
  claim every k in 0..64 {
    has_bit(all & window.following & inside, k)
      == (k < window.size() and is_false_backslash(ranges, text, at + k))
  }

  prove every k in 0..64 { has_bit(inside, k) == (k < window.size()) } by { is_inside(window, k) }
}

// Bit k is in a run of following bytes, with the starts of two characters on either side.
proof fn finds_run(following: u64, start: Int, k: Int, end: Int) {
  require 0 <= start < k < end < 64, not has_bit(following, start), not has_bit(following, end)
  require every b in 0..64 {
    if start < b < end { has_bit(following, b) }
  }

  claim start_before(following, k) == start, end_after(following, k) == end

  finds_nearest(following, k)
}

proof fn finds_nearest(following: u64, k: Int) {
  require 0 < k < 64

  spec start = start_before(following, k)
  spec end = end_after(following, k)
  claim start < k and (start == 0 or not has_bit(following, start)) by bits
  claim end >= k and not has_bit(following, end) by bits
  claim every b in 0..64 {
    if start < b < k { has_bit(following, b) }
  } by bits

  claim every b in 0..64 {
    if k <= b < end { has_bit(following, b) }
  } by bits
}

proof fn finds_its_char(window: Split, ranges: Ranges, text: [u8], at: Size, k: Int) {
  require window.is_right(ranges, text, at), window.stops == 0, char_start(ranges, text, at) == at
  require 0 <= k < window.size(), is_false_backslash(ranges, text, at + k)

  spec start = char_start(ranges, text, at + k)
  spec end = start + model.size_of_char(ranges, text[start])
  claim at + start_before(window.following, k) == start, at + end_after(window.following, k) == end

  model.is_in_whole_char(ranges, text, at, at + k, at + window.size())
  prove last_start(window.following) == 0
    or not has_bit(window.following, last_start(window.following)) by bits

  finds_run(window.following, start - at, k, end - at)
}
