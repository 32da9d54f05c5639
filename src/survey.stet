// Surveys one file: which stretches are in which encoding, and what to warn about.
import masks
import ./buffer { Buffer, Chunk }
import ./encoding { Cost }
import ./ledger { Ledger }
import ./lines { Lines }
import ./matcher { Batch, Matcher, batch_size, first_lines }
import ./shape { bits_through_first, each_bit, has_bit }
import ./stretches { Layout, Place, Run, Stretch }
import ./warnings { Backslash, Warnings }

// Both lists are in the order of the file.
pub data Survey { stretches: List<Stretch>, warnings: Warnings }

pub fn Survey.size(self) -> Size { @stretches.last()?.end else 0 }

pub fn Survey.has_warnings(self) -> Bool { @warnings.byte_count() > 0 }

// About how much memory it takes.
pub fn Survey.byte_count(self) -> Size { 64 * @stretches.size + @warnings.byte_count() }

// Has the memory that one survey after another works in.
pub type Surveyor { buffer: Buffer, lines: Lines = Lines(), batch: Batch }

pub fn Surveyor.new(matcher: Matcher, chunk_size: Size = 64 * 1024) -> Surveyor {
  Surveyor { buffer: Buffer(chunk_size), batch: Batch(matcher) }
}

// `read` puts the file's next bytes in its argument and returns their number, or 0 at the end.
pub fn Surveyor.survey<E>(
  edit self,
  matcher: Matcher,
  read: fn(edit [u8]) -> Size fails E,
) -> Survey {
  var ledger = Ledger(matcher.encodings.size), line_count: Size = 0
  var costs: List<Cost?> = List.filled(matcher.encodings.size, none)
  size = @buffer.each_chunk(read, chunk => {
    @lines.find(chunk)
    for firsts in @lines.firsts().chunks(batch_size) {
      @batch.test(matcher, chunk, @lines, firsts)
      tested_lines = Tested {
        matcher,
        chunk,
        lines: @lines,
        lines_before: line_count,
        batch: @batch,
        firsts,
      }

      tested_lines.add_to(edit ledger, first_lines(firsts.size), edit costs)
    }

    line_count += @lines.count_before(chunk.size)
    true
  })

  (runs, found_warnings) = ledger.finish(none)
  Survey {
    stretches: stretches.divide(Layout { size, line_count, runs }),
    warnings: found_warnings,
  }
}

// A batch of lines that have been tested, and where they're from.
data Tested {
  matcher: read Matcher,
  chunk: Chunk,
  lines: read Lines,
  lines_before: Size,
  batch: read Batch,
  firsts: [Size],
}

// Adds the lines in a mask. Those that are settled in the same encoding go in together.
simd fn Tested.add_to(self, edit ledger: Ledger, wanted: u64, edit costs: [Cost?]) {
  var rest = wanted
  while rest != 0 {
    i = masks.first_set_bit(rest)
    likely = if has_bit(@batch.doubtful, i) { ledger.favorite() } else { @batch.first_valid(i) }
    others = rest & ~(likely.map(encoding => @batch.cheapest_in(encoding)) else 0)
    settled = rest & ~others & bits_through_first(others)
    if likely is some(encoding) and settled != 0 {
      run = Run {
        encoding,
        first: @place(i),
        non_ascii_count: settled.count_ones(),
        doubtful_count: (settled & @batch.doubtful).count_ones(),
      }

      ledger.add_settled(run, (edit out) => @warn(settled, encoding, edit out))
      rest &= ~settled
    } else {
      @batch.costs(i, edit costs)
      ledger.add(@place(i), costs, (encoding, edit out) => @warn(u64(1) << i, encoding, edit out))
      rest = masks.clear_first_set_bit(rest)
    }
  }
}

inline fn Tested.place(self, i: masks.Lane64) -> Place {
  Place {
    number: @lines_before + @lines.count_before(@firsts[i]) + 1,
    start: @chunk.offset + @lines.start_of(@firsts[i]),
  }
}

// Adds the warnings that the lines in a mask get in an encoding.
simd fn Tested.warn(self, wanted: u64, encoding: Size, edit out: Warnings) {
  text = @chunk.bytes
  each_bit(wanted & @batch.may_warn(encoding), i => {
    line = @place(i)
    end = @lines.end_of(@firsts[i])
    @batch.each_false_backslash(i, @matcher, encoding, text, @firsts[i], end, found => {
      out.add(line.number, :false_backslash(Backslash {
        encoding,
        column: @chunk.offset + found.at - line.start + 1,
        character: text[found.char_start..found.char_end],
        is_last: text[found.at + 1..end].all(byte => byte.is_space()),
      }))
    })
  })
}
