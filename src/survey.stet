// Surveys one file: which stretches are in which encoding, and what to warn about.
import ./backslashes
import ./buffer { Buffer, Chunk }
import ./encoding { Cost }
import ./ledger { Ledger }
import ./lines { Lines }
import ./matcher { Batch, Matcher, batch_size }
import ./shape { has_bit }
import ./stretches { Layout, Place, Stretch }
import ./warnings { Backslash, Warnings }

// Both lists are in the order of the file.
pub data Survey { stretches: List<Stretch>, warnings: Warnings }

// Has the memory that one survey after another works in.
pub type Surveyor { buffer: Buffer, lines: Lines = Lines(), batch: Batch }

pub fn Surveyor.new(matcher: Matcher, chunk_size: Size = 64 * 1024) -> Surveyor {
  Surveyor { buffer: Buffer(chunk_size), batch: Batch(matcher) }
}

// `read` puts the file's next bytes in its argument and returns their number, or 0 at the end.
pub fn Surveyor.survey<E>(
  edit self,
  matcher: Matcher,
  read: fn(edit [u8]) -> Size fails E,
) -> Survey {
  var ledger = Ledger(matcher.encodings.size), line_count: Size = 0
  size = @buffer.each_chunk(read, chunk => {
    @lines.find(chunk)
    for firsts in @lines.firsts().chunks(batch_size) {
      @batch.test(matcher, chunk, @lines, firsts)
      add_batch(edit ledger, @batch, firsts, chunk, @lines, line_count, matcher)
    }

    line_count += @lines.count_before(chunk.size)
    true
  })

  (runs, found_warnings) = ledger.finish(none)
  Survey {
    stretches: stretches.divide(Layout { size, line_count, runs }),
    warnings: found_warnings,
  }
}

fn add_batch(
  edit ledger: Ledger,
  batch: Batch,
  firsts: [Size],
  chunk: Chunk,
  lines: Lines,
  lines_before: Size,
  matcher: Matcher,
) {
  var costs: List<Cost?> = List.filled(matcher.encodings.size, none)
  for i, first in firsts {
    start = lines.start_of(first)
    bytes = chunk.bytes[start..lines.end_of(first)]
    batch.costs(i, edit costs)
    place = Place {
      number: lines_before + lines.count_before(first) + 1,
      start: chunk.offset + start,
    }

    ledger.add(place, costs, (encoding, edit out) => {
      if not has_bit(batch.may_warn(encoding), i) { return }
      for found in backslashes.find(matcher.encodings[encoding].ranges, bytes) {
        out.add(place.number, :false_backslash(Backslash {
          encoding,
          column: found.at + 1,
          character: bytes[found.char_start..found.char_end],
          is_last: bytes[found.at + 1..].all(byte => byte.is_space()),
        }))
      }
    })
  }
}
