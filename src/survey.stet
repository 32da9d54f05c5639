// Surveys one file: which stretches are in which encoding, and what to warn about.
import ./backslashes
import ./buffer { Buffer, Chunk }
import ./encoding { Cost }
import ./ledger { Ledger }
import ./lines { Lines }
import ./matcher { Matcher }
import ./stretches { Layout, Place, Stretch }
import ./warnings { Backslash, Warnings }

// Both lists are in the order of the file.
pub data Survey { stretches: List<Stretch>, warnings: Warnings }

// Has the memory that one survey after another works in.
pub type Surveyor { buffer: Buffer, lines: Lines = Lines() }

pub fn Surveyor.new(chunk_size: Size = 64 * 1024) -> Surveyor {
  Surveyor { buffer: Buffer(chunk_size) }
}

// `read` puts the file's next bytes in its argument and returns their number, or 0 at the end.
pub fn Surveyor.survey<E>(
  edit self,
  matcher: Matcher,
  read: fn(edit [u8]) -> Size fails E,
) -> Survey {
  var ledger = Ledger(matcher.encodings.size), line_count: Size = 0
  size = @buffer.each_chunk(read, chunk => {
    @lines.find(chunk)
    add_chunk(edit ledger, chunk, @lines, line_count, matcher)
    line_count += @lines.count_before(chunk.size)
    true
  })

  (runs, found_warnings) = ledger.finish(none)
  Survey {
    stretches: stretches.divide(Layout { size, line_count, runs }),
    warnings: found_warnings,
  }
}

fn add_chunk(
  edit ledger: Ledger,
  chunk: Chunk,
  lines: Lines,
  lines_before: Size,
  matcher: Matcher,
) {
  var costs: List<Cost?> = List.filled(matcher.encodings.size, none)
  for first in lines.firsts() {
    start = lines.start_of(first)
    bytes = chunk.bytes[start..lines.end_of(first)]

    // The ASCII that a line begins with is valid in every encoding, and costs nothing.
    matcher.weigh(bytes[first - start..], edit costs)
    place = Place {
      number: lines_before + lines.count_before(first) + 1,
      start: chunk.offset + start,
    }

    ledger.add(place, costs, (encoding, edit out) => {
      for found in backslashes.find(matcher.encodings[encoding].ranges, bytes) {
        out.add(place.number, :false_backslash(Backslash {
          encoding,
          column: found.at + 1,
          character: bytes[found.char_start..found.char_end],
          is_last: bytes[found.at + 1..].all(byte => byte.is_space()),
        }))
      }
    })
  }
}
