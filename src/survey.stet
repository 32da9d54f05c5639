// Surveys one file: which stretches are in which encoding, and what to warn about.
import ./backslashes
import ./encoding { Cost }
import ./ledger { Ledger }
import ./lines
import ./matcher { Matcher }
import ./stretches { Layout, Place, Stretch }
import ./warnings { Backslash, Warnings }

// Both lists are in the order of the file.
pub data Survey { stretches: List<Stretch>, warnings: Warnings }

pub fn Survey.of(text: [u8], matcher: Matcher) -> Survey {
  layout = lines.find(text)
  var ledger = Ledger(matcher.encodings.size)
  var costs: List<Cost?> = List.filled(matcher.encodings.size, none)
  for line in layout.non_ascii {
    // The ASCII that a line begins with is valid in every encoding, and costs nothing.
    matcher.weigh(text[line.first_non_ascii..line.end], edit costs)
    bytes = text[line.start..line.end]
    ledger.add(Place { number: line.number, start: line.start }, costs, (encoding, edit out) => {
      for found in backslashes.find(matcher.encodings[encoding].ranges, bytes) {
        out.add(line.number, :false_backslash(Backslash {
          encoding,
          column: found.at + 1,
          character: bytes[found.char_start..found.char_end],
          is_last: bytes[found.at + 1..].all(byte => byte.is_space()),
        }))
      }
    })
  }

  (runs, found_warnings) = ledger.finish(none)
  whole = Layout { size: text.size, line_count: layout.line_count, runs }
  Survey { stretches: stretches.divide(whole), warnings: found_warnings }
}
