// Surveys one file: which stretches are in which encoding, and what to warn about.
import ./backslashes
import ./encoding { Cost }
import ./lines { Line }
import ./matcher { Matcher }
import ./settle { Settler, Verdict }
import ./stretches { Stretch }
import ./warnings { Backslash, Warnings }

// Both lists are in the order of the file.
pub data Survey { stretches: List<Stretch>, warnings: Warnings }

pub fn Survey.of(text: [u8], matcher: Matcher) -> Survey {
  layout = lines.find(text)
  verdicts = judge(text, layout.non_ascii, matcher)

  var warnings = Warnings.new()
  for i, line in layout.non_ascii {
    encoding = verdicts[i].encoding else {
      warnings.add(line.number, :no_encoding)
      continue
    }

    bytes = text[line.start..line.end]
    for found in backslashes.find(matcher.encodings[encoding].ranges, bytes) {
      warnings.add(line.number, :false_backslash(Backslash {
        encoding,
        column: found.at + 1,
        character: bytes[found.char_start..found.char_end],
        is_last: bytes[found.at + 1..].all(byte => byte.is_space()),
      }))
    }
  }

  Survey { stretches: stretches.divide(layout, verdicts), warnings }
}

fn judge(text: [u8], non_ascii: [Line], matcher: Matcher) -> List<Verdict> {
  var settler = Settler(matcher.encodings.size)
  var costs: List<Cost?> = List.filled(matcher.encodings.size, none)
  for line in non_ascii {
    // The ASCII that a line begins with is valid in every encoding, and costs nothing.
    matcher.weigh(text[line.first_non_ascii..line.end], edit costs)
    settler.add(costs)
  }

  settler.verdicts()
}
