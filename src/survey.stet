// Surveys one file: which stretches are in which encoding, and what to warn about.
import ./backslashes { FalseBackslash }
import ./encoding { Cost }
import ./lines { Line }
import ./matcher { Matcher }
import ./settle { Settler, Verdict }
import ./stretches { Stretch }

pub type Problem = no_encoding | false_backslash(encoding: Size, FalseBackslash)

pub data Warning { line: Line, problem: Problem }

// Both lists are in the order of the file.
pub data Survey { stretches: List<Stretch>, warnings: List<Warning> }

pub fn Survey.of(text: [u8], matcher: Matcher) -> Survey {
  layout = lines.find(text)
  verdicts = judge(text, layout.non_ascii, matcher)

  var warnings = List<Warning>()
  for i, line in layout.non_ascii {
    encoding = verdicts[i].encoding else {
      warnings.push(Warning { line, problem: :no_encoding })
      continue
    }

    for found in backslashes.find(matcher.encodings[encoding].ranges, text[line.start..line.end]) {
      warnings.push(Warning { line, problem: :false_backslash(encoding, found) })
    }
  }

  Survey { stretches: stretches.divide(layout, verdicts), warnings }
}

fn judge(text: [u8], non_ascii: [Line], matcher: Matcher) -> List<Verdict> {
  var settler = Settler(matcher.encodings.size)
  var costs: List<Cost?> = List.filled(matcher.encodings.size, none)
  for line in non_ascii {
    // The ASCII that a line begins with is valid in every encoding, and costs nothing.
    matcher.weigh(text[line.first_non_ascii..line.end], edit costs)
    settler.add(costs)
  }

  settler.verdicts()
}
