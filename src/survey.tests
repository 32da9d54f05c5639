import sim
import ./inputs { japanese }
import ./phrases
import ./plain
import ./report
import ./stretches { Label }
import ./warnings { Problem }

const euc: Label = :encoding(0)
const sjis: Label = :encoding(1)
const utf8: Label = :encoding(2)

// Lines, and the encodings that they're valid in, by position. Only the last is ASCII.
table Piece  | bytes: [u8]        | valid_in: [Bool; 3] {
  euc_words  | phrases.euc_words  | [true, false, false]
  euc_tokyo  | phrases.euc_tokyo  | [true, false, false]
  euc_table  | phrases.euc_table  | [true, true, false]
  sjis_table | phrases.sjis_table | [false, true, false]
  sjis_kana  | phrases.sjis_kana  | [true, true, false]
  sjis_data  | phrases.sjis_data  | [true, true, false]
  utf8_tokyo | "東京"             | [false, true, true]
  utf8_word  | "字"               | [false, false, true]
  damaged    | [0xff, '\\']       | [false, false, false]
  code       | `\n`               | [true, true, true]
}

fn text_of(pieces: [Piece]) -> List<u8> { pieces.flat_map(piece => concat([piece.bytes, "\n"])) }

// The chunks are of any size, from one line to many batches of them.
fn survey_of(text: [u8], matcher: Matcher, assumptions: Assumptions = Assumptions()) -> Survey {
  var surveyor = Surveyor(matcher, sim.one_of([1 << 16, 1 << 16, 1000, 1])), at: Size = 0
  surveyor.survey(matcher, (edit into) => inputs.read(text, edit at, edit into), assumptions)
}

// The label of each line, by the stretches.
fn labels_of(pieces: [Piece], assumed: [Text] = []) -> List<Label> {
  survey_of(text_of(pieces), japanese, Assumptions.parse(assumed, japanese.encodings)).stretches
    .flat_map(stretch => List.filled(stretch.last_line - stretch.first_line + 1, stretch.label))
}

test "frequencies settle a doubtful line that's alone" {
  expect labels_of([:euc_table]) == [euc]
  expect labels_of([:sjis_data]) == [sjis]
  expect labels_of([:utf8_tokyo]) == [utf8]
}

test "neighbors settle a line that frequencies can't" {
  expect labels_of([:sjis_table, :code, :sjis_kana]) == [sjis, sjis, sjis]
  expect labels_of([:sjis_kana, :code, :euc_words]) == [euc, euc, euc]
}

test "a line gets an encoding that it's valid in, whenever there is one" (pieces: List<Piece>) {
  labels = labels_of(pieces)
  expect labels.size == pieces.size
  for i, piece in pieces {
    match labels[i] {
      :encoding(index) => expect piece.valid_in[index]
      :unknown => expect piece is :damaged | :code
      :ascii => expect pieces.all(other => other is :code)
    }
  }
}

test "ASCII lines make no difference, and begin no stretch" (pieces: List<Piece>) {
  labels = labels_of(pieces)
  var without_code = List<Label>()
  for i, piece in pieces {
    if piece is not :code { without_code.push(labels[i]) }
    if piece is :code and i > 0 { expect labels[i] == labels[i - 1] }
  }

  expect without_code == labels_of(pieces.filter(piece => piece is not :code))
}

test "an assumption replaces a guess, and doesn't sway the lines beside it" {
  pieces: List<Piece> = [:sjis_table, :euc_table, :euc_table, :sjis_kana, :sjis_table]
  expect labels_of([:sjis_table, :euc_table, :sjis_table], ["2=EUC-JP"]) == [sjis, euc, sjis]
  expect labels_of([:sjis_kana, :euc_table, :sjis_kana], ["2=Shift_JIS"]) == [euc, sjis, euc]
  expect labels_of(pieces, ["2-3=EUC-JP", "3=Shift_JIS"]) == [sjis, euc, sjis, sjis, sjis]
}

test "an assumption can't move an ASCII line, or one that's invalid in its encoding" {
  expect labels_of([:code, :code], ["1-2=EUC-JP"]) == [:ascii, :ascii]
  expect labels_of([:code, :sjis_table, :code, :damaged, :sjis_data, :code], ["1-5=EUC-JP"])
    == [sjis, sjis, sjis, :unknown, euc, euc]
  expect labels_of([:euc_table], ["1=Shift_JIS", "1=UTF-8"]) == [euc]
}

test "an assumption changes its own valid lines, and tells of its others" (pieces: List<Piece>) {
  first = Sim.below(pieces.size + 1)
  last = first + Sim.below(4)
  index = Sim.below(3)
  guesses = labels_of(pieces)
  value = "{first + 1}-{last + 1}={japanese.encodings[index].name}"
  labels = labels_of(pieces, [value])
  var unmet = List<Unmet>()
  for i, piece in pieces {
    if piece is :code { continue }
    is_overruled = first <= i <= last and piece.valid_in[index]
    expect labels[i] == if is_overruled { :encoding(index) } else { guesses[i] }
    if first <= i <= last and not is_overruled {
      unmet.push(Unmet { line_number: i + 1, encoding: index })
    }
  }

  assumptions = Assumptions.parse([value], japanese.encodings)
  expect survey_of(text_of(pieces), japanese, assumptions).unmet == unmet
}

test "the stretches of any bytes, end to end, are those bytes" (text: List<u8>) {
  expect survey_of(text, japanese).stretches.flat_map(s => copy text[s.start..s.end]) == text
}

test "only false backslashes and unknown lines get warnings" (pieces: List<Piece>) {
  var expected = List<Text>(), warnings = List<Text>()
  for i, piece in pieces {
    if piece is :damaged { expected.push("{i + 1} {Problem.no_encoding}") }
    if piece is :sjis_table {
      found = Backslash { encoding: 1, column: 2, character: phrases.table_char, is_last: false }
      expected.push("{i + 1} {Problem.false_backslash(found)}")
    }
  }

  survey_of(text_of(pieces), japanese)
    .each_warning((line_number, problem) => { warnings.push("{line_number} {problem}") })

  expect warnings == expected
}

fn survey_in_parts(text: [u8], matcher: Matcher, part_size: Size) -> Survey {
  var surveyor = Surveyor(matcher, sim.one_of([1 << 16, 100, 1]))
  Survey.join(text.size, List.filled_by(text.size.ceil_div(part_size), i => {
    surveyor.survey_part(matcher, i * part_size, (i + 1) * part_size, (offset, edit into) => {
      var at = offset
      inputs.read(text, edit at, edit into)
    })
  }))
}

fn report_of(found: Survey, matcher: Matcher) -> Text {
  var out = List<u8>()
  report.add(edit out, "f", found, matcher.encodings, (edit _) => {})
  out.into_text_lossy()
}

// Surveys the text whole, and in up to five parts, and then with some assumptions.
fn expect_plain_report(text: [u8], matcher: Matcher) {
  expected = plain.report("f", text, matcher.encodings)
  expect report_of(survey_of(text, matcher), matcher) == expected

  part_size = 1 + text.size / 5 + Sim.below(1 + text.size / 3)
  expect report_of(survey_in_parts(text, matcher, part_size), matcher) == expected

  (assumed, assumptions) = inputs.any_assumptions(text, matcher.encodings)
  expect report_of(survey_of(text, matcher, assumptions), matcher)
    == plain.report("f", text, matcher.encodings, assumed)
}

type FewPieces = List<Piece> where it.size <= 8

test "a file may be cut into parts at every byte" (pieces: FewPieces) {
  text = pieces.flat_map(piece => {
    concat([sim.one_of(["", "a"]), piece.bytes, sim.one_of(["\n", "\r\n", "\r"])])
  })

  expect report_of(survey_in_parts(text, japanese, sim.one_of([1, 2, 7])), japanese)
    == plain.report("f", text, japanese.encodings)
}

test "a part finds a line that starts at its last byte, just after a CR" {
  text = concat(["abc\r", phrases.sjis_table, "\n"])
  var surveyor = Surveyor(japanese, 1), at: Size = 0
  part =
    surveyor.survey_part(japanese, 1, 5, (_, edit into) => inputs.read(text, edit at, edit into))
  expect (part.start, part.end, part.line_count) == (4, 9, 1)
}

test "whole batches of lines are counted and warned of" {
  text = text_of(List.filled(each(63, 64, 65, 129), each(Piece.sjis_table, :euc_table, :damaged)))
  var surveyor = Surveyor(japanese), at: Size = 0
  found = surveyor.survey(japanese, (edit into) => inputs.read(text, edit at, edit into))
  expect report_of(found, japanese) == plain.report("f", text, japanese.encodings)
}

test "agrees with the plain version on real Japanese" (line_count: u8) {
  expect_plain_report(inputs.any_japanese_file(line_count), japanese)
}

test "agrees with the plain version in any encodings" (count: u8, line_count: u8) {
  (models, encodings) = inputs.any_encodings(1 + Int(count % 7))
  text = inputs.any_file(line_count / 2, models.size, (index, char_count) => {
    inputs.any_valid_text(models[index], char_count)
  })

  expect_plain_report(text, Matcher(encodings))
}

test "agrees with the plain version on files that are UTF-8, or nearly" (line_count: u8) {
  (text, encodings) = inputs.any_nearly_utf8_file(line_count)
  expect_plain_report(text, Matcher(encodings))
}

test "agrees with the plain version on any bytes" (text: List<u8>) {
  expect_plain_report(text, japanese)
}

test "parts of a file that changed between them are found not to meet" {
  before = text_of([:sjis_table, :sjis_table, :sjis_table])
  after = text_of([:sjis_table, :sjis_data, :sjis_table])
  var surveyor = Surveyor(japanese)
  parts = [(before, 0, 5), (after, 5, 15)].map(((text, start, end)) => {
    surveyor.survey_part(japanese, start, end, (offset, edit into) => {
      var at = offset
      inputs.read(text, edit at, edit into)
    })
  })

  expect parts.map(part => (part.start, part.end)) == [(0, 5), (10, 15)]
  expect not cover(parts, 15)
}

test "a part that's inside one long line reads little of it" {
  text = List.filled(100_000, u8(0xb1))
  var surveyor = Surveyor(japanese), at: Size = 999
  part = surveyor.survey_part(
    japanese,
    1000,
    2000,
    (_, edit into) => inputs.read(text, edit at, edit into),
  )
  expect part.start == part.end and at <= 2000 + look_ahead
}
