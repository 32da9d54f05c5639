// Encodings and files for the tests: real ones, and generated ones.
import sim
import ./assumptions { Assumptions }
import ./buffer { Buffer, Chunk }
import ./encoding { Encoding }
import ./mapping { Mapping }
import ./matcher { Matcher }
import ./plain { Assumed }
import ./ranges { Ranges }

pub const supplied = embed "../encodings/"

fn supplied_file(name: Str) -> List<u8> {
  copy (supplied.first_where(file => file.0 == name) else panic("it's in encodings/")).1
}

pub const japanese = Matcher(["EUC-JP", "Shift_JIS", "UTF-8"].map(name => {
  Encoding.learn(name, Ranges.parse(supplied_file("{name}.ranges")), supplied_file("{name}.sample"))
}))

pub const japanese_mappings: List<Mapping> = [
  Mapping.parse(supplied_file("EUC-JP.map"), japanese.encodings[0].ranges),
  Mapping.parse(supplied_file("Shift_JIS.map"), japanese.encodings[1].ranges),
  Mapping.implied_by("UTF-8"),
]

// A ranges file with two forms, for the tests that parse their own.
pub const shift_jis = "A1-DF\n81-9F,E0-FC 40-7E,80-FC"

// The characters of each supplied sample, without its line endings.
const sample_chars = japanese.encodings.map(encoding => chars_of(encoding))

fn chars_of(encoding: Encoding) -> List<List<u8>> {
  sample = supplied_file("{encoding.name}.sample")
  var chars = List<List<u8>>(), at: Size = 0
  while at < sample.size {
    size = encoding.ranges.char_size(sample, at) else panic("a sample is valid")
    if sample[at] != '\n' { chars.push(copy sample[at..at + size]) }
    at += size
  }

  chars
}

// For each supplied encoding, characters that have a 5C, are of a rarer form, or are doubtful.
const odd_chars: List<List<List<u8>>> = [
  [[0x8e, 0xb1], [0x8f, 0xb0, 0xa1], [0xb6, 0xc5], [0xc3, 0xa9]],
  [[0x95, '\\'], [0x83, '\\'], [0xb6], [0xb6, 0xc5], [0x8e, 0xa6], [0xe0, 0xa1]],
  [[0xc3, 0xa9], [0xe0, 0xa4, 0x85], [0xed, 0x95, 0x9c], [0xf0, 0x9f, 0x98, 0x80]],
]

// A file in the supplied encodings, with runs of real Japanese.
pub fn any_japanese_file(line_count: Int) -> List<u8> {
  any_file(
    line_count,
    japanese.encodings.size,
    (index, count) => any_japanese_chars(index, count).flatten(),
  )
}

pub fn any_japanese_chars(encoding: Size, count: Int) -> List<List<u8>> {
  from = Sim.below(sample_chars[encoding].size - count)
  var chars = copy sample_chars[encoding][from..from + count]
  for _ in 0..sim.one_of([0, 0, 0, 1, 1, 4]) {
    chars[sim.one_of([count - 1, Sim.below(count)])] = sim.one_of(odd_chars[encoding])
  }

  chars
}

// The model of an encoding. A form has the lowest and the highest value of each of its bytes.
pub type Form = List<(Int, Int)>

pub fn encoding_of(name: Str, forms: [Form], sample: [u8]) -> Encoding {
  source = forms.map(form => form.map(((low, high)) => "{low.hex(2)}-{high.hex(2)}").join(" "))
  Encoding.learn(name, Ranges.parse(source.join("\n")), sample)
}

// The ranges are drawn from a few bytes, so that encodings often accept each other's lines. As in
// real encodings, most characters are short, and most following bytes are from the same range.
pub fn any_forms() -> List<Form> {
  usual = any_following()
  var forms = List<Form>()
  for i in 0..1 + Sim.below(8) {
    var form: Form = [(0x80 + 2 * i, 0x80 + 2 * i + Sim.below(2))]
    for _ in 0..sim.one_of([0, 1, 1, 1, 2, 2, Sim.below(6)]) {
      form.push(if Sim.below(8) == 0 { any_following() } else { usual })
    }

    forms.push(form)
  }

  forms
}

fn any_following() -> (Int, Int) {
  if Sim.below(4) == 0 {
    return sim.one_of([(0x5b, 0x5d), (0x5c, 0x86), (0x20, 0x21)])
  }

  low = 0x7c + Sim.below(12)
  (low, low + Sim.below(12))
}

pub fn any_valid_text(forms: [Form], char_count: Int) -> List<u8> {
  var text = List<u8>()
  for _ in 0..char_count {
    if Sim.below(4) == 0 { text.push(sim.one_of([u8(0x7f), 0x7f, '\\', ' '])) }
    for (low, high) in sim.one_of(forms) { text.push(u8(low + Sim.below(high - low + 1))) }
  }

  text
}

// Some of these may be the same, so that there are ties. One may be named UTF-8, whatever its
// forms.
pub fn any_encodings(count: Int, utf8: Int = -1) -> (List<List<Form>>, List<Encoding>) {
  var models = List<List<Form>>(), encodings = List<Encoding>()
  for i in 0..count {
    models.push(if i > 0 and Sim.below(4) == 0 { sim.one_of(models) } else { any_forms() })
    name = if i == utf8 { "UTF-8" } else { "e{i}" }
    encodings.push(encoding_of(name, models[i], any_valid_text(models[i], sim.one_of([1, 9]))))
  }

  (models, encodings)
}

// Has runs of lines in each encoding, ASCII lines, damaged lines and every kind of ending.
pub fn any_file(line_count: Int, encoding_count: Int, words: fn(Int, Int) -> List<u8>) -> List<u8> {
  run_size = sim.one_of([1, 4, 100])
  var text = List<u8>(), index = Sim.below(encoding_count)
  for _ in 0..line_count {
    if Sim.below(run_size) == 0 { index = Sim.below(encoding_count) }
    text.grow_by(sim.one_of([0, 0, 3, Sim.below(140)]), 'a')
    if Sim.below(4) > 0 {
      var line = words(index, sim.one_of([1, 1, 2, 2, 5, 5, 20 + Sim.below(14), 70]))
      match Sim.below(24) {
        0 => line[Sim.below(line.size)] = u8(0x7b + Sim.below(0x85))
        1 => line.truncate(line.size - 1)
        else => {}
      }

      text.extend(line)
    }

    text.extend(sim.one_of(["", "", "", " \t", "\\n", "\u{0}\u{b}\u{c}"]))
    text.extend(sim.one_of(["\n", "\r\n", "\r"]))
  }

  text.truncate(max(text.size - Sim.below(3), 0))
  text
}

// Some encodings, and a file whose lines are all valid in the one named UTF-8, or all but one.
pub fn any_nearly_utf8_file(line_count: Int) -> (List<u8>, List<Encoding>) {
  count = 2 + Sim.below(3)
  utf8 = Sim.below(count)
  (models, encodings) = any_encodings(count, utf8)
  text = any_file(line_count, count, (index, char_count) => {
    any_valid_text(models[sim.one_of([index, utf8])], char_count)
  })

  spared = 1 + Sim.below(line_count + 1)
  kept = plain.lines_of(text).filter(line => {
    line.number == spared or encodings[utf8].weigh(text[line.start..line.end]) is not none
  })

  (kept.flat_map(line => copy text[line.start..line.end]), encodings)
}

// A line of real UTF-8. The letters and signs of two bytes are often valid in the others too.
pub fn any_utf8_line() -> Text {
  var line = "// "
  for _ in 0..sim.one_of([0, 1, 1, 1, 2, 5]) {
    low = sim.one_of([0xa0, 0xa0, 0xe0, 0x3b0, 0x3040, 0x6760, 0xe000, 0x80 + Sim.below(0x10ff60)])
    if Char.of(u32(low + Sim.below(32))) is some(char) { line.push_char(char) }
    line.add(sim.one_of(["", "", "C", "\\"]))
  }

  line
}

// A few ranges of the text's lines, which may overlap or go past its end, and what they parse to.
pub fn any_assumptions(text: [u8], encodings: [Encoding]) -> (List<Assumed>, Assumptions) {
  line_count = plain.lines_of(text).size
  assumed = List.filled_by(1 + Sim.below(5), _ => {
    first = 1 + Sim.below(line_count + 1)
    last = first + sim.one_of([0, 0, 1, Sim.below(line_count + 1)])
    Assumed { first, last, encoding: Sim.below(encodings.size) }
  })

  values = assumed.map(each => "{each.first}-{each.last}={encodings[each.encoding].name}")
  (assumed, Assumptions.parse(values, encodings))
}

// Reads the next bytes of a text, as from a pipe that gives at most `limit` at a time.
pub fn read(text: [u8], edit at: Size, edit into: [u8], limit: Size = 1 << 20) -> Size {
  piece = text[at..].first_items(min(into.size, limit))
  into[..piece.size].copy_from(piece)
  at += piece.size
  piece.size
}

// Visits the text's chunks, and returns the offset that reading reached.
pub fn each_chunk(text: [u8], read_size: Size, limit: Size, visit: fn(Chunk)) -> Size {
  var buffer = Buffer(read_size), at: Size = 0
  while not buffer.is_done() {
    buffer.advance(none, (edit into) => read(text, edit at, edit into, limit))
    if buffer.chunk().size > 0 { visit(buffer.chunk()) }
  }

  buffer.reached()
}
