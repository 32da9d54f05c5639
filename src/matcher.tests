import sim
import ./inputs { Form, any_encodings, any_valid_text, encoding_of }

// A plain decoder that shares nothing with the program.
fn decodes(forms: [Form], line: [u8]) -> Bool {
  first = line.first() else return true
  if first < 0x80 { return decodes(forms, line[1..]) }
  forms.any(form => begins_with(line, form) and decodes(forms, line[form.size..]))
}

fn begins_with(line: [u8], form: Form) -> Bool {
  line.size >= form.size and every i, (low, high) in form { low <= line[i] <= high }
}

// Tests the lines, and returns each one's costs.
fn costs_of(matcher: Matcher, all_lines: [List<u8>]) -> List<List<Cost?>> {
  text = all_lines.flat_map(line => line + ['\n'])
  var lines = Lines(), batch = Batch(matcher)
  var found = List<List<Cost?>>()
  _ = inputs.each_chunk(text, 1 << 16, 1 << 20, chunk => {
    lines.find(chunk)

    // With several batches, the lines of one mustn't show through in the next.
    for firsts in lines.firsts().chunks(sim.one_of([7, batch_size])) {
      batch.test(matcher, chunk, lines, firsts)
      for i in 0..firsts.size {
        var costs: List<Cost?> = List.filled(matcher.encodings.size, some(12_345))
        batch.costs(i, edit costs)
        found.push(costs)
      }
    }
  })

  found
}

// Each encoding is given twice, so that every valid line is doubtful, and is weighed.
fn expect_plain_costs(encodings: List<Encoding>, all_lines: [List<u8>]) {
  twice = encodings + encodings
  expect costs_of(Matcher(twice), all_lines)
    == all_lines.map(line => twice.map(encoding => encoding.weigh(line)))
}

test "validity and costs match a plain decoder's, for any encodings" (count: u8) {
  (models, encodings) = any_encodings(1 + Int(count % 6))
  all_lines = List
    .filled_by(20, _ => {
      var line = any_valid_text(sim.one_of(models), sim.one_of([1, 2, 5, 30, 120]))
      match Sim.below(3) {
        0 => line[Sim.below(line.size)] = u8(0x7b + Sim.below(24))
        1 => line.truncate(Sim.below(line.size))
        else => {}
      }

      line
    })
    .filter(line => not line.is_ascii())

  expect costs_of(Matcher(encodings), all_lines).map(costs => costs.map(cost => cost is not none))
    == all_lines.map(line => models.map(forms => decodes(forms, line)))
  expect_plain_costs(encodings, all_lines)
}

// Has one character, of `size` bytes.
fn one_long_character(size: Size) -> Encoding {
  encoding_of("long", [List.filled(size, (0x80, 0x80))], List.filled(size, u8(0x80)))
}

test "there may be several banks, and characters of any size" {
  sizes: List<Size> = [8, 15, 16, 7, 2, 1, 3, 65]
  matcher = Matcher(sizes.map(size => one_long_character(size)))
  expect matcher.banks.size == 3

  lengths = List.filled_by(135, i => i + 1)
  costs = costs_of(matcher, lengths.map(length => List.filled(length, u8(0x80))))
  expect costs.map(of_line => of_line.map(cost => cost is not none))
    == lengths.map(length => sizes.map(size => length % size == 0))
}

test "each kind of character may lie across the end of a window, whole or cut off" {
  // These are a single, a pair, a triple, a pair with an ASCII byte and an unusual character.
  forms: List<Form> = [
    [(0x80, 0x81)],
    [(0x82, 0x83), (0x5c, 0x83)],
    [(0x84, 0x85), (0x5c, 0x83), (0x5c, 0x83)],
    [(0x86, 0x86), (0x80, 0x80)],
  ]

  chars: List<List<u8>> = [[0x80], [0x82, 0x82], [0x84, 0x82, 0x80], [0x83, '\\'], [0x86, 0x80]]
  encoding = encoding_of("mixed", forms, concat([chars.flatten(), [0x81, 0x81, 0x81]]))
  before = each(chars)
  var all_lines = List<List<u8>>()
  for start in 58..=65 {
    padding = List.filled(start - 1 - before.size, u8('a'))
    for char in chars {
      line = concat([[0x81], padding, before, char])
      all_lines.extend([line, line + [0x81], copy line[..line.size - 1]])
    }
  }

  expect_plain_costs([encoding], all_lines)
}

test "a long line's cost doesn't wrap" {
  encoding = encoding_of("pairs", [[(0x80, 0x81), (0x40, 0x40)]], [0x80, 0x40])
  rare_cost = Int(encoding.cost(:first, 0x81))
  expect rare_cost * 10_000 > 1 << 16
  line = List.filled_by(20_000, i => if i % 2 == 0 { u8(0x81) } else { 0x40 })
  expect costs_of(Matcher([encoding, encoding]), [line])
    == [List.filled(2, some(rare_cost * 10_000))]
}
