import sim

// The model of an encoding. A form has the lowest and the highest value of each of its bytes.
type Form = List<(Int, Int)>

// A plain decoder that shares nothing with the program.
fn decodes(forms: [Form], line: [u8]) -> Bool {
  first = line.first() else return true
  if first < 0x80 { return decodes(forms, line[1..]) }
  forms.any(form => begins_with(line, form) and decodes(forms, line[form.size..]))
}

fn begins_with(line: [u8], form: Form) -> Bool {
  line.size >= form.size and every i, (low, high) in form { low <= line[i] <= high }
}

fn encoding_of(forms: [Form], sample: [u8]) -> Encoding {
  source = forms.map(form => form.map(((low, high)) => "{low.hex(2)}-{high.hex(2)}").join(" "))
  Encoding.learn("test", Ranges.parse(source.join("\n")), sample)
}

fn costs_of(matcher: Matcher, line: [u8]) -> List<Cost?> {
  // These stand for the line before, which mustn't show through.
  var costs: List<Cost?> = List.filled(matcher.encodings.size, some(12_345))
  matcher.weigh(line, edit costs)
  costs
}

// The ranges are drawn from a few bytes, so that encodings often accept each other's lines.
fn any_forms() -> List<Form> {
  var forms = List<Form>()
  for i in 0..1 + Sim.below(8) {
    var form: Form = [(0x80 + 2 * i, 0x80 + 2 * i + Sim.below(2))]
    for _ in 0..Sim.below(6) {
      low = 0x7c + Sim.below(12)
      form.push((low, low + Sim.below(12)))
    }

    forms.push(form)
  }

  forms
}

fn any_valid_text(forms: [Form], char_count: Int) -> List<u8> {
  var text = List<u8>()
  for _ in 0..char_count {
    if Sim.below(4) == 0 { text.push(0x7f) }
    for (low, high) in sim.one_of(forms) { text.push(u8(low + Sim.below(high - low + 1))) }
  }

  text
}

test "validity and costs match a plain decoder's, for any encodings" (count: u8) {
  models = List.filled_by(1 + Int(count % 6), _ => any_forms())
  matcher = Matcher(models.map(forms => encoding_of(forms, any_valid_text(forms, 9))))
  for _ in 0..20 {
    var line = any_valid_text(sim.one_of(models), sim.one_of([1, 2, 5, 120]))
    match Sim.below(3) {
      0 => line[Sim.below(line.size)] = u8(0x7b + Sim.below(24))
      1 => line.truncate(Sim.below(line.size))
      else => {}
    }

    costs = costs_of(matcher, line)
    expect costs.map(cost => cost is not none) == models.map(forms => decodes(forms, line))
    expect costs == matcher.encodings.map(encoding => encoding.weigh(line))
  }
}

// Has one character, of `size` bytes, and so that many states.
fn one_long_character(size: Size) -> Encoding {
  encoding_of([List.filled(size, (0x80, 0x80))], List.filled(size, u8(0x80)))
}

test "banks are filled to their last state, and a larger encoding goes to the plain decoder" {
  sizes: List<Size> = [8, 15, 16, 7, 2]
  matcher = Matcher(sizes.map(size => one_long_character(size)))
  expect matcher.banks.map(bank => bank.states_used) == [16, 16, 3]
  expect matcher.too_intricate == [2]

  length = each(0..=32)
  expect costs_of(matcher, List.filled(length, u8(0x80))).map(cost => cost is not none)
    == sizes.map(size => length % size == 0)
}

test "a long line's cost doesn't wrap" {
  matcher = Matcher([encoding_of([[(0x80, 0x81), (0x40, 0x40)]], [0x80, 0x40])])
  rare_cost = Int(matcher.encodings[0].cost(:first, 0x81))
  expect rare_cost * 10_000 > 1 << 16
  expect costs_of(matcher, List.filled_by(20_000, i => if i % 2 == 0 { u8(0x81) } else { 0x40 }))
    == [some(rare_cost * 10_000)]
}
