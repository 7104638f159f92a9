// Recognizes color codes, which is README.md's term for all the terminal codes that it lists.

const escape: u8 = 0x1b
const shift_out: u8 = 0x0e
const shift_in: u8 = 0x0f
const parameter_bytes = ascii_set("0123456789:;<=>?")
const intermediate_bytes = ascii_set_where(byte => byte is ' '..='/')

// Returns the end of a code that starts with ESC `[`, given the position after those.
fn end_of_sequence(text: [u8], from: Size) -> Int {
  require from <= text.size

  parameters_end = text.skip(from, parameter_bytes)
  last = text.skip(parameters_end, intermediate_bytes)
  if text.get(last) is some('@'..='~') { last + 1 } else { parameters_end }
}

// Returns none if no color code starts there.
pub fn end_of_code(text: [u8], start: Size) -> Int? {
  require start <= text.size
  claim if result is some(end) { start < end <= text.size }

  match text[start..] {
    [colors.escape, '[', ..] => end_of_sequence(text, start + 2)
    [colors.escape, '(' | ')', '0'..='9' | 'A'..='Z' | 'a'..='z', ..] => start + 3
    [colors.shift_out | colors.shift_in, ..] => start + 1
    else => none
  }
}

// Says whether the `[` at this position is the one in a code's ESC `[`.
pub fn is_sequence_bracket(text: [u8], at: Size) -> Bool { text.get(at - 1) == escape }
