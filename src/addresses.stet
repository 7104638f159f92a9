// Finds the addresses in the text of a console line, and tells which are return addresses.
import ./colors

pub data Address { value: u64, start: Int, end: Int }

// Text that the console prints before a return address.
pub type Marker = List<u8>

const word_bytes = ascii_set_where(byte => byte is '0'..='9' | 'a'..='z' | 'A'..='Z' | '_')
const separators = ascii_set(" \t,")

spec fn is_hex_for(digits: [u8], value: Int) -> Bool {
  digits.size > 0
    and (every digit in digits { digit_of(digit) < 16 })
    and value_of_digits(digits, 16) == value
}

// The word is this address, in one of README.md's two forms.
spec fn spells(word: [u8], address: u64) -> Bool {
  if word is ['0', 'x' | 'X', ..] { return is_hex_for(word[2..], address) }
  word.size == 16 and is_hex_for(word, address)
}

// Without 0x, only a full 16 digits count, since a shorter word may be decimal, or English.
fn parse(word: [u8]) -> u64? {
  if word is ['0', 'x' | 'X', ..] { return word[2..].parse_digits_u64(16) }
  if word.size == 16 { word.parse_digits_u64(16) } else { none }
}

type TokenKind = word | color_code | other_byte
data Token { kind: TokenKind, end: Int }

// Text is read a token at a time, so that nothing is found partway through a word or a color code,
// and a code's last byte, such as a color's m, isn't part of the word after it.
fn token_at(text: [u8], start: Size) -> Token {
  require start < text.size
  claim start < result.end <= text.size

  if word_bytes.has(text[start]) {
    return Token { kind: :word, end: text.skip(start, word_bytes) }
  }

  if colors.end_of_code(text, start) is some(end) { return Token { kind: :color_code, end } }
  Token { kind: :other_byte, end: start + 1 }
}

// Returns the first word at or after `from` that's an address.
pub fn find(text: [u8], from: Int) -> Address? {
  require 0 <= from <= text.size
  claim never panics
  claim terminates
  claim if result is some(address) {
    from <= address.start < address.end <= text.size
      and spells(text[address.start..address.end], address.value)
  }

  var start = from
  while start < text.size {
    Token { kind, end } = token_at(text, start)
    if kind == :word and parse(text[start..end]) is some(value) {
      return Address { value, start, end }
    }

    start = end
  }

  none
}

// A marker's mark carries past color codes, separators and return addresses, and nothing else.
fn carries_mark(kind: TokenKind, token: [u8]) -> Bool {
  require not token.is_empty()

  match kind {
    :color_code => true
    :other_byte => separators.has(token[0])
    :word => parse(token) is not none
  }
}

// Returns where each of the text's return addresses starts.
pub fn return_starts(text: [u8], markers: [Marker]) -> Set<Int> {
  claim if markers.is_empty() { result.is_empty() }

  var starts = Set<Int>()
  if markers.is_empty() { return starts }

  // For each position, whether an address there would be a return address. Only a token's start is
  // looked at, so a marker that starts or ends inside a word or a color code has no effect.
  var is_marked = List.filled(text.size + 1, false), start = 0
  while start < text.size {
    for marker in markers {
      if text[start..].starts_with(marker) { is_marked[start + marker.size] = true }
    }

    Token { kind, end } = token_at(text, start)
    if is_marked[start] and carries_mark(kind, text[start..end]) {
      is_marked[end] = true
      if kind == :word { starts.add(start) }  // The only words that carry a mark are addresses.
    }

    start = end
  }

  starts
}
