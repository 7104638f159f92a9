// Finds the addresses in the text of a console line, and tells which are return addresses.
import ./colors

pub data Address { value: u64, start: Int, end: Int }

// Text that the console prints before a return address.
pub type Marker = List<u8>

const word_bytes = ascii_set_where(byte => byte is '0'..='9' | 'a'..='z' | 'A'..='Z' | '_')
const separators = ascii_set(" \t,")

spec fn is_hex_for(digits: [u8], value: Int) -> Bool {
  digits.size > 0
    and (every digit in digits { digit_of(digit) < 16 })
    and value_of_digits(digits, 16) == value
}

// The word is this address, in one of README.md's two forms.
spec fn spells(word: [u8], address: u64) -> Bool {
  if word is ['0', 'x' | 'X', ..] { return is_hex_for(word[2..], address) }
  word.size == 16 and is_hex_for(word, address)
}

// Without 0x, only a full 16 digits count, since a shorter word may be decimal, or English.
fn parse(word: [u8]) -> u64? {
  if word is ['0', 'x' | 'X', ..] { return word[2..].parse_digits_u64(16) }
  if word.size == 16 { word.parse_digits_u64(16) } else { none }
}

// Returns the first word at or after `from` that's an address.
pub fn find(text: [u8], from: Int) -> Address? {
  require 0 <= from <= text.size
  claim never panics
  claim terminates
  claim if result is some(address) {
    from <= address.start < address.end <= text.size
      and spells(text[address.start..address.end], address.value)
  }

  var at = from
  while at < text.size {
    if word_bytes.has(text[at]) {
      start = at
      at = text.skip(start, word_bytes)
      if parse(text[start..at]) is some(value) { return Address { value, start, end: at } }
    } else if colors.end_of_code(text, at) is some(end) {
      at = end  // A code's last byte, such as a color's m, isn't part of the word after it.
    } else {
      at += 1
    }
  }

  none
}

// Returns where each of the text's return addresses starts.
pub fn return_starts(text: [u8], markers: [Marker]) -> Set<Int> {
  claim if markers.is_empty() { result.is_empty() }

  var starts = Set<Int>()
  if markers.is_empty() { return starts }

  // For each position, whether an address there would be a return address. Words and terminal codes
  // are stepped over whole, so a marker that starts or ends inside one has no effect.
  var is_marked = List.filled(text.size + 1, false), at = 0
  while at < text.size {
    start = at
    for marker in markers {
      if text[start..].starts_with(marker) { is_marked[start + marker.size] = true }
    }

    if word_bytes.has(text[start]) {
      at = text.skip(start, word_bytes)
      if not is_marked[start] or parse(text[start..at]) is none { continue }
      starts.add(start)
    } else if colors.end_of_code(text, start) is some(end) {
      at = end
    } else {
      at += 1
      if not separators.has(text[start]) { continue }
    }

    if is_marked[start] { is_marked[at] = true }
  }

  starts
}
