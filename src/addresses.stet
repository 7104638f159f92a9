// Finds the addresses in the text of a console line.

pub data Address { value: u64, start: Int, end: Int }

const word_bytes = ascii_set_where(byte => byte is '0'..='9' | 'a'..='z' | 'A'..='Z' | '_')
const code_parameters = ascii_set("0123456789:;<=>?")

spec fn is_hex_for(digits: [u8], value: Int) -> Bool {
  digits.size > 0
    and (every digit in digits { digit_of(digit) < 16 })
    and value_of_digits(digits, 16) == value
}

// The word is this address, in one of README.md's two forms.
spec fn spells(word: [u8], address: u64) -> Bool {
  if word is ['0', 'x' | 'X', ..] { return is_hex_for(word[2..], address) }
  word.size == 16 and is_hex_for(word, address)
}

// Without 0x, only a full 16 digits count, since a shorter word may be decimal, or English.
fn parse(word: [u8]) -> u64? {
  if word is ['0', 'x' | 'X', ..] { return word[2..].parse_digits_u64(16) }
  if word.size == 16 { word.parse_digits_u64(16) } else { none }
}

// Returns the first word at or after `from` that's an address.
pub fn find(text: [u8], from: Int) -> Address? {
  require 0 <= from <= text.size
  claim never panics
  claim terminates
  claim if result is some(address) {
    from <= address.start < address.end <= text.size
      and spells(text[address.start..address.end], address.value)
  }

  var at = from
  while at < text.size {
    if word_bytes.has(text[at]) {
      start = at
      at = text.skip(start, word_bytes)
      if parse(text[start..at]) is some(value) { return Address { value, start, end: at } }
    } else if text[at..].starts_with("\u{1b}[") {
      // The last byte of a terminal code, such as a color's m, isn't part of the word after it.
      at = text.skip(at + 2, code_parameters)
      if text.get(at) is some('@'..='~') { at += 1 }
    } else {
      at += 1
    }
  }

  none
}
