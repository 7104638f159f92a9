fn first(text: Str) -> u64? { find(text, 0)?.value }

expect find("rip=0x1F, rsp=0x20", 0) == Address { value: 0x1f, start: 4, end: 8 }
expect find("rip=0x1F, rsp=0x20", 8) == Address { value: 0x20, start: 14, end: 18 }
expect first("RIP: 0010:[<ffffffff81000010>]") == 0xffff_ffff_8100_0010
expect first("0XFFFFFFFFFFFFFFFF") == u64.max_value()
expect first("\u{1b}[1;31m0x10\u{1b}[0m") == 0x10
expect first("\u{1b}[38:5:196m0x10") == 0x10

test "an address is a whole word that fits in 64 bits" {
  word = each("0x", "0x10g", "a0x10", "irq_0x10", "0x10000000000000000", "deadbeef", "\u{1b}[")
  expect first(word) is none
  expect first("1".repeat(each(15, 17))) is none
}

table Word  | text: Str             | value: u64? {
  short     | "0x1F"                | 0x1f
  padded    | "0X00000000000000001" | 1
  bare      | "ffffffff81000010"    | 0xffff_ffff_8100_0010
  decimal   | "4096"                | none
  suffixed  | "0x10_irq"            | none
  prefixed  | "m0x10"               | none
  too_large | "0x10000000000000000" | none
}

table Separator | text: Str {
  space         | " "
  bracket       | ":[<"
  color         | "\u{1b}[1;31m"
  erase         | "\u{1b}[K"
  arrow         | "→"
}

test "each address in a line is found, and nothing else" (parts: List<(Word, Separator)>) {
  var text = "", expected = List<Address>()
  for (word, separator) in parts {
    if word.value is some(value) {
      expected.push(Address { value, start: text.size, end: text.size + word.text.size })
    }

    text.add("{word.text}{separator.text}")
  }

  var at = 0
  for address in expected {
    expect find(text, at) == address
    at = address.end
  }

  expect find(text, at) is none
}

// These ranges are ECMA-48's.
type Parameter = u8 where 0x30 <= it <= 0x3f
type Final = u8 where 0x40 <= it <= 0x7e

test "an address is found after a terminal code" (parameters: List<Parameter>, final: Final) {
  code = concat(["\u{1b}[", parameters.map(byte => u8(byte)), [u8(final)]])
  expect find(concat([code, "0x10"]), 0)
    == Address { value: 0x10, start: code.size, end: code.size + 4 }
}
