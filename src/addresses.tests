import ./runners { returns }

fn first(text: Str) -> u64? { find(text, 0)?.value }

expect find("rip=0x1F, rsp=0x20", 0) == Address { value: 0x1f, start: 4, end: 8 }
expect find("rip=0x1F, rsp=0x20", 8) == Address { value: 0x20, start: 14, end: 18 }
expect first("RIP: 0010:[<ffffffff81000010>]") == 0xffff_ffff_8100_0010
expect first("0XFFFFFFFFFFFFFFFF") == u64.max_value()

test "an address is a whole word that fits in 64 bits" {
  word = each("0x", "0x10g", "a0x10", "irq_0x10", "0x10000000000000000", "deadbeef", "\u{1b}[")
  expect first(word) is none
  expect first("1".repeat(each(15, 17))) is none
}

table Word  | text: Str             | value: u64? {
  short     | "0x1F"                | 0x1f
  padded    | "0X00000000000000001" | 1
  bare      | "ffffffff81000010"    | 0xffff_ffff_8100_0010
  decimal   | "4096"                | none
  suffixed  | "0x10_irq"            | none
  prefixed  | "m0x10"               | none
  too_large | "0x10000000000000000" | none
}

table Separator | text: Str {
  space         | " "
  bracket       | ":[<"
  color         | "\u{1b}[1;31m"
  erase         | "\u{1b}[K"
  arrow         | "→"
}

test "each address in a line is found, and nothing else" (parts: List<(Word, Separator)>) {
  var text = "", expected = List<Address>()
  for (word, separator) in parts {
    if word.value is some(value) {
      expected.push(Address { value, start: text.size, end: text.size + word.text.size })
    }

    text.add("{word.text}{separator.text}")
  }

  var at = 0
  for address in expected {
    expect find(text, at) == address
    at = address.end
  }

  expect find(text, at) is none
}

expect returns("0x1 bt: 0x2,\t0x0 , 0x3 sp 0x4 lr=0x5; 0x6", ["lr=", "bt:"]) == [2, 0, 3, 5]
expect returns("elr=0x1 _lr=0x2 LR=0x3 lr=none 0x4 (lr=0x5)", ["lr="]) == [5]
expect returns("ip[<0x1>] [<0x2>] 0x3", ["[<"]) == [1, 2]
expect returns("from 0x1 fromage 0x2 from0x3", ["from", "0"]) == [1]
expect returns("lr=0x1", []).is_empty()

test "a marker may hold separators or an address, or overlap another" {
  expect returns("by 0x1; by,  0x2; by0x3", ["by, "]) == [2]
  expect returns("0x9:0x2 0x8:0x1", ["0x8:"]) == [1]
  expect returns("<<<0x1", ["<<"]) == [1]
  expect returns("a b 0x1 a 0x2", each(["a b", "a"], ["a", "a b"])) == [1, 2]
}

table Piece | text: Str     | is_word: Bool {
  address   | "0x1"         | true
  letter    | "g"           | true
  label     | "lr"          | true
  equals    | "="           | false
  space     | " "           | false
  tab       | "\t"          | false
  comma     | ","           | false
  color     | "\u{1b}[1;3m" | false
}

fn text_of(pieces: [Piece]) -> Text { pieces.map(piece => piece.text).join("") }

fn splits_word(pieces: [Piece], at: Int) -> Bool {
  pieces.get(at - 1)?.is_word == true and pieces.get(at)?.is_word == true
}

// Follows README.md's rule backward from the piece at this position.
fn is_return_address(pieces: [Piece], at: Int, markers: [List<Piece>]) -> Bool {
  if pieces.get(at) != :address or splits_word(pieces, at) or splits_word(pieces, at + 1) {
    return false
  }

  for end in reverse 1..at + 1 {
    for marker in markers {
      start = end - marker.size
      if start >= 0 and pieces[start..end] == marker and not splits_word(pieces, start) {
        return true
      }
    }

    if pieces[end - 1] is not :space | :tab | :comma | :color {
      return is_return_address(pieces, end - 1, markers)
    }
  }

  false
}

type ShortMarker = List<Piece> where 1 <= it.size <= 3

test "the return addresses are those that a plain search finds" (
  drawn: List<ShortMarker>,
  parts: List<(List<Piece>, u8)>,
) {
  // Each part ends with a marker or a space, and then an address.
  markers: List<List<Piece>> = drawn.first_items(3).map(marker => copy marker[..])
  var pieces = List<Piece>()
  for (filler, choice) in parts {
    pieces.extend(filler.first_items(3))
    pieces.extend(markers.get(Int(choice) % 4) else [:space])
    pieces.extend(filler.last_items(Int(choice) / 4 % 3))
    pieces.push(:address)
  }

  var expected = Set<Int>()
  for at in 0..pieces.size {
    if is_return_address(pieces, at, markers) { expected.add(text_of(pieces[..at]).size) }
  }

  expect return_starts(text_of(pieces), markers.map(marker => text_of(marker).into_bytes()))
    == expected
}
