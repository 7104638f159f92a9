// Says what the tests should expect of two lines that ran together.
import ./stamps

pub const joined_note = " [uncertain: two lines may have run together]"

fn is_stamp(inside: [u8]) -> Bool { stamps.find_whole(concat(["[", inside, "]"])) is not none }

// What's left of this stamp loses the other line too, because it's still whole, or has a `]` with
// no `[` that ends an announcement. This only relies on the code to parse a stamp that's alone.
pub fn loses_both(damaged: [u8]) -> Bool {
  (closed, some(_)) = damaged.cut_last(']') else return false
  for part in closed.split(']') {
    if part.cut_last('[') is (_, some(inside)) {
      if is_stamp(inside) { return true }
      continue
    }

    text = part.utf8_lossy()
    words = text.words().list()
    for start in 0..words.size {
      if is_stamp("cpu0 #1 r1 " + words[start..].join(" ")) { return true }
    }
  }

  false
}
