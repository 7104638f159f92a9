// The damage test, which looks for what's left of another stamp around a line's whole one.
import ./addresses
import ./colors
import ./stamps { Stamp, Whole, brackets }

pub data Stamped {
  stamp: Stamp,
  text_start: Int,
  looks_joined: Bool = false,  // The line also has text that looks like a damaged stamp.
}

// A counter's label stands apart from letters, so `cpufreq`, `#GP` and `cr3` have none.
fn has_label_at(piece: [u8], label: Str, at: Size) -> Bool {
  require at < piece.size

  piece[at..].starts_with(label)
    and not (piece.get(at - 1) is some(before) and before.is_letter())
    and not (piece.get(at + label.size) is some(after) and after.is_letter())
}

// They have to be in a stamp's order, since disassembly has operands such as `[r1, #4]`.
fn has_two_labels(piece: [u8]) -> Bool {
  var has_cpu = false, has_line = false
  for at in 0..piece.size {
    if has_label_at(piece, "cpu", at) { has_cpu = true }
    if has_label_at(piece, "#", at) {
      if has_cpu { return true }
      has_line = true
    }

    if (has_cpu or has_line) and has_label_at(piece, "r", at) { return true }
  }

  false
}

const digits = ascii_set("0123456789")
const max_announcement_words = 5

fn ends_like_revision(piece: [u8]) -> Bool {
  before_number = piece.trim_end_chars(digits)
  before_number.size < piece.size and before_number.ends_with("r")
}

fn ends_like_announcement(piece: [u8]) -> Bool {
  text = piece.utf8_lossy()
  words = text.words().list()
  for count in 1..=max_announcement_words {
    if stamps.parse_announcement(words.last_items(count)) is not none { return true }
  }

  false
}

fn starts_like_stamp(piece: [u8]) -> Bool { not piece.is_empty() and has_label_at(piece, "cpu", 0) }

// Says whether the text's last byte, a `]`, would end an interval such as `(0x1000, 0x2000]` if the
// color codes weren't there.
fn ends_like_interval(text: [u8]) -> Bool {
  var is_open = false, has_comma = false, at = 0
  while at < text.size - 1 {
    match text[at] {
      '(' => (is_open, has_comma) = (true, false)
      ',' => has_comma = true
      ')' | '[' | ']' => is_open = false
      else => {}
    }

    at = colors.end_of_code(text, at) else (at + 1)
  }

  ends_code = at == text.size
  is_open and has_comma and not ends_code
}

// What may be left of another stamp. Ordinary text has none of these.
data Damage {
  has_stray: Bool = false,             // A `]` closes nothing.
  has_remnant: Bool = false,           // Enough of a stamp is left to recognize.
  has_announcement_end: Bool = false,  // A `]` with no `[` ends an announcement.
}

const escape: u8 = 0x1b

// Tells what's left of another stamp from ordinary text, such as `[cpu1]` or `vmcs[cpu_map[i]]`. A
// piece runs from one bracket to the next.
fn judge_brackets(text: [u8]) -> Damage {
  var unclosed = List<[u8]>()  // The piece after each `[` that's still open.
  var interval_from = 0        // This is just past the last `]` that closed nothing.
  var start = 0, damage = Damage {}
  while start < text.size {
    end = start + text[start..].find_in_or_end(brackets)
    piece = text[start..end]
    is_color_code = text.get(start - 2) == escape and not starts_like_stamp(piece)
    if text.get(start - 1) == '[' and not is_color_code { unclosed.push(piece) }
    if text.get(end) == ']' {
      if has_two_labels(piece) { damage.has_remnant = true }
      if unclosed.pop() is some(first_piece) {
        if has_two_labels(first_piece) { damage.has_remnant = true }
      } else {
        if ends_like_revision(piece) { damage.has_remnant = true }
        if ends_like_announcement(piece) { damage.has_announcement_end = true }
        if not ends_like_interval(text[interval_from..end + 1]) { damage.has_stray = true }
        interval_from = end + 1
      }
    }

    start = end + 1
  }

  if unclosed.any(piece => starts_like_stamp(piece)) { damage.has_remnant = true }
  damage
}

// If other bytes landed inside a stamp, their `]` may have cut its revision or announcement short.
fn may_be_split(stamp: Stamp, text: [u8]) -> Bool {
  stamp.announcement is not none or not (text.starts_with(" ") or text.trim_end().is_empty())
}

// Finds the line's stamp, which may come after a logger's prefix. A line has none if it has two
// whole ones, or if what looks like a damaged stamp may be the rest of the whole one.
pub fn believed_stamp(line: [u8]) -> Stamped? {
  Whole { stamp, start, end } = try stamps.find_whole(line)
  text = line[end..]
  before = judge_brackets(line[..start])
  after = judge_brackets(text)
  if before.has_announcement_end or after.has_announcement_end { return none }

  // A stray `]` may just end a list that took several lines, so it only counts where it could cause
  // a wrong name: in a line with an address, or if the stamp's `]` stands where the first letter of
  // an announcement would.
  may_hide_announcement = line[..end].ends_with(" ]") and not text.starts_with(" ")
  looks_joined = before.has_remnant
    or after.has_remnant
    or (after.has_stray and (may_hide_announcement or addresses.find(text, 0) is not none))
  if looks_joined and (may_be_split(stamp, text) or stamps.find_whole(text) is not none) {
    return none
  }

  Stamped { stamp, text_start: end, looks_joined }
}
