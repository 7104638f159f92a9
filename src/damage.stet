// The damage test, which looks for what's left of another stamp around a line's whole one. Two
// lines may then have run together. NOTES.md gives the test in words.
import ./addresses
import ./colors
import ./stamps { Stamp, Whole, brackets }

pub data Stamped {
  stamp: Stamp,
  text_start: Int,
  looks_joined: Bool = false,  // The line also has text that looks like a damaged stamp.
}

// A counter's label stands apart from letters, so `cpufreq`, `#GP` and `cr3` have none.
fn has_label_at(piece: [u8], label: Str, at: Size) -> Bool {
  require at < piece.size

  piece[at..].starts_with(label)
    and not (piece.get(at - 1) is some(before) and before.is_letter())
    and not (piece.get(at + label.size) is some(after) and after.is_letter())
}

// They have to be in a stamp's order, since disassembly has operands such as `[r1, #4]`.
fn has_two_labels(piece: [u8]) -> Bool {
  var has_cpu = false, has_line = false
  for at in 0..piece.size {
    if has_label_at(piece, "cpu", at) { has_cpu = true }
    if has_label_at(piece, "#", at) {
      if has_cpu { return true }
      has_line = true
    }

    if (has_cpu or has_line) and has_label_at(piece, "r", at) { return true }
  }

  false
}

const digits = ascii_set("0123456789")
const max_announcement_words = 5

fn ends_like_revision(piece: [u8]) -> Bool {
  before_number = piece.trim_end_chars(digits)
  before_number.size < piece.size and before_number.ends_with("r")
}

fn ends_like_announcement(piece: [u8]) -> Bool {
  text = piece.utf8_lossy()
  words = text.words().list()
  for count in 1..=max_announcement_words {
    if stamps.parse_announcement(words.last_items(count)) is not none { return true }
  }

  false
}

fn starts_like_stamp(piece: [u8]) -> Bool { not piece.is_empty() and has_label_at(piece, "cpu", 0) }

// Says whether the text's last byte, a `]`, would end an interval such as `(0x1000, 0x2000]` if the
// color codes weren't there. Only this part of the test steps over codes, since an interval's
// numbers may be colored, and a code's own `[`, `(` or `,` is no part of the interval.
fn ends_like_interval(text: [u8]) -> Bool {
  var is_open = false, has_comma = false, at = 0
  while at < text.size - 1 {
    match text[at] {
      '(' => (is_open, has_comma) = (true, false)
      ',' => has_comma = true
      ')' | '[' | ']' => is_open = false
      else => {}
    }

    at = colors.end_of_code(text, at) else (at + 1)
  }

  // The loop only steps past the `]` if that's a code's last byte, as in ESC `[9;0]`. Those bytes
  // are also what's left when the end of a lost stamp cuts off a color, so they end no interval.
  is_last_byte_of_code = at == text.size
  is_open and has_comma and not is_last_byte_of_code
}

// Says whether a `[` just before this piece, which is at `start`, opens a bracket.
//
// A color code's own `[` opens none. But where two lines ran together, what seems to be the rest of
// a code may be part of a stamp, as in ESC `[cpu1` or ESC `[1r2]`. So this purposely doesn't ask
// where the code ends, and its other bytes are judged as text.
fn follows_opening(text: [u8], start: Size, piece: [u8]) -> Bool {
  text.get(start - 1) == '['
    and (not colors.is_sequence_bracket(text, start - 1) or starts_like_stamp(piece))
}

// Signs of another stamp, from the weakest to the strongest. Ordinary text can show any of them, as
// `4, 5, 6]`, `[cpu=1 r8=0x10]` and `causes: init, reset]` do, and is then treated as damage.
type Sign =
  | nothing
  | stray_bracket     // A `]` has no `[`, and ends no interval.
  | remnant           // Enough of a stamp is left to recognize.
  | announcement_end  // A `]` has no `[`, and ends an announcement.

fn stronger(a: Sign, b: Sign) -> Sign {
  if Int(a) < Int(b) { b } else { a }
}

// Judges a pair of brackets by the first and last pieces between them, which are usually one.
fn sign_of_matched(first: [u8], last: [u8]) -> Sign {
  if has_two_labels(last) or (first != last and has_two_labels(first)) { return :remnant }
  :nothing
}

// Judges a `]` that has no `[`. `stretch` runs from just after the previous such `]` through this.
fn sign_of_unmatched(piece: [u8], stretch: [u8]) -> Sign {
  if ends_like_announcement(piece) { return :announcement_end }
  if ends_like_revision(piece) or has_two_labels(piece) { return :remnant }
  if ends_like_interval(stretch) { :nothing } else { :stray_bracket }
}

// Matches the text's brackets, which nest, as in `vmcs[cpu_map[i]]`. A piece runs from one bracket
// to the next.
fn strongest_sign(text: [u8]) -> Sign {
  var unclosed = List<[u8]>()  // The piece after each `[` that's still open.
  var start = 0, stretch_start = 0, sign = Sign.nothing
  while start < text.size {
    end = start + text[start..].find_in_or_end(brackets)
    piece = text[start..end]
    if follows_opening(text, start, piece) { unclosed.push(piece) }
    if text.get(end) == ']' {
      if unclosed.pop() is some(first_piece) {
        sign = stronger(sign, sign_of_matched(first_piece, piece))
      } else {
        sign = stronger(sign, sign_of_unmatched(piece, text[stretch_start..end + 1]))
        stretch_start = end + 1
      }
    }

    start = end + 1
  }

  if unclosed.any(piece => starts_like_stamp(piece)) { stronger(sign, :remnant) } else { sign }
}

// A stray `]` may just end a list that took several lines, so it only counts where it could cause a
// wrong name: in text with an address, or if the stamp's own `]` stands where the first letter of
// an announcement would, as in `r1 ]witch db]`.
fn stray_bracket_counts(through_stamp: [u8], text: [u8]) -> Bool {
  (through_stamp.ends_with(" ]") and not text.starts_with(" "))
    or addresses.find(text, 0) is not none
}

// Returns the strongest sign that counts. The two sides of the stamp are judged apart, and a stray
// `]` never counts in a logger's prefix.
fn sign_around(line: [u8], whole: Whole) -> Sign {
  require 0 <= whole.start <= whole.end <= line.size

  text = line[whole.end..]
  before = strongest_sign(line[..whole.start])
  after = strongest_sign(text)
  match stronger(before, after) {
    :stray_bracket if after != :stray_bracket => :nothing
    :stray_bracket if not stray_bracket_counts(line[..whole.end], text) => :nothing
    sign => sign
  }
}

// If other bytes landed inside a stamp, their `]` may have cut its revision or announcement short.
// These are README.md's three cases, for a line with a sign of damage.
fn may_be_split(stamp: Stamp, sign: Sign, text: [u8]) -> Bool {
  stamp.announcement is not none
    or sign == :announcement_end
    or not (text.starts_with(" ") or text.trim_end().is_empty())
}

// Returns the line's stamp, which may come after a logger's prefix. A line has none to believe if
// it has two whole ones, or if what looks like a damaged stamp may be the rest of the whole one.
pub fn believed_stamp(line: [u8]) -> Stamped? {
  whole = try stamps.find_whole(line)
  text = line[whole.end..]
  sign = sign_around(line, whole)

  // A second whole stamp has `cpu` and `#` before its `]`, so it's always a remnant too. That
  // spares ordinary lines the search for one.
  looks_joined = sign != :nothing
  if looks_joined {
    if may_be_split(whole.stamp, sign, text) or stamps.find_whole(text) is not none { return none }
  }

  Stamped { stamp: whole.stamp, text_start: whole.end, looks_joined }
}
