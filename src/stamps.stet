// Reads the stamp that the hypervisor puts on each console line, such as `[cpu0 #17 r3]`.
//
// An announcement goes inside the brackets, so one that was cut short is never taken for a whole
// one. A line whose stamp is damaged has no stamp, and the counters then show it as lost.
import ./spans { Span }
import ./symbols { Build, Module }

pub type Counter = Int where it >= 0

// All but a switch are about the context that the processor is running.
pub type Announcement =
  | switch(context: Text)
  | load(Span, Module)
  | unload(name: Text, base: u64)
  | reset  // The context has no modules, apart from the loads that follow.

pub data Stamp {
  cpu: Counter,
  line: Counter,      // Goes up by one with each line from this processor.
  revision: Counter,  // How many loads, unloads and resets the line's context has had by now.
  announcement: Announcement? = none,
}

fn parse_counter(word: Str, prefix: Str) -> Counter? {
  (try word.strip_prefix(prefix)).parse_digits(10)
}

fn parse_hex(word: Str) -> u64? { (try word.strip_prefix("0x")).bytes.parse_digits_u64(16) }

pub const brackets = ascii_set("[]")

// Returns none if no switch could name this context.
pub fn parse_context(name: [u8]) -> Text? {
  context = try name.utf8()
  if context.words().first() != context or name.find_in(brackets) is not none { return none }
  context
}

pub fn parse_announcement(words: [Str]) -> Announcement? {
  match words {
    ["switch", context] => :switch(context)
    ["load", name, base, size, build] => {
      span = try Span.sized(try parse_hex(base), try parse_hex(size))
      :load(span, Module { name, build: try Build.parse(build) })
    }
    ["unload", name, base] => :unload(name, try parse_hex(base))
    ["reset"] => :reset
    else => none
  }
}

// Parses what's between the brackets.
fn parse(inside: [u8]) -> Stamp? {
  words = (try inside.utf8()).words().list()
  [cpu, line, revision, ..] = words else return none
  var stamp = Stamp {
    cpu: try parse_counter(cpu, "cpu"),
    line: try parse_counter(line, "#"),
    revision: try parse_counter(revision, "r"),
  }

  if words.size > 3 { stamp.announcement = try parse_announcement(words[3..]) }
  stamp
}

// A stamp, and where its brackets start and end in its line.
pub data Whole { stamp: Stamp, start: Int, end: Int }

// Finds the first whole stamp, whatever is around it.
pub fn find_whole(line: [u8]) -> Whole? {
  claim if result is some(whole) { 0 <= whole.start < whole.end <= line.size }

  var from = 0
  while line[from..].find_bytes("[cpu") is some(distance) {
    open = from + distance
    close = open + 1 + line[open + 1..].find_in_or_end(brackets)
    if line.get(close) == ']' and parse(line[open + 1..close]) is some(stamp) {
      return Whole { stamp, start: open, end: close + 1 }
    }

    from = close
  }

  none
}
